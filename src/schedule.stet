// Decides what the kiosk does next.
import ./kiosk { Kiosk, Step }
import ./loading
import ./program { Program, Uptime }

pub fn next_step(kiosk: Kiosk, now: Uptime) -> Step? {
  health_step(kiosk, now) else loading.next_step(kiosk)
}

fn health_step(kiosk: Kiosk, now: Uptime) -> Step? {
  for slot, program in kiosk.programs {
    if program.is_late_to_start(kiosk.timing, now) { return :stop(slot, :never_ready) }
    if program.is_frozen(kiosk.timing, now) { return :stop(slot, :frozen) }
    if program.needs_ping(kiosk.timing, now) { return :ping(slot) }
    if program.has_rested(now) { return :end_rest(slot) }
  }

  none
}
