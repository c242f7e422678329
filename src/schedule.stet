// Decides what the kiosk does next.
import ./kiosk { Kiosk, Step }
import ./kiosk_terms {
  awaits_restart, is_gap, is_time_for_routine_work, is_true_reason, owes_routine_work,
}
import ./loading
import ./program { Program, Uptime }
import ./session { Session }

pub fn next_step(kiosk: Kiosk, now: Uptime) -> Step? {
  proved require not is_gap(kiosk, now) or kiosk.last_served is none

  // The session comes first, so that it's ended before its frozen program is stopped. Paper
  // comes before a choice, so that the panel hears why that's refused.
  session_step(kiosk, now)
    else paper_step(kiosk, now)
    else health_step(kiosk, now)
    else choice_step(kiosk, now)
    else loading.next_step(kiosk, now)
    else routine_step(kiosk, now)
}

fn session_step(kiosk: Kiosk, now: Uptime) -> Step? {
  held = try kiosk.session
  program = kiosk.programs[held.slot]
  if held.is_live() and program.is_frozen(kiosk.timing, now) {
    return :end(held, :program_failed, kiosk.paper.collectable())
  }

  match held.phase {
    :active => if now - kiosk.passenger_seen_at >= kiosk.timing.idle { return :warn(held) }
    :warned(none) => {}
    :warned(some(at)) => if now - at >= kiosk.timing.warning {
      return :end(held, :abandoned, kiosk.paper.collectable())
    }
    :ended(at) => if program.stage is :running {
      // If the session used the program up, its stop is already decided.
      if program.stop_reason is some(reason) { return :stop(held.slot, reason) }
      if now - at >= kiosk.timing.wipe { return :stop(held.slot, :never_wiped) }
    }
  }

  none
}

fn paper_step(kiosk: Kiosk, now: Uptime) -> Step? {
  if kiosk.paper.is_left_behind(kiosk.timing, now) { return :retract(kiosk.paper.collectable()) }
  :call_staff(try kiosk.paper.open.first_where(job => job.is_overdue(kiosk.timing, now)))
}

fn health_step(kiosk: Kiosk, now: Uptime) -> Step? {
  for slot, program in kiosk.programs {
    if program.is_late_to_start(kiosk.timing, now) { return :stop(slot, :never_ready) }
    if program.is_frozen(kiosk.timing, now) { return :stop(slot, :frozen) }
    if program.needs_ping(kiosk.timing, now) { return :ping(slot) }
    if program.has_rested(now) { return :end_rest(slot) }
  }

  none
}

fn choice_step(kiosk: Kiosk, now: Uptime) -> Step? {
  choice = try kiosk.choice
  if kiosk.offered(choice.slot).is_empty() { return :refuse(choice.slot, :unavailable) }
  is_cleared = kiosk.session is none and kiosk.paper.open.is_empty()
  if is_cleared and kiosk.programs[choice.slot].stage is :running {
    return :begin(Session { id: kiosk.sessions_begun + 1, slot: choice.slot })
  }

  if now - choice.made_at >= kiosk.timing.wait { :refuse(choice.slot, :timed_out) } else { none }
}

// Routine work waits for a gap, and takes down one program at a time, so that a passenger who
// arrives meanwhile finds the others ready.
fn routine_step(kiosk: Kiosk, now: Uptime) -> Step? {
  proved require not is_gap(kiosk, now) or kiosk.last_served is none
  claim match result {
    some(:stop(slot, reason)) => reason is :routine | :not_needed
      and is_true_reason(kiosk, slot, reason, now)
      and is_time_for_routine_work(kiosk, now)
      and not (reason is :routine and awaits_restart(kiosk, now))
    some(_) => false
    none => not owes_routine_work(kiosk, now)
  }

  if not kiosk.is_in_gap(now) { return none }
  if kiosk.programs.any(program => program.stage is :starting | :stopping) { return none }
  wanted = loading.wanted(kiosk)

  // If the last one hasn't come back, as after a bad update, the next may not either.
  may_restart = not kiosk.programs.any(program => program.holds_up_restarts(kiosk.timing, now))
  for slot, program in kiosk.programs {
    if program.stage is :running and not wanted.has(slot) { return :stop(slot, :not_needed) }
    if may_restart and program.is_due_for_restart(kiosk.timing, now) {
      return :stop(slot, :routine)
    }
  }

  none
}
