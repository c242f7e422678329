// When a passenger's choice is accepted, and how long it stands.
import ../kiosk { Event, Kiosk, Reply, Step }
import ../kiosk_terms { can_serve }
import ../program { Uptime }
import ../session { Choice }

// A choice is accepted unless another passenger has the kiosk or the airline can't serve, and it
// then stands until it's canceled.
pub spec fn hold_for_event(
  was: Kiosk,
  kiosk: Kiosk,
  event: Event,
  reply: Reply?,
  now: Uptime,
) -> Bool {
  if event is :chosen(slot) {
    if was.choice is not none or (was.session is some(held) and held.phase is not :ended(_)) {
      reply == :refuse(slot, :busy) and kiosk.choice == was.choice
    } else if can_serve(kiosk, slot) {
      reply == :wait(slot) and kiosk.choice == Choice { slot, made_at: now }
    } else {
      reply == :refuse(slot, :unavailable) and kiosk.choice is none
    }
  } else if event is :canceled and was.choice is some(choice) {
    reply == :refuse(choice.slot, :canceled) and kiosk.choice is none
  } else {
    reply is not some(:wait(_) | :refuse(_, _)) and kiosk.choice == was.choice
  }
}

// A passenger waits until their session begins, unless the airline can't serve them or their time
// runs out, and then they're told so.
pub spec fn hold_for_step(was: Kiosk, kiosk: Kiosk, step: Step?, now: Uptime) -> Bool {
  match step {
    some(:begin(_)) => kiosk.choice is none
    some(:refuse(slot, reason)) => kiosk.choice is none
      and was.choice is some(choice)
      and choice.slot == slot
      and match reason {
        :unavailable => not can_serve(kiosk, slot)
        :timed_out => now - choice.made_at >= kiosk.timing.wait
        :busy | :canceled => false
      }
    else => kiosk.choice == was.choice
  }
}
