// A single-use program has one session, and isn't blamed for its passenger's leaving.
import ../kiosk { Event, Kiosk, Reply, Step }
import ../kiosk_terms { is_excused }
import ../program { Program }

pub spec fn hold_for_event(was: Kiosk, kiosk: Kiosk, event: Event, reply: Reply?) -> Bool {
  keeps_session_until_exit(was, kiosk, event)
    and excuses_after_leaving(kiosk, reply)
    and every slot, program in was.programs { stays_excused(program, kiosk.programs[slot]) }
}

pub spec fn hold_for_step(was: Kiosk, kiosk: Kiosk, step: Step?) -> Bool {
  excuses_after_walking_away(kiosk, step) and every slot, program in was.programs {
    step == :start(slot) or stays_excused(program, kiosk.programs[slot])
  }
}

// No session begins while one is held, so a single-use program never gets a second.
spec fn keeps_session_until_exit(was: Kiosk, kiosk: Kiosk, event: Event) -> Bool {
  if was.session is some(held) and was.programs[held.slot].airline.single_use {
    kiosk.session?.id == held.id
      or (event == :exited(held.slot) and kiosk.programs[held.slot].stage is :unloaded | :resting)
  }
}

// Finishing or canceling excuses a single-use program, and no other.
spec fn excuses_after_leaving(kiosk: Kiosk, reply: Reply?) -> Bool {
  if reply is some(:end(live, :finished | :canceled, _)) {
    is_excused(kiosk.programs[live.slot]) == kiosk.programs[live.slot].airline.single_use
  }
}

// Walking away excuses a single-use program, though freezing doesn't.
spec fn excuses_after_walking_away(kiosk: Kiosk, step: Step?) -> Bool {
  if step is some(:end(live, reason, _)) {
    is_excused(kiosk.programs[live.slot])
      == (kiosk.programs[live.slot].airline.single_use and reason is :abandoned)
  }
}

// A program that's excused doesn't rest, and its count of failures doesn't rise.
spec fn stays_excused(was: Program, program: Program) -> Bool {
  not is_excused(was)
    or (is_excused(program)
      and program.stage is not :resting
      and program.failures_in_a_row <= was.failures_in_a_row)
}
