// When programs are loaded, evicted, unloaded and restarted.
import ../kiosk { Event, Kiosk, Step }
import ../kiosk_terms {
  awaits_load, awaits_restart, can_fit_choice, is_board_loaded, is_called_for, is_gap,
  is_time_for_routine_work, owes_board_load, owes_room, owes_routine_work,
}
import ../program { Uptime }

// The ranking is the board's latest, and no event changes who was served last.
pub spec fn hold_for_event(was: Kiosk, kiosk: Kiosk, event: Event) -> Bool {
  kiosk.ranking == (if event is :ranked(ranking) { ranking } else { was.ranking })
    and kiosk.last_served == was.last_served
    and restarts_follow_event(was, kiosk, event)
}

pub spec fn hold_for_step(was: Kiosk, kiosk: Kiosk, step: Step?, now: Uptime) -> Bool {
  kiosk.ranking == was.ranking
    and remembers_last_served(was, kiosk, step, now)
    and restarts_follow_step(was, kiosk, step, now)
    and loads_as_needed(was, kiosk, step, now)
    and does_routine_work_in_gaps(was, kiosk, step, now)
}

// The last passenger's program is remembered until a gap, which gives the board all the room.
spec fn remembers_last_served(was: Kiosk, kiosk: Kiosk, step: Step?, now: Uptime) -> Bool {
  kiosk.last_served
    == if step is some(:begin(fresh)) {
      fresh.slot
    } else if is_gap(was, now) {
      none
    } else {
      was.last_served
    }
}

// A program is only started for a passenger or for the board, and the steps don't run out while
// either is owed one. A program that outstays its stop shuts out no choice that fits beside it, and
// nothing is evicted for one that doesn't.
spec fn loads_as_needed(was: Kiosk, kiosk: Kiosk, step: Step?, now: Uptime) -> Bool {
  match step {
    some(:start(slot)) => is_called_for(kiosk, slot)
    some(:stop(_, :evicted)) => not awaits_load(was) or can_fit_choice(was, now)
    some(_) => true
    none => not owes_board_load(kiosk) and not owes_room(kiosk, now)
  }
}

// Routine work waits until nobody has been at the kiosk for a while, and for the last to be done,
// and then it does happen. No restart takes down a second airline while the last one's is awaited.
spec fn does_routine_work_in_gaps(was: Kiosk, kiosk: Kiosk, step: Step?, now: Uptime) -> Bool {
  is_allowed = is_time_for_routine_work(was, now) and is_board_loaded(was)
  match step {
    some(:stop(_, :not_needed)) => is_allowed
    some(:stop(_, :routine)) => is_allowed and not awaits_restart(was, now)
    some(_) => true
    none => not owes_routine_work(kiosk, now)
  }
}

// A routine restart begins with its stop.
spec fn restarts_follow_step(was: Kiosk, kiosk: Kiosk, step: Step?, now: Uptime) -> Bool {
  every slot, program in was.programs {
    kiosk.programs[slot].restarting_since
      == if step == :stop(slot, :routine) { now } else { program.restarting_since }
  }
}

// It's over when its airline is ready again, and no failure on the way ends it.
spec fn restarts_follow_event(was: Kiosk, kiosk: Kiosk, event: Event) -> Bool {
  every slot, program in was.programs {
    is_ready = event == :reported(slot, :ready) and program.stage is :starting
    kiosk.programs[slot].restarting_since == if is_ready { none } else { program.restarting_since }
  }
}
