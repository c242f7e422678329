// The terms that the Kiosk's claims are written in. Like the rules in src/rules/, they call none of
// the code that they judge, so that one slip can't change both.
import ./config { Slot, Timing }
import ./kiosk { Event, Kiosk }
import ./paper { Job, JobId, Paper }
import ./program { Program, StopReason, Uptime }
import ./services { Service }

pub spec fn has_missed_ping(program: Program, timing: Timing, now: Uptime) -> Bool {
  program.stage is :running and program.heartbeat is :asked(at) and now - at >= timing.pong
}

spec fn has_missed_start(program: Program, timing: Timing, now: Uptime) -> Bool {
  program.stage is :starting and now - program.since >= timing.start
}

spec fn has_missed_wipe(kiosk: Kiosk, slot: Slot, now: Uptime) -> Bool {
  kiosk.session is some(held)
    and held.slot == slot
    and held.phase is :ended(at)
    and now - at >= kiosk.timing.wipe
}

// The program is single use, and is still running though its session has ended.
pub spec fn is_used_up(kiosk: Kiosk, slot: Slot) -> Bool {
  kiosk.programs.get(slot) is some(program)
    and program.airline.single_use
    and program.stage is :running
    and kiosk.session is some(held)
    and held.slot == slot
    and held.phase is :ended(_)
}

pub spec fn is_true_reason(kiosk: Kiosk, slot: Slot, reason: StopReason, now: Uptime) -> Bool {
  kiosk.programs.get(slot) is some(program) and match reason {
    :frozen => has_missed_ping(program, kiosk.timing, now)
    :never_ready => has_missed_start(program, kiosk.timing, now)
    :never_wiped => program.stage is :running and has_missed_wipe(kiosk, slot, now)
    :used_up | :used_up_and_frozen => is_used_up(kiosk, slot) and program.stop_reason == reason
    :routine => is_old(program, kiosk.timing, now)
    :not_needed => program.stage is :running and not has_place_on_board(kiosk, slot)
    :evicted => may_evict(kiosk, slot, now)
  }
}

spec fn is_old(program: Program, timing: Timing, now: Uptime) -> Bool {
  program.stage is :running and now - program.since >= timing.routine_restart
}

// No passenger is waiting for this program, and another one lacks room. Only a passenger's program
// can take the room of one that has a place on the board.
pub spec fn may_evict(kiosk: Kiosk, slot: Slot, now: Uptime) -> Bool {
  kiosk.programs.get(slot) is some(program)
    and program.stage is :starting | :running
    and kiosk.choice?.slot != slot
    and (kiosk.session is not none
      or kiosk.choice is not none
      or kiosk.last_served is not none
      or not has_place_on_board(kiosk, slot))
    and any other in 0..kiosk.programs.size { lacks_room(kiosk, other, now) }
}

pub spec fn has_room_to_start(kiosk: Kiosk, slot: Slot) -> Bool {
  in_use = kiosk.programs.sum(program => Int(program.memory_in_use()))
  kiosk.programs.get(slot) is some(program)
    and program.stage is :unloaded
    and in_use + program.airline.memory_mb <= kiosk.memory_mb
}

// The airline is on the board, and its program fits together with all those that rank above it.
pub spec fn has_place_on_board(kiosk: Kiosk, slot: Slot) -> Bool {
  any rank in 0..kiosk.ranking.size {
    kiosk.ranking[rank] == slot
      and memory_of(kiosk.programs, kiosk.ranking[..rank + 1]) <= kiosk.memory_mb
  }
}

pub spec fn memory_of(programs: [Program], slots: [Slot]) -> Int {
  slots.sum(slot => if programs.get(slot) is some(program) {
    Int(program.airline.memory_mb)
  } else {
    0
  })
}

pub spec fn is_called_for(kiosk: Kiosk, slot: Int) -> Bool {
  (kiosk.choice is some(choice) and choice.slot == slot)
    or (kiosk.last_served is some(last) and last == slot)
    or any ranked in kiosk.ranking { ranked == slot }
}

// The program is called for, and wouldn't fit even once those that are being stopped have gone. A
// choice doesn't count on those that have outstayed their stop.
pub spec fn lacks_room(kiosk: Kiosk, slot: Int, now: Uptime) -> Bool {
  is_chosen = kiosk.choice is some(choice) and choice.slot == slot
  staying = kiosk.programs.sum(
    program => if program.stage is :starting | :running
        or (is_chosen and has_outstayed(program, now)) {
      Int(program.airline.memory_mb)
    } else {
      0
    }
  )

  kiosk.programs.get(slot) is some(program)
    and program.stage is :unloaded
    and is_called_for(kiosk, slot)
    and staying + program.airline.memory_mb > kiosk.memory_mb
}

// The airline has this service, its device works, the program isn't resting after a failure, and no
// paper is stuck.
pub spec fn can_offer(kiosk: Kiosk, slot: Slot, service: Service) -> Bool {
  kiosk.programs.get(slot) is some(program)
    and program.stage is not :resting
    and program.airline.services.has(service)
    and has_device_for(kiosk, service)
    and every job in kiosk.paper.open { job.stage is not :stuck }
}

pub spec fn can_serve(kiosk: Kiosk, slot: Slot) -> Bool {
  any service: Service { can_offer(kiosk, slot, service) }
}

spec fn has_device_for(kiosk: Kiosk, service: Service) -> Bool {
  match service {
    :check_in => true
    :passport_check => kiosk.working.has(:scanner)
    :boarding_pass => kiosk.working.has(:pass_printer)
    :bag_tags => kiosk.working.has(:tag_printer)
  }
}

// Every program that's due a ping has had it, every one that's at fault or used up is being
// stopped, no paper is overdue, and a passenger is only left waiting for a wipe, paper or a load,
// and not past the limit.
pub spec fn is_settled(kiosk: Kiosk, now: Uptime) -> Bool {
  timing = kiosk.timing
  are_programs_settled = every slot, program in kiosk.programs {
    not (program.stage is :running
        and program.heartbeat is :answered(at)
        and now - at >= timing.ping)
      and not has_missed_ping(program, timing, now)
      and not has_missed_start(program, timing, now)
      and not is_used_up(kiosk, slot)
      and not (program.stage is :running and has_missed_wipe(kiosk, slot, now))
      and not (program.stage is :resting and now - program.since >= 5m)
  }

  are_programs_settled
    and not has_missed_collection(kiosk.paper, timing, now)
    and (every job in kiosk.paper.open { not has_missed_retract(job, timing, now) })
    and if kiosk.choice is some(choice) {
      now - choice.made_at < timing.wait
        and (every job in kiosk.paper.open { job.stage is not :stuck })
        and kiosk.programs.get(choice.slot) is some(chosen)
        and (kiosk.session is not none or kiosk.paper.open.size > 0 or chosen.stage is not :running)
    } else {
      true
    }
}

// No passenger has a claim to the room and nothing is on its way out, and yet a program with a
// place on the board is missing.
pub spec fn owes_board_load(kiosk: Kiosk) -> Bool {
  kiosk.session is none
    and kiosk.choice is none
    and kiosk.last_served is none
    and (every program in kiosk.programs { program.stage is not :stopping })
    and not is_board_loaded(kiosk)
}

pub spec fn has_outstayed(program: Program, now: Uptime) -> Bool {
  program.stage is :stopping and now - program.since >= 5s
}

pub spec fn memory_outstaying(programs: [Program], now: Uptime) -> Int {
  programs.sum(program => if has_outstayed(program, now) {
    Int(program.airline.memory_mb)
  } else {
    0
  })
}

// The last session is wiped or dead, and a passenger has chosen a program that isn't loaded.
pub spec fn awaits_load(kiosk: Kiosk) -> Bool {
  kiosk.session is none
    and kiosk.choice is some(choice)
    and kiosk.programs.get(choice.slot) is some(chosen)
    and chosen.stage is :unloaded
}

// The chosen program fits beside all those that have outstayed their stop.
pub spec fn can_fit_choice(kiosk: Kiosk, now: Uptime) -> Bool {
  kiosk.choice is some(choice)
    and kiosk.programs.get(choice.slot) is some(chosen)
    and memory_outstaying(kiosk.programs, now) + chosen.airline.memory_mb <= kiosk.memory_mb
}

// A choice that can fit is waiting for its load, and no stop is recent enough to be waited for.
pub spec fn owes_room(kiosk: Kiosk, now: Uptime) -> Bool {
  awaits_load(kiosk) and can_fit_choice(kiosk, now) and every program in kiosk.programs {
    program.stage is not :stopping or has_outstayed(program, now)
  }
}

// No program with a place on the board is waiting to be started, as one is halfway through a
// restart.
pub spec fn is_board_loaded(kiosk: Kiosk) -> Bool {
  every slot, program in kiosk.programs {
    program.stage is not :unloaded or not has_place_on_board(kiosk, slot)
  }
}

pub spec fn is_open(paper: Paper, id: JobId) -> Bool {
  any job in paper.open { job.id == id }
}

pub spec fn has_missed_collection(paper: Paper, timing: Timing, now: Uptime) -> Bool {
  paper.collection is :allowed(some(since)) and now - since >= timing.collect
}

pub spec fn has_missed_retract(job: Job, timing: Timing, now: Uptime) -> Bool {
  job.stage is :retracting(some(at)) and now - at >= timing.retract
}

pub spec fn is_touch(kiosk: Kiosk, event: Event) -> Bool {
  event is :touched or (event is :sensed(id, :taken) and is_open(kiosk.paper, id))
}

pub spec fn is_gap(kiosk: Kiosk, now: Uptime) -> Bool {
  kiosk.session is none
    and kiosk.choice is none
    and now - kiosk.passenger_seen_at >= kiosk.timing.gap
}

pub spec fn is_time_for_routine_work(kiosk: Kiosk, now: Uptime) -> Bool {
  is_gap(kiosk, now)
    and every program in kiosk.programs { program.stage is not :starting | :stopping }
}

// A routine restart has taken an airline down, less than `routine_restart` ago, and it hasn't been
// ready since.
pub spec fn awaits_restart(kiosk: Kiosk, now: Uptime) -> Bool {
  any program in kiosk.programs {
    program.restarting_since is some(stopped_at) and now - stopped_at < kiosk.timing.routine_restart
  }
}

// It's time for routine work, and a program has left the board, or is old while no restart is
// awaited.
pub spec fn owes_routine_work(kiosk: Kiosk, now: Uptime) -> Bool {
  is_time_for_routine_work(kiosk, now) and any slot, program in kiosk.programs {
    (is_old(program, kiosk.timing, now) and not awaits_restart(kiosk, now))
      or (program.stage is :running and not is_called_for(kiosk, slot))
  }
}

// The host has decided to stop the program, for no fault of its own.
pub spec fn is_excused(program: Program) -> Bool {
  program.stop_reason is some(:evicted | :not_needed | :routine | :used_up)
}
