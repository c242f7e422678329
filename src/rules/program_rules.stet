// What the Kiosk knows of each program, and why it stops one.
import ../config { Slot }
import ../kiosk { Event, Kiosk, Reply, Step }
import ../kiosk_terms { is_excused, is_true_reason }
import ../program { Program, Uptime }
import ../session { EndReason }

pub spec fn hold_for_event(
  was: Kiosk,
  kiosk: Kiosk,
  event: Event,
  reply: Reply?,
  now: Uptime,
) -> Bool {
  rests_after_crash(kiosk, reply)
    and kiosk.programs.size == was.programs.size
    and every slot, program in kiosk.programs {
      follows_event(was.programs[slot], program, slot, event, reply, now)
        and memory_follows_event(was.programs[slot], program, slot, event)
    }
}

pub spec fn hold_for_step(was: Kiosk, kiosk: Kiosk, step: Step?, now: Uptime) -> Bool {
  stops_for_true_reason(was, step, now)
    and kiosk.programs.size == was.programs.size
    and every slot, program in kiosk.programs {
      follows_step(was.programs[slot], program, slot, step, now)
        and memory_follows_step(was.programs[slot], program, slot, step)
    }
}

// A crash during a session is a failure, whatever the airline.
spec fn rests_after_crash(kiosk: Kiosk, reply: Reply?) -> Bool {
  if reply is some(:end(live, :program_failed, _)) { kiosk.programs[live.slot].stage is :resting }
}

spec fn stops_for_true_reason(was: Kiosk, step: Step?, now: Uptime) -> Bool {
  if step is some(:stop(slot, reason)) { is_true_reason(was, slot, reason, now) }
}

// A program's memory is counted until its process has exited.
spec fn memory_follows_event(was: Program, program: Program, slot: Slot, event: Event) -> Bool {
  event == :exited(slot) or program.memory_in_use() == was.memory_in_use()
}

// It's counted from the program's start, and no step frees any.
spec fn memory_follows_step(was: Program, program: Program, slot: Slot, step: Step?) -> Bool {
  if step == :start(slot) {
    was.stage is :unloaded and program.memory_in_use() == was.airline.memory_mb
  } else {
    program.memory_in_use() == was.memory_in_use()
  }
}

// The failures that still count as a program ends. Running for 5 minutes clears them.
spec fn unforgiven(program: Program, now: Uptime) -> Int {
  if program.stage is :running and now - program.since >= 5m {
    0
  } else {
    program.failures_in_a_row
  }
}

// A session's end uses up a single-use program, and if it was finished, clears that one's count of
// failures. It does no more.
spec fn follows_end(was: Program, program: Program, reason: EndReason) -> Bool {
  program.stage == was.stage
    and program.since == was.since
    and program.heartbeat == was.heartbeat
    and program.failures_in_a_row
      == (if was.airline.single_use and reason is :finished { 0 } else { was.failures_in_a_row })
    and program.stop_reason
      == if not was.airline.single_use {
        was.stop_reason
      } else if reason is :finished | :canceled | :abandoned {
        :used_up
      } else {
        :used_up_and_frozen
      }
}

// Only a program's own `ready`, `pong` or exit changes it, or the end of its session, and each of
// those is noted. It rests after any exit that isn't excused.
spec fn follows_event(
  was: Program,
  program: Program,
  slot: Slot,
  event: Event,
  reply: Reply?,
  now: Uptime,
) -> Bool {
  if reply is some(:end(live, reason, _)) and live.slot == slot and event != :exited(slot) {
    return program.airline == was.airline and follows_end(was, program, reason)
  }

  program.airline == was.airline
    and program.stop_reason == was.stop_reason
    and if event == :exited(slot) {
      program.stage == (if is_excused(was) { :unloaded } else { :resting })
        and program.failures_in_a_row
          == unforgiven(was, now) + (if is_excused(was) { 0 } else { 1 })
        and program.since == now
    } else if event == :reported(slot, :ready) and was.stage is :starting {
      program.stage is :running
        and program.since == now
        and program.heartbeat == :answered(now)
        and program.failures_in_a_row == was.failures_in_a_row
    } else if event == :reported(slot, :pong) and was.heartbeat is :asked(_) {
      program.stage == was.stage
        and program.since == was.since
        and program.heartbeat == :answered(now)
        and program.failures_in_a_row == was.failures_in_a_row
    } else {
      program == was
    }
}

// Only a step that names a program changes it.
spec fn follows_step(was: Program, program: Program, slot: Slot, step: Step?, now: Uptime) -> Bool {
  program.airline == was.airline
    and if step == :start(slot) {
      program.stage is :starting
        and program.since == now
        and program.stop_reason is none
        and program.failures_in_a_row == was.failures_in_a_row
    } else if step == :ping(slot) {
      was.heartbeat is :answered(_)
        and program.heartbeat == :asked(now)
        and program.failures_in_a_row == was.failures_in_a_row
        and program.stage is :running
        and was.stage is :running
        and program.since == was.since
        and program.stop_reason == was.stop_reason
    } else if step is some(:stop(stopped, reason)) and stopped == slot {
      program.stage is :stopping
        and program.failures_in_a_row == unforgiven(was, now)
        and program.stop_reason == reason
    } else if step is some(:end(live, reason, _)) and live.slot == slot {
      follows_end(was, program, reason)
    } else if step == :end_rest(slot) {
      was.stage is :resting
        and program.stage is :unloaded
        and program.failures_in_a_row == was.failures_in_a_row
    } else {
      program == was
    }
}
