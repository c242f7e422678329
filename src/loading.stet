// Decides which programs should be in memory, and what to start or evict to get there.
part proofs/loading

import ./config { Slot }
import ./kiosk { Kiosk, Step }
import ./kiosk_terms {
  has_place_on_board, has_room_to_start, is_called_for, may_evict, memory_of, owes_load,
}
import ./program { Program }

// A program keeps its place through its first rests, which are too short to load another in.
fn has_lost_its_place(program: Program) -> Bool {
  program.stage is :resting and program.failures_in_a_row >= 3
}

// A passenger who is waiting comes before those that the board says to expect.
fn priorities(kiosk: Kiosk) -> List<Slot> {
  var slots = List<Slot>()
  if kiosk.choice is some(choice) { slots.push(choice.slot) }

  // People in a queue often share a flight, so the last program stays until there's a gap.
  if kiosk.last_served is some(slot) { slots.push(slot) }
  slots + kiosk.ranking
}

// Returns the programs that should be loaded, most important first. One that doesn't fit is passed
// over, and a smaller one may take the room.
pub fn wanted(kiosk: Kiosk) -> List<Slot> {
  claim if kiosk.session is some(held) { result.has(held.slot) }
  claim if kiosk.choice is some(choice) and kiosk.programs.get(choice.slot) is some(chosen) {
    if chosen.stage is :starting | :running
        or (chosen.stage is :unloaded and kiosk.session is none) {
      result.has(choice.slot)
    }
  }

  claim every slot in result { kiosk.session?.slot == slot or is_called_for(kiosk, slot) }
  claim if kiosk.session is none and kiosk.choice is none and kiosk.last_served is none {
    every slot, program in kiosk.programs {
      if has_place_on_board(kiosk, slot) and program.stage is not :resting { result.has(slot) }
    }
  }

  claim memory_kept(kiosk.programs, result, kiosk.programs.size) <= kiosk.memory_mb

  var slots = List<Slot>(), room = Int(kiosk.memory_mb)

  proof keeps_nothing(kiosk.programs, kiosk.programs.size)

  // A session's program stays whatever else is wanted, and the others share the room that's left.
  if kiosk.session is some(held) {
    proof keeps_one_more(kiosk.programs, slots, held.slot, kiosk.programs.size)
    slots.push(held.slot)
    room -= kiosk.programs[held.slot].airline.memory_mb
  }

  candidates = priorities(kiosk)
  spec first_room = room

  for at, slot in candidates {
    invariant room >= 0
      and room == kiosk.memory_mb - memory_kept(kiosk.programs, slots, kiosk.programs.size)
    invariant room >= first_room - memory_of(kiosk.programs, candidates[..at])
    invariant every rank in 0..at {
      if memory_of(kiosk.programs, candidates[..rank + 1]) <= first_room
          and kiosk.programs.get(candidates[rank]) is some(ranked)
          and ranked.stage is not :resting {
        slots.has(candidates[rank])
      }
    }

    program = kiosk.programs[slot]
    if slots.has(slot) or has_lost_its_place(program) or program.airline.memory_mb > room {
      continue
    }

    proof keeps_one_more(kiosk.programs, slots, slot, kiosk.programs.size)
    slots.push(slot)
    room -= program.airline.memory_mb
  }

  slots
}

// Works on one missing program at a time, so that memory that's freed for it can't go to another.
pub fn next_step(kiosk: Kiosk) -> Step? {
  claim match result {
    some(:start(slot)) => is_called_for(kiosk, slot) and has_room_to_start(kiosk, slot)
    some(:stop(slot, :evicted)) => may_evict(kiosk, slot) and kiosk.session?.slot != slot
    some(_) => false
    none => not owes_load(kiosk)
  }

  keep = wanted(kiosk)
  missing = try keep.first_where(slot => kiosk.programs[slot].stage is :unloaded)
  needed = Int(kiosk.programs[missing].airline.memory_mb)
  free = kiosk.memory_mb - kiosk.programs.sum(program => Int(program.memory_in_use()))
  if needed <= free { return :start(missing) }

  stopping = kiosk.programs.filter(program => program.stage is :stopping)
  if needed <= free + stopping.sum(program => Int(program.memory_in_use())) { return none }
  proof others_hold_the_room(kiosk.programs, keep, missing, kiosk.programs.size)
  :stop(try least_needed(kiosk, keep), :evicted)
}

// Returns the loaded program that's lowest on the board, apart from those to keep.
fn least_needed(kiosk: Kiosk, keep: [Slot]) -> Slot? {
  claim if result is some(slot) {
    slot < kiosk.programs.size
      and kiosk.programs[slot].stage is :starting | :running
      and not keep.has(slot)
  }

  claim if result is none {
    every slot, program in kiosk.programs {
      program.stage is not :starting | :running or keep.has(slot)
    }
  }

  var spare = List<Slot>()
  for slot, program in kiosk.programs {
    if program.stage is :starting | :running and not keep.has(slot) { spare.push(slot) }
  }

  spare.max_by(slot => kiosk.ranking.find(slot) else kiosk.ranking.size)
}
