// Decides which programs should be in memory, and what to start or evict to get there.
import ./config { Slot }
import ./kiosk { Kiosk, Step }
import ./kiosk_terms { has_place_on_board, is_called_for, memory_of }
import ./program { Program }

// A program keeps its place through its first rests, which are too short to load another in.
fn has_lost_its_place(program: Program) -> Bool {
  program.stage is :resting and program.failures_in_a_row >= 3
}

// A passenger who is waiting comes before those that the board says to expect.
fn priorities(kiosk: Kiosk) -> List<Slot> {
  var slots = List<Slot>()
  if kiosk.choice is some(choice) { slots.push(choice.slot) }

  // People in a queue often share a flight, so the last program stays until there's a gap.
  if kiosk.last_served is some(slot) { slots.push(slot) }
  slots + kiosk.ranking
}

// Returns the programs that should be loaded, most important first. One that doesn't fit is passed
// over, and a smaller one may take the room.
pub fn wanted(kiosk: Kiosk) -> List<Slot> {
  claim if kiosk.session is some(held) { result.has(held.slot) }
  claim if kiosk.choice is some(choice) and kiosk.programs.get(choice.slot) is some(chosen) {
    if chosen.stage is :starting | :running { result.has(choice.slot) }
  }

  claim every slot in result { kiosk.session?.slot == slot or is_called_for(kiosk, slot) }
  claim if kiosk.session is none and kiosk.choice is none and kiosk.last_served is none {
    every slot, program in kiosk.programs {
      if has_place_on_board(kiosk, slot) and program.stage is not :resting { result.has(slot) }
    }
  }

  var slots = List<Slot>(), room = Int(kiosk.memory_mb)

  // A session's program stays whatever else is wanted, and the others share the room that's left.
  if kiosk.session is some(held) {
    slots.push(held.slot)
    room -= kiosk.programs[held.slot].airline.memory_mb
  }

  candidates = priorities(kiosk)
  spec first_room = room

  for at, slot in candidates {
    invariant room >= first_room - memory_of(kiosk.programs, candidates[..at])
    invariant every rank in 0..at {
      if memory_of(kiosk.programs, candidates[..rank + 1]) <= first_room
          and kiosk.programs.get(candidates[rank]) is some(ranked)
          and ranked.stage is not :resting {
        slots.has(candidates[rank])
      }
    }

    program = kiosk.programs[slot]
    if slots.has(slot) or has_lost_its_place(program) or program.airline.memory_mb > room {
      continue
    }

    slots.push(slot)
    room -= program.airline.memory_mb
  }

  slots
}

// Works on one missing program at a time, so that memory that's freed for it can't go to another.
pub fn next_step(kiosk: Kiosk) -> Step? {
  keep = wanted(kiosk)
  missing = try keep.first_where(slot => kiosk.programs[slot].stage is :unloaded)
  needed = Int(kiosk.programs[missing].airline.memory_mb)
  free = kiosk.memory_mb - kiosk.programs.sum(program => Int(program.memory_in_use()))
  if needed <= free { return :start(missing) }

  stopping = kiosk.programs.filter(program => program.stage is :stopping)
  if needed <= free + stopping.sum(program => Int(program.memory_in_use())) { return none }
  :stop(try least_needed(kiosk, keep), :evicted)
}

// Returns the loaded program that's lowest on the board, apart from those to keep.
fn least_needed(kiosk: Kiosk, keep: [Slot]) -> Slot? {
  claim if result is some(slot) {
    slot < kiosk.programs.size
      and kiosk.programs[slot].stage is :starting | :running
      and not keep.has(slot)
  }

  var spare = List<Slot>()
  for slot, program in kiosk.programs {
    if program.stage is :starting | :running and not keep.has(slot) { spare.push(slot) }
  }

  spare.max_by(slot => kiosk.ranking.find(slot) else kiosk.ranking.size)
}
