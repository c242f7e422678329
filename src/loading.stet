// Decides which programs should be in memory, and what to start or evict to get there.
part proofs/loading

import ./config { Slot }
import ./kiosk { Kiosk, Step }
import ./kiosk_terms {
  awaits_load, can_fit_choice, has_outstayed, has_place_on_board, has_room_to_start, is_called_for,
  lacks_room, may_evict, memory_of, memory_outstaying, owes_board_load, owes_room,
}
import ./program { Program, Uptime }

// A program keeps its place through its first rests, which are too short to load another in.
fn has_lost_its_place(program: Program) -> Bool {
  program.stage is :resting and program.failures_in_a_row >= 3
}

// A passenger who is waiting comes before those that the board says to expect.
fn priorities(kiosk: Kiosk) -> List<Slot> {
  var slots = List<Slot>()
  if kiosk.choice is some(choice) { slots.push(choice.slot) }

  // People in a queue often share a flight, so the last program stays until there's a gap.
  if kiosk.last_served is some(slot) { slots.push(slot) }
  slots + kiosk.ranking
}

// Returns the programs that should be loaded, most important first.
pub fn wanted(kiosk: Kiosk) -> List<Slot> {
  claim every slot in result { kiosk.session?.slot == slot or is_called_for(kiosk, slot) }
  claim memory_kept(kiosk.programs, result, kiosk.programs.size) <= kiosk.memory_mb

  // A passenger's program comes first.
  claim if kiosk.session is some(held) { result.has(held.slot) }
  claim if awaits_load(kiosk) { result.first() == kiosk.choice?.slot }
  claim if kiosk.choice is some(choice)
      and kiosk.programs.get(choice.slot)?.stage is some(:starting | :running) {
    result.has(choice.slot)
  }

  // With no passenger, the board has all the room.
  claim if kiosk.session is none and kiosk.choice is none and kiosk.last_served is none {
    every slot, program in kiosk.programs {
      if has_place_on_board(kiosk, slot) and program.stage is not :resting { result.has(slot) }
    }
  }

  share_memory(kiosk, priorities(kiosk))
}

// Returns the programs that get room if it's given to the candidates in turn. One that doesn't fit
// is passed over, and a smaller one may take the room.
fn share_memory(kiosk: Kiosk, candidates: [Slot]) -> List<Slot> {
  claim every slot in result { kiosk.session?.slot == slot or candidates.has(slot) }
  claim if kiosk.session is some(held) { result.has(held.slot) }
  claim memory_kept(kiosk.programs, result, kiosk.programs.size) <= kiosk.memory_mb

  // Outside a session, a candidate gets room if it fits together with all those before it.
  claim every rank, slot in candidates {
    if kiosk.session is none
        and memory_of(kiosk.programs, candidates[..rank + 1]) <= kiosk.memory_mb
        and kiosk.programs.get(slot) is some(program)
        and program.stage is not :resting {
      result.has(slot)
    }
  }

  var slots = List<Slot>(), room = Int(kiosk.memory_mb)

  proof keeps_nothing(kiosk.programs, kiosk.programs.size)

  // A session's program stays whatever else is wanted, and the others share the room that's left.
  if kiosk.session is some(held) {
    proof keeps_one_more(kiosk.programs, slots, held.slot, kiosk.programs.size)
    slots.push(held.slot)
    room -= kiosk.programs[held.slot].airline.memory_mb
  }

  spec first_room = room

  for at, slot in candidates {
    invariant room >= 0
      and room == kiosk.memory_mb - memory_kept(kiosk.programs, slots, kiosk.programs.size)
    invariant room >= first_room - memory_of(kiosk.programs, candidates[..at])
    invariant every rank in 0..at {
      if memory_of(kiosk.programs, candidates[..rank + 1]) <= first_room
          and kiosk.programs.get(candidates[rank]) is some(ranked)
          and ranked.stage is not :resting {
        slots.has(candidates[rank])
      }
    }

    program = kiosk.programs[slot]
    if slots.has(slot) or has_lost_its_place(program) or program.airline.memory_mb > room {
      continue
    }

    proof keeps_one_more(kiosk.programs, slots, slot, kiosk.programs.size)
    slots.push(slot)
    room -= program.airline.memory_mb
  }

  slots
}

// Works on one missing program at a time, so that memory that's freed for it can't go to another.
pub fn next_step(kiosk: Kiosk, now: Uptime) -> Step? {
  claim match result {
    some(:start(slot)) => is_called_for(kiosk, slot) and has_room_to_start(kiosk, slot)
    some(:stop(slot, :evicted)) => may_evict(kiosk, slot, now)
      and kiosk.session?.slot != slot
      and (can_fit_choice(kiosk, now) or not awaits_load(kiosk))
    some(_) => false
    none => not owes_board_load(kiosk) and not owes_room(kiosk, now)
  }

  keep = wanted(kiosk)
  missing = try keep.first_where(slot => kiosk.programs[slot].stage is :unloaded)
  if shortfall(kiosk, missing) <= 0 { return :start(missing) }
  if kiosk.choice?.slot == missing { return evict_for_choice(kiosk, missing, now) }

  // Nobody is waiting for this one, so it can wait for memory that may never be freed.
  leaving = kiosk.programs.filter(program => program.stage is :stopping)
  if shortfall(kiosk, missing) <= memory_held(leaving) { return none }
  prove lacks_room(kiosk, missing, now)
  proof others_hold_the_room(kiosk.programs, keep, missing, kiosk.programs.size)
  :stop(try least_needed(kiosk, keep), :evicted)
}

// A passenger can't wait for programs that have outstayed their stop. So those keep their memory,
// and room is made beside them, if it can be.
fn evict_for_choice(kiosk: Kiosk, chosen: Slot, now: Uptime) -> Step? {
  proved require kiosk.choice?.slot == chosen and kiosk.programs.get(chosen)?.stage == :unloaded
  claim match result {
    some(:stop(slot, :evicted)) => may_evict(kiosk, slot, now)
      and kiosk.session?.slot != slot
      and (can_fit_choice(kiosk, now) or not awaits_load(kiosk))
    some(_) => false
    none => has_room_to_start(kiosk, chosen) or not owes_room(kiosk, now)
  }

  leaving =
    kiosk.programs.filter(program => program.stage is :stopping and not program.is_outstaying(now))
  if shortfall(kiosk, chosen) <= memory_held(leaving) { return none }
  prove lacks_room(kiosk, chosen, now)

  keep = share_memory(kiosk, outstayers(kiosk.programs, now) + priorities(kiosk))
  proof front_fits(kiosk.programs, outstayers(kiosk.programs, now), priorities(kiosk))
  if not keep.has(chosen) { return none }
  proof others_hold_the_room(kiosk.programs, keep, chosen, kiosk.programs.size)
  proof fits_beside_outstayers(kiosk.programs, keep, chosen, now, kiosk.programs.size)
  :stop(try least_needed(kiosk, keep), :evicted)
}

// Returns how much memory has to be freed before this program can start.
fn shortfall(kiosk: Kiosk, slot: Slot) -> Int {
  memory_held(kiosk.programs) + kiosk.programs[slot].airline.memory_mb - kiosk.memory_mb
}

fn memory_held(programs: [Program]) -> Int { programs.sum(program => Int(program.memory_in_use())) }

fn outstayers(programs: [Program], now: Uptime) -> List<Slot> {
  claim every slot: Slot {
    result.has(slot) == (programs.get(slot) is some(program) and has_outstayed(program, now))
  }

  claim memory_of(programs, result) == memory_outstaying(programs, now)

  var slots = List<Slot>()
  for slot, program in programs {
    invariant memory_of(programs, slots) == memory_outstaying(programs[..slot], now)

    if program.is_outstaying(now) { slots.push(slot) }
  }

  slots
}

// Returns the loaded program that's lowest on the board, apart from those to keep.
fn least_needed(kiosk: Kiosk, keep: [Slot]) -> Slot? {
  claim if result is some(slot) {
    slot < kiosk.programs.size
      and kiosk.programs[slot].stage is :starting | :running
      and not keep.has(slot)
  }

  claim if result is none {
    every slot, program in kiosk.programs {
      program.stage is not :starting | :running or keep.has(slot)
    }
  }

  var spare = List<Slot>()
  for slot, program in kiosk.programs {
    if program.stage is :starting | :running and not keep.has(slot) { spare.push(slot) }
  }

  spare.max_by(slot => kiosk.ranking.find(slot) else kiosk.ranking.size)
}
