// Why room can always be made for a wanted program: the wanted ones fit together, so if one of them
// lacks room, a program that isn't wanted has it.
part of loading

// The memory that the programs in `keep` need, among the first `count`.
pub spec fn memory_kept(programs: [Program], keep: [Slot], count: Int) -> Int {
  decreases count

  if count <= 0 or count > programs.size { return 0 }
  last = count - 1
  memory_kept(programs, keep, last)
    + if keep.has(last) { Int(programs[last].airline.memory_mb) } else { 0 }
}

proof fn keeps_nothing(programs: [Program], count: Int) {
  require 0 <= count <= programs.size
  claim memory_kept(programs, [], count) == 0
  decreases count

  if count > 0 { keeps_nothing(programs, count - 1) }
}

proof fn keeps_one_more(programs: [Program], keep: [Slot], slot: Slot, count: Int) {
  require 0 <= count <= programs.size and not keep.has(slot)
  claim memory_kept(programs, keep + [slot], count)
    == memory_kept(programs, keep, count)
      + if slot < count { Int(programs[slot].airline.memory_mb) } else { 0 }
  decreases count

  if count > 0 { keeps_one_more(programs, keep, slot, count - 1) }
}

proof fn others_hold_the_room(programs: [Program], keep: [Slot], missing: Slot, count: Int) {
  require 0 <= count <= programs.size and missing < programs.size
  require keep.has(missing) and programs[missing].stage is :unloaded
  claim if every slot, program in programs {
    program.stage is :unloaded | :resting or keep.has(slot)
  } {
    programs[..count].sum(program => Int(program.memory_in_use()))
        + (if missing < count { Int(programs[missing].airline.memory_mb) } else { 0 })
      <= memory_kept(programs, keep, count)
  }

  decreases count

  if count > 0 { others_hold_the_room(programs, keep, missing, count - 1) }
}

proof fn fits_beside_outstayers(
  programs: [Program],
  keep: [Slot],
  missing: Slot,
  now: Uptime,
  count: Int,
) {
  require 0 <= count <= programs.size and missing < programs.size
  require keep.has(missing) and programs[missing].stage is :unloaded
  claim if every slot, program in programs { keep.has(slot) or not has_outstayed(program, now) } {
    memory_outstaying(programs[..count], now)
        + (if missing < count { Int(programs[missing].airline.memory_mb) } else { 0 })
      <= memory_kept(programs, keep, count)
  }

  decreases count

  if count > 0 {
    fits_beside_outstayers(programs, keep, missing, now, count - 1)
  }
}

// Candidates that are put in front need no more than their own memory, and the next comes right
// behind them.
proof fn front_fits(programs: [Program], front: [Slot], rest: [Slot]) {
  require rest.size > 0
  claim every rank, slot in front {
    (front + rest)[rank] == slot
      and memory_of(programs, (front + rest)[..rank + 1]) <= memory_of(programs, front)
  }

  claim (front + rest)[front.size] == rest[0]
  claim (front + rest)[..front.size + 1] == front + [rest[0]]
}
