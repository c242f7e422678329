// The runtime kills a program's helpers through a process that watches its tree. If that is killed
// itself, or gives up on one that it can't kill, they're left as orphans. So the host adopts them,
// and sees them out.
import exec { Exec }

pub type Orphans {
  can_adopt: Bool,      // Only Linux lets a process do so.
  inherited: Set<Int>,  // children that the host's own script started, such as the panel
}

pub fn Orphans.new() -> Orphans {
  if Exec.adopt_orphans() is :done and Exec.adopted() is :ok(inherited) {
    Orphans { can_adopt: true, inherited: Set.of(inherited) }
  } else {
    Orphans { can_adopt: false, inherited: Set() }
  }
}

// Kills the orphans that it may, without waiting. Returns the ids of all that were still alive, or
// none if it can't tell.
pub fn Orphans.sweep(edit self) -> List<Int>? {
  // Only the system's own list can show that an orphan is gone.
  claim if result is some(left) and @can_adopt {
    last Exec.adopted returned :ok(living)
      and every pid in living { left.has(pid) or (old @inherited).has(pid) }
  }

  if not @can_adopt { return List<Int>() }
  :ok(living) = Exec.adopted() else return none
  left = living.filter(pid => not @inherited.has(pid))
  for pid in left { _ = Exec.signal_adopted(pid, :kill) }

  :ok(dead) = Exec.unreaped() else return none
  for pid in dead {
    if Exec.take_adopted(pid) is :ok(child) { _ = exec.wait_for_end(child) }
    _ = @inherited.swap_remove(pid)
  }

  // One that has only just died may have left orphans of its own, which weren't listed above.
  if dead.is_empty() { left } else { none }
}
