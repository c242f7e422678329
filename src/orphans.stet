// The runtime kills a program's helpers through a process that watches its tree. If that is killed
// itself, they're left as orphans, so the host adopts them and finishes the job.
import exec { Exec }

pub type Orphans {
  can_adopt: Bool,      // Only Linux lets a process do so.
  inherited: Set<Int>,  // children that the host's own script started, such as the panel
}

pub fn Orphans.new() -> Orphans {
  if Exec.adopt_orphans() is :done and Exec.adopted() is :ok(inherited) {
    Orphans { can_adopt: true, inherited: Set.of(inherited) }
  } else {
    Orphans { can_adopt: false, inherited: Set() }
  }
}

// Kills the orphans, without waiting. Returns true once none is left, apart from any that the host
// has no right to kill.
pub fn Orphans.sweep(edit self) -> Bool {
  // Only the system's own list can show that an orphan is gone.
  claim if result and @can_adopt {
    last Exec.adopted returned :ok(living) and every pid in living { (old @inherited).has(pid) }
  }

  if not @can_adopt { return true }
  :ok(living) = Exec.adopted() else return false
  var is_clear = true
  for pid in living {
    if not @inherited.has(pid) and Exec.signal_adopted(pid, :kill) is :done { is_clear = false }
  }

  :ok(dead) = Exec.unreaped() else return false
  for pid in dead {
    if Exec.take_adopted(pid) is :ok(child) { _ = exec.wait_for_end(child) }
    _ = @inherited.swap_remove(pid)
  }

  // One that has only just died may have left orphans of its own, which weren't listed above.
  is_clear and dead.is_empty()
}
