// A simulated machine with two troubles that std's doesn't have: the host has no right to kill an
// orphan, and a start waits until the program's file has opened.
import exec { Exec }
import unix
import ../main as command
import ./cast { open_launcher }

pub shared port Strays = Pids { living, add, end, set_hidden }

pub data Pids { pids: List<Int> = [], are_hidden: Bool = false }

fn Pids.living(self) -> List<Int>? {
  if @are_hidden { none } else { @pids }
}

pub fn Pids.set_hidden(edit self, are_hidden: Bool) { @are_hidden = are_hidden }

pub fn Pids.add(edit self, pid: Int) { @pids.push(pid) }

pub fn Pids.end(edit self, pid: Int) { @pids.retain(other => other != pid) }

// The host has adopted the Strays, and may signal none of them. If it opens the launcher itself, it
// waits for as long as the Cast has that stalled.
data TroubledExec {}

TroubledExec is Exec {
  forward stream, wait, wait_without_reaping, defer_reaping
  forward killed_leftovers, wait_for_any, has_ended, resource_usage, signal, attach_to_task, pid
  forward standard_stream, inherited, open_stream, adopt_orphans, unreaped, take_adopted, reap
  forward modes, set_modes, resize, window_size, control_line, line_status, foreground
  forward set_foreground, reclaim_foreground, pipe, open_terminal, terminal_name, from_file
  forward from_file_at_end

  // Only std may call these five, so they can't be forwarded.
  fn spawn(self, run: Command, options: exec.Start) -> Exec.spawn {
    if run.words().first() == "launch" { open_launcher() }
    match exec.start(run, options) {
      :started(child) => :started(child)
      :not_runnable => :not_runnable
      :failed(cause) => :failed(cause)
    }
  }

  fn replace(self, _run: Command, _options: exec.Start) -> Exec.replace { :failed(:unsupported) }

  fn find(self, _run: Command, _options: exec.Start) -> Exec.find { :failed(:unsupported) }

  fn report_invalid(self, why: Literal) { panic(why) }

  fn sandbox_replacement(
    self,
    _readable: [List<u8>],
    _is_unlimited: Bool,
  ) -> Exec.sandbox_replacement {
    :failed(:unsupported)
  }

  fn adopted(self) -> Exec.adopted { :ok(Strays.living() else return :failed(:busy)) }

  fn signal_adopted(self, _pid: Int, _kind: unix.SignalKind) -> Exec.signal_adopted {
    :failed(:denied)
  }
}

pub fn main_with_strays_and_stalls() -> u8 {
  with Exec = TroubledExec {} { command.main() }
}
