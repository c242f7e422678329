// The host's log. Its lines are queued, and written to standard error by a task of their own, so a
// reader that has stalled can't hold up a session.
import exec { Exec }
import net { Net }
import queue
import tasks

// Once this many lines are waiting, more are dropped.
const max_backlog = 10_000

// How long the host waits at its end for the last lines to be read.
const last_call = 1s

pub shared port Backlog = queue.Queue<LogLine> { handle }

pub fn new_backlog() -> queue.Queue<LogLine> { queue.Queue<LogLine>.new(max_backlog) }

pub fn backlog(take request: queue.Request<LogLine>) -> queue.Response<LogLine> {
  Backlog.handle(request)
}

pub fn add(line: LogLine) { _ = queue.try_put(backlog, line) }

// Writes the log while `work` runs.
pub fn keep_during<R: Owned>(work: fn() -> R) -> R {
  tasks.cancel_when(
    () => {
      outcome = work()
      queue.close(backlog)
      _ = tasks.sleep(last_call)  // The writer cuts this short when it has finished.
      outcome
    },
    () => write_until_closed(),
  )
}

fn write_until_closed() {
  stream = Exec.standard_stream(:error)
  while take queue.pop_many(backlog, max_backlog) is :ok(batch) {
    var lines = batch
    if lines.size == max_backlog { lines.push("log: some lines may be missing here") }
    match stream {
      // A write that fails is no reason to close the kiosk, and there's nowhere to report it.
      :ok(output) => _ = Net.write(output, lines.map(line => line.unquoted() + "\n").join(""))
      // Where the system won't lend the stream, a log that may block is better than none.
      :failed(_) => for line in lines { Log.line(line) }
    }
  }
}
