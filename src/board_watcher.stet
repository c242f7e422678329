// Follows the board's file, in a task of its own, so that a hung disk can't hold up a session.
import cores
import io
import json
import tasks
import ./board { Flight }
import ./logbook

// Reports the flights at every poll until it's canceled. While the file is missing or damaged it
// reports nothing, so the last good board stays in use.
pub fn watch(file: Path, poll: Duration, report: fn(take List<Flight>)) {
  var was_readable = true
  loop {
    {
      report(read_flights(file))
      if not was_readable { logbook.add("board: it can be read again") }
      was_readable = true
    } catch problem {
      if tasks.is_canceled() { return }
      if was_readable {
        logbook.add("board: keeping the flights that were last read: {problem}")
      }

      was_readable = false
    }

    if tasks.sleep(poll) is not :woke { return }
  }
}

// This has no time limit, since each read that's given up on would keep a thread.
fn read_flights(file: Path) -> List<Flight> {
  json.decode<List<Flight>>(cores.without_blocking(() => io.read(file)))
}
