// Follows the board's file, in a task of its own, so that a hung disk can't hold up a session.
import cores
import io
import tasks
import ./board { Board, Flight }
import ./logbook

// Reports the flights at every poll until it's canceled. While the file is missing or damaged it
// reports nothing, so the last good board stays in use.
pub fn watch(file: Path, poll: Duration, report: fn(take List<Flight>)) {
  var was_readable = true, skipped_rows = 0
  loop {
    {
      latest = read_board(file)
      if not was_readable { logbook.add("board: it can be read again") }
      was_readable = true
      if latest.skipped_rows != skipped_rows {
        skipped_rows = latest.skipped_rows
        noun: LogLine = if skipped_rows == 1 { "row" } else { "rows" }
        logbook.add("board: skipped {skipped_rows} {noun}")
      }

      report(latest.flights)
    } catch problem {
      if tasks.is_canceled() { return }
      if was_readable {
        logbook.add("board: keeping the flights that were last read: {problem}")
      }

      was_readable = false
    }

    if tasks.sleep(poll) is not :woke { return }
  }
}

// This has no time limit, since each read that's given up on would keep a thread.
fn read_board(file: Path) -> Board { board.parse(cores.without_blocking(() => io.read(file))) }
