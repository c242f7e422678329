// What the tests that run the real main on a simulated machine have in common.
import io
import json
import server/scenarios { write_file }
import ./board { Flight }

pub const arguments = "--config kiosk.json --board board.json --launcher launch"

// Each flight is an airline and the time until it leaves.
pub fn post_board(flights: [(Str, Duration)]) {
  now = Clock.now()
  write_file("board.json", json.encode(flights.map(((airline, after)) => Flight {
    airline,
    departs: now + after,
  })))
}

// Writes a line as an airline's program.
pub fn say(line: Str) {
  io.write_stdout("{line}\n") catch _ {}
}
