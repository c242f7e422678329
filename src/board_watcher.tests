import queue
import system { FakeDisk }
import ./logbook { Backlog }

with Fs, Disk, FileInfo, FileControl = FakeDisk.new(), Backlog = logbook.new_backlog()

// Returns the flights that one poll finds in this file, or none if it's damaged.
fn polled(contents: [u8]) -> List<Flight>? {
  io.save("board.json", contents)
  var found: List<Flight>? = none
  _ = tasks.within(1m, () => watch("board.json", 1h, flights => found = flights))
  found
}

fn deeply_nested() -> Text { "[".repeat(20_000) + "]".repeat(20_000) }

// What a feed may add to a flight.
type Extra = nothing | null_canceled | repeated_name | deep | huge_number | half_a_pair | latin_1

type Flaw =
  | number
  | null
  | text
  | list
  | deep
  | no_airline
  | no_time
  | null_time
  | unknown_time
  | impossible_time
  | two_times
  | wrong_canceled
  | latin_1

type Row = good(Extra) | bad(Flaw)

const noon = `"1970-01-01T12:00:00Z"`

fn flight_with(airline: Str, departs: Str, more: [u8] = []) -> List<u8> {
  concat([`{"airline":"`, airline, `","departs":`, departs, more, "}"])
}

fn Row.bytes(self, airline: Str) -> List<u8> {
  match self {
    :good(:nothing) => flight_with(airline, noon)
    :good(:null_canceled) => flight_with(airline, noon, `,"canceled":null`)
    :good(:repeated_name) => flight_with(airline, noon, `,"gate":1,"gate":2`)
    :good(:deep) => flight_with(airline, noon, `,"legs":` + deeply_nested())
    :good(:huge_number) => flight_with(airline, noon, `,"seats":1e999`)
    :good(:half_a_pair) => flight_with(airline, noon, `,"note":"\ud83d"`)
    :good(:latin_1) => flight_with(airline, noon, concat([`,"to":"Z`, [0xfc], `rich"`]))
    :bad(:number) => "7".bytes
    :bad(:null) => "null".bytes
    :bad(:text) => `"],["`.bytes
    :bad(:list) => concat([`["BA",`, noon, ",false]"])
    :bad(:deep) => deeply_nested().into_bytes()
    :bad(:no_airline) => concat([`{"departs":`, noon, "}"])
    :bad(:no_time) => `{"airline":"BA"}`.bytes
    :bad(:null_time) => flight_with(airline, "null")
    :bad(:unknown_time) => flight_with(airline, `"TBA"`)
    :bad(:impossible_time) => flight_with(airline, `"2027-02-30T12:00:00Z"`)
    :bad(:two_times) => flight_with(airline, noon, `,"departs":` + noon)
    :bad(:wrong_canceled) => flight_with(airline, noon, `,"canceled":"no"`)
    :bad(:latin_1) => concat([`"Z`, [0xfc], `rich"`])
  }
}

test "a board gives just its valid flights, whatever is around them" (rows: List<Row>) {
  written = List.filled_by(rows.size, at => rows[at].bytes("A{at}"))
  var valid = List<Text>()
  for at, row in rows {
    if row is :good(_) { valid.push("A{at}") }
  }

  found = polled(concat(["[", written.join(","), "]"]))
  if valid.is_empty() and not rows.is_empty() {
    expect found is none
  } else {
    expect found.map(flights => flights.map(flight => flight.airline)) == valid
    skipped = rows.size - valid.size
    logged = queue.drain(logbook.backlog).map(line => line.unquoted())
    expect logged.size == min(skipped, 1)
    expect logged.all(line => line.starts_with("board: skipped {skipped} row"))
  }
}

test "a board that isn't a JSON list is damaged" {
  flight = flight_with("BA", noon).utf8_lossy()
  expect polled(each("", "null", "7", "\{}", "{flight}", "[{flight}", "[{flight}] x")) is none
}
