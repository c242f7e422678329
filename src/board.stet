// The departure board, and the airlines whose passengers it says to expect.
import error
import json { Json }
import ./config { Config, Slot, Timing }

// A delay shows as a later `departs`. A feed's other fields, such as the gate, are skipped.
pub data Flight { airline: Text, departs: Moment, canceled: Bool? = none }

pub Flight is Json

pub data Board { flights: List<Flight>, skipped_rows: Size }

// Fails if the contents aren't a JSON list, or have rows and none is a valid flight.
pub fn parse(contents: [u8]) -> Board {
  // Only the rows' syntax is checked here, so that nothing in one can spoil the others.
  rows = json.decode<List<json.RawJson>>(contents.utf8_lossy())
  flights = rows.filter_map(row => row.decode<Flight>() catch _ { return none })
  error.check(rows.is_empty() or not flights.is_empty(), "no row is a valid flight")
  Board { skipped_rows: rows.size - flights.size, flights }
}

fn Flight.is_open(self, timing: Timing, now: Moment) -> Bool {
  @canceled != true and timing.check_in_closes < @departs - now <= timing.check_in_opens
}

data Demand { slot: Slot, open_flights: Size, first_departure: Moment }

// Returns the airlines that have a flight open for check-in. Those with the most come first, and
// a tie goes to the one that leaves first.
pub fn rank(flights: [Flight], setup: Config, now: Moment) -> List<Slot> {
  open = flights.filter(flight => flight.is_open(setup.seconds, now))
  var demands = List<Demand>()
  for slot, airline in setup.airlines {
    departures = open.filter(flight => flight.airline == airline.code).map(flight => flight.departs)
    first_departure = departures.min() else continue
    demands.push(Demand { slot, open_flights: departures.size, first_departure })
  }

  demands.sort_by(demand => (-demand.open_flights, demand.first_departure))
  demands.map(demand => demand.slot)
}
