// The departure board, and the airlines whose passengers it says to expect.
import json { Json }
import ./config { Config, Slot, Timing }

// A delay shows as a later `departs`. A feed's other fields, such as the gate, are skipped.
pub data Flight { airline: Text, departs: Moment, canceled: Bool = false }

pub Flight is Json

fn Flight.is_open(self, timing: Timing, now: Moment) -> Bool {
  not @canceled and timing.check_in_closes < @departs - now <= timing.check_in_opens
}

data Demand { slot: Slot, open_flights: Size, first_departure: Moment }

// Returns the airlines that have a flight open for check-in. Those with the most come first, and
// a tie goes to the one that leaves first.
pub fn rank(flights: [Flight], setup: Config, now: Moment) -> List<Slot> {
  open = flights.filter(flight => flight.is_open(setup.seconds, now))
  var demands = List<Demand>()
  for slot, airline in setup.airlines {
    departures = open.filter(flight => flight.airline == airline.code).map(flight => flight.departs)
    first_departure = departures.min() else continue
    demands.push(Demand { slot, open_flights: departures.size, first_departure })
  }

  demands.sort_by(demand => (-demand.open_flights, demand.first_departure))
  demands.map(demand => demand.slot)
}
