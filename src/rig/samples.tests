// A kiosk for the other tests. It has room for two of BA, LH and AF, or for QF alone.
import ../config { Airline, Config, Slot }
import ../services { Printer, Service }

pub const ba = 0
pub const lh = 1
pub const af = 2
pub const qf = 3

pub const both_printers: List<Printer> = [:pass_printer, :tag_printer]

pub fn sample_config(single_use: [Slot] = []) -> Config {
  var setup = Config {
    memory_mb: 500,
    airlines: [
      Airline { code: "BA", name: "British", memory_mb: 200, services: Service.all },
      Airline { code: "LH", name: "Lufthansa", memory_mb: 300, services: [:check_in] },
      Airline { code: "AF", name: "Air France", memory_mb: 200, services: [:bag_tags] },
      Airline { code: "QF", name: "Qantas", memory_mb: 400, services: Service.all },
    ],
  }

  for slot in single_use { setup.airlines[slot].single_use = true }

  setup
}
