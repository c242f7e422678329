// Runs the real main on a simulated machine.
import json
import server/scenarios { HostProcess, start_command, wait, write_file }
import ../board { Flight }
import ../config { Config, Slot, Timing }
import ../main as command
import ../services { Printer }
import ./cast { perform }
import ./samples { sample_config }
import ./simple_programs { scan_driven_program }

pub const arguments = "--config kiosk.json --board board.json --launcher launch"

pub fn plain_main() -> u8 { command.main() }

// `program` plays every airline, and `host_main` runs the real main, perhaps with some of its ports
// replaced. The scene starts with no board and no host.
pub fn on_machine(
  setup: Config = sample_config(),
  program: concurrent fn() -> u8 = scan_driven_program,
  host_main: concurrent fn() -> u8 = plain_main,
  scene: fn(),
) {
  scenarios.run(host_main, autostart: false, other_programs: _ => program(), () => {
    write_file("kiosk.json", json.encode(setup))
    scene()
  })
}

// Each flight is an airline and the time until it leaves.
pub fn post_board(flights: [(Str, Duration)]) {
  now = Clock.now()
  write_file("board.json", json.encode(flights.map(((airline, after)) => Flight {
    airline,
    departs: now + after,
  })))
}

// Gives the host a second to load its programs.
pub fn start_host() -> HostProcess {
  host = start_command(arguments)
  wait(1s)
  host
}

pub const timing = Timing {
  idle: 8s,
  warning: 4s,
  wipe: 3s,
  collect: 5s,
  retract: 4s,
  ping: 2s,
  pong: 3s,
  gap: 6s,
  routine_restart: 40s,
}

// The Cast plays the airlines, and the scene starts with BA and LH loaded.
pub fn with_cast(
  seconds: Timing = timing,
  watched_printers: [Printer] = [],
  single_use: [Slot] = [],
  host_main: concurrent fn() -> u8 = plain_main,
  scene: fn(HostProcess),
) {
  setup = Config { ..sample_config(single_use), watched_printers, seconds }
  on_machine(setup, perform, host_main, () => {
    post_board([("BA", 1h), ("LH", 2h)])
    scene(start_host())
  })
}
