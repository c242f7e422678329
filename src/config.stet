// What the operator says about the kiosk and its airlines.
import json { Json }
import time
import ./services { Printer, Service }

pub type Megabytes = u32 where it > 0
pub type Period = time.Seconds where it > 0s, "must be more than 0 seconds"

// A code is a word in the panel's lines, and the launcher's argument.
pub type Code = Text where is_code(it), "must be capital letters and digits"

fn is_code(text: Str) -> Bool {
  not text.is_empty() and text.bytes.all(byte => byte is 'A'..='Z' | '0'..='9')
}

// An airline's position in the config, which also identifies its program.
pub type Slot = Size

pub data Airline {
  code: Code,
  name: Text,
  memory_mb: Megabytes,
  services: List<Service>,
  single_use: Bool = false,  // Its program can't wipe, so each passenger gets a fresh one.
} where Set.of(services).size == services.size, "a service is listed twice"

pub data Timing {
  idle: Period = 45s,            // from a passenger's last touch to the warning
  warning: Period = 15s,         // from the warning to the end of the session
  wipe: Period = 5s,             // for a program to confirm a wipe
  collect: Period = 20s,         // for a passenger who has finished to take their paper
  retract: Period = 10s,         // for a printer to pull paper back, before it's stuck
  start: Period = 30s,           // for a program to become ready
  wait: Period = 1m,             // for a passenger's choice to become a session
  ping: Period = 5s,             // from a program's answer to the next ping
  pong: Period = 10s,            // for a program to answer a ping
  gap: Period = 1m,              // without a passenger, before routine work may start
  routine_restart: Period = 4h,  // the age at which a program is due for a restart
  check_in_opens: Period = 3h,   // before a departure
  check_in_closes: Period = 30m,
  board_poll: Period = 5s,
} where check_in_closes < check_in_opens, "check-in has to open before it closes"

pub data Config {
  memory_mb: Megabytes,
  airlines: List<Airline>,
  watched_printers: List<Printer> = [],  // those that can sense paper and pull it back
  seconds: Timing = Timing {},
}
  where airlines.all(airline => airline.memory_mb <= memory_mb),
    "an airline needs more memory than the kiosk has",
    Set.of(airlines.map(airline => airline.code)).size == airlines.size,
    "two airlines have the same code",
    Set.of(watched_printers).size == watched_printers.size, "a watched printer is listed twice"

pub Config is Json

pub fn Config.slot_of(self, code: Str) -> Slot? {
  @airlines.find_where(airline => airline.code == code)
}
