// The kiosk's state, and the two ways that it changes. `handle` takes in an event from outside, and
// `advance` takes a step that's due. Neither uses a port: they return what the host has to do.
import ./config { Config, Megabytes, Slot, Timing }
import ./program { Program, StopReason, Uptime }
import ./schedule
import ./services { Device, Service }

pub type Event =
  | ranked(List<Slot>)  // the airlines that the board calls for, busiest first
  | device_up(Device)
  | device_down(Device)
  | reported(Slot, Report)
  | exited(Slot)

// What a program can tell the host.
pub type Report = ready | pong

pub type Step = start(Slot) | ping(Slot) | stop(Slot, StopReason) | end_rest(Slot)

pub type Kiosk {
  pub readonly memory_mb: Megabytes,
  pub readonly timing: Timing,
  pub readonly programs: List<Program>,
  pub readonly ranking: List<Slot> = [],
  pub readonly working: Set<Device> = Set(),  // A device is down until it's reported up.
}
  claim @programs.sum(program => Int(program.memory_in_use())) <= @memory_mb

pub fn Kiosk.new(setup: Config) -> Kiosk {
  Kiosk {
    memory_mb: setup.memory_mb,
    timing: setup.seconds,
    programs: setup.airlines.map(airline => Program(airline)),
  }
}

// Returns what an airline can offer now, which is nothing while its program is resting.
pub fn Kiosk.offered(self, slot: Slot) -> List<Service> {
  program = @programs[slot]
  if program.stage is :resting { [] } else { services.offered(program.airline.services, @working) }
}

pub fn Kiosk.handle(edit self, event: Event, now: Uptime) {
  match event {
    :ranked(ranking) => @ranking = ranking
    :device_up(device) => @working.add(device)
    :device_down(device) => @working.swap_remove(device)
    :reported(slot, :ready) => @programs[slot].note_ready(now)
    :reported(slot, :pong) => @programs[slot].note_pong(now)
    :exited(slot) => @programs[slot].note_exit(now)
  }
}

// Call this until it returns none.
pub fn Kiosk.advance(edit self, now: Uptime) -> Step? {
  step = try schedule.next_step(self, now)
  match step {
    :start(slot) => @programs[slot].start(now)
    :ping(slot) => @programs[slot].ping(now)
    :stop(slot, reason) => @programs[slot].stop(reason, now)
    :end_rest(slot) => @programs[slot].end_rest(now)
  }

  step
}
