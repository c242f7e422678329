// The kiosk's state, and the two ways that it changes. `handle` takes in an event from outside, and
// `advance` takes a step that's due. Neither uses a port: they return what the host has to do.
import ./config { Config, Megabytes, Slot, Timing }
import ./program { Program, StopReason, Uptime }
import ./schedule
import ./services { Device, Printer, Service }
import ./session { Choice, EndReason, Refusal, Session, SessionId }

pub type Event =
  | ranked(List<Slot>)  // the airlines that the board calls for, busiest first
  | device_up(Device)
  | device_down(Device)
  | chosen(Slot)
  | canceled
  | touched
  | scanned(Text)
  | reported(Slot, Report)
  | exited(Slot)

// What a program can tell the host.
pub type Report =
  | ready
  | pong
  | print(SessionId, Printer, Text)
  | done(SessionId)
  | wiped(SessionId)

// What the host has to do in answer to an event.
pub type Reply =
  | wait(Slot)
  | refuse(Slot, Refusal)
  | update_services(Session)
  | pass_scan(Session, Text)
  | print(Session, Printer, Text)
  | refuse_print(Slot, SessionId, Printer)
  | end(Session, EndReason)

// What the host has to do because it's due. Only a step can stop a program or begin a session.
pub type Step =
  | start(Slot)
  | ping(Slot)
  | stop(Slot, StopReason)
  | end_rest(Slot)
  | refuse(Slot, Refusal)
  | begin(Session)
  | warn(Session)
  | resume(Session)
  | end(Session, EndReason)

pub type Kiosk {
  pub readonly memory_mb: Megabytes,
  pub readonly timing: Timing,
  pub readonly programs: List<Program>,
  pub readonly ranking: List<Slot> = [],
  pub readonly working: Set<Device> = Set(),  // A device is down until it's reported up.
  pub readonly choice: Choice? = none,
  pub readonly session: Session? = none,
  pub readonly sessions_begun: Size = 0,
  pub readonly last_served: Slot? = none,  // until the next gap
  // Programs can't move this, so none can keep an abandoned session open.
  pub readonly passenger_seen_at: Uptime = 0s,
}
  claim @programs.sum(program => Int(program.memory_in_use())) <= @memory_mb

pub fn Kiosk.new(setup: Config) -> Kiosk {
  Kiosk {
    memory_mb: setup.memory_mb,
    timing: setup.seconds,
    programs: setup.airlines.map(airline => Program(airline)),
  }
}

// Returns what an airline can offer now, which is nothing while its program is resting.
pub fn Kiosk.offered(self, slot: Slot) -> List<Service> {
  program = @programs[slot]
  if program.stage is :resting { [] } else { services.offered(program.airline.services, @working) }
}

pub fn Kiosk.live_session(self) -> Session? {
  if @session is some(held) and held.is_live() { held } else { none }
}

pub fn Kiosk.is_in_gap(self, now: Uptime) -> Bool {
  @session is none and @choice is none and now - @passenger_seen_at >= @timing.gap
}

pub fn Kiosk.handle(edit self, event: Event, now: Uptime) -> Reply? {
  if event is :chosen(_) | :canceled | :touched | :scanned(_) { @passenger_seen_at = now }
  match event {
    :ranked(ranking) => @ranking = ranking
    :device_up(device) => if @working.add(device) { return :update_services(try @live_session()) }
    :device_down(device) => if @working.swap_remove(device) {
      return :update_services(try @live_session())
    }
    :chosen(slot) => return @choose(slot, now)
    :canceled => return @cancel(now)
    :touched => {}
    :scanned(document) => return :pass_scan(try @live_session(), document)
    :reported(slot, :ready) => @programs[slot].note_ready(now)
    :reported(slot, :pong) => @programs[slot].note_pong(now)
    :reported(slot, :print(id, printer, document)) => return @print(slot, id, printer, document)
    :reported(slot, :done(id)) => if @live_session() is some(live) and live.is_named(slot, id) {
      @session = live.ended(now)
      return :end(live, :finished)
    }
    :reported(slot, :wiped(id)) => {
      if @session is some(last) and not last.is_live() and last.is_named(slot, id) {
        @session = none
      }
    }
    :exited(slot) => return @note_exit(slot, now)
  }

  none
}

// A passenger may choose while the last session is being wiped, and then waits for that.
fn Kiosk.choose(edit self, slot: Slot, now: Uptime) -> Reply {
  if @choice is not none or @live_session() is not none { return :refuse(slot, :busy) }
  if @offered(slot).is_empty() { return :refuse(slot, :unavailable) }
  @choice = Choice { slot, made_at: now }
  :wait(slot)
}

fn Kiosk.cancel(edit self, now: Uptime) -> Reply? {
  if @choice.take() is some(choice) { return :refuse(choice.slot, :canceled) }
  live = try @live_session()
  @session = live.ended(now)
  :end(live, :canceled)
}

// The printers are lent to one program, for as long as its session is live.
fn Kiosk.print(self, slot: Slot, id: SessionId, printer: Printer, document: Str) -> Reply {
  if @live_session() is some(live) and live.is_named(slot, id) and @working.has(printer) {
    :print(live, printer, document)
  } else {
    :refuse_print(slot, id, printer)
  }
}

// A session dies with the process that held it, so there's nothing left to wipe.
fn Kiosk.note_exit(edit self, slot: Slot, now: Uptime) -> Reply? {
  @programs[slot].note_exit(now)
  held = try @session
  if held.slot != slot { return none }
  @session = none
  if held.is_live() { :end(held, :program_failed) } else { none }
}

// Call this until it returns none.
pub fn Kiosk.advance(edit self, now: Uptime) -> Step? {
  if @is_in_gap(now) { @last_served = none }
  step = try schedule.next_step(self, now)
  match step {
    :start(slot) => @programs[slot].start(now)
    :ping(slot) => @programs[slot].ping(now)
    :stop(slot, reason) => @programs[slot].stop(reason, now)
    :end_rest(slot) => @programs[slot].end_rest(now)
    :refuse(_, _) => @choice = none
    :begin(fresh) => {
      @choice = none
      @session = fresh
      @sessions_begun += 1
      @last_served = fresh.slot
      @passenger_seen_at = now  // The wait for a program doesn't count against the passenger.
    }
    :warn(live) => @session = Session { ..live, phase: :warned(now) }
    :resume(live) => @session = Session { ..live, phase: :active }
    :end(live, _) => @session = live.ended(now)
  }

  step
}
