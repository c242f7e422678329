// The kiosk's state, and the two ways that it changes. `handle` takes in an event from outside, and
// `advance` takes a step that's due. Neither uses a port: they return what the host has to do.
// What they claim is in src/rules/, which has a file for each subject.
import ./config { Config, Megabytes, Slot, Timing }
import ./kiosk_terms { can_offer, is_excused, is_settled, is_used_up }
import ./paper { Job, JobId, Paper, Word }
import ./program { Program, StopReason, Uptime }
import ./rules/choice_rules
import ./rules/device_rules
import ./rules/loading_rules
import ./rules/paper_rules
import ./rules/program_rules
import ./rules/session_rules
import ./rules/single_use_rules
import ./schedule
import ./services { Device, Printer, Service }
import ./session { Choice, EndReason, Refusal, Session, SessionId }

// A print job is refused while this many bytes, or more, are waiting for the panel.
const output_limit = 4 << 20

pub type Event =
  | ranked(List<Slot>)  // the airlines that the board calls for, busiest first
  | device_up(Device)
  | device_down(Device)
  | chosen(Slot)
  | canceled
  | touched
  | continued  // The passenger says that the session is theirs.
  | scanned(Text)
  | sensed(JobId, Word)  // the panel's report on a job
  | reported(Slot, Report)
  | exited(Slot)
  | written(Timed)     // The panel has taken the latest such notice.
  | held_up(Duration)  // time that has passed, and that the Uptime leaves out
  | shutting_down

// A notice that starts a time, which only runs from when it's written to the panel.
pub type Timed = warning | ended | retract(JobId)

// What a program can tell the host.
pub type Report =
  | ready
  | pong
  | print(SessionId, Printer, Text)
  | done(SessionId)
  | wiped(SessionId)

// What the host has to do in answer to an event.
pub type Reply =
  | wait(Slot)
  | refuse(Slot, Refusal)
  | resume(Session)
  | update_services(Session)
  | pass_scan(Session, Text)
  | pass_report(Session, JobId, Word)
  | print(Session, Printer, Text, JobId?)  // Only a job on a watched printer has a number.
  | refuse_print(Slot, SessionId, Printer)
  | end(Session, EndReason, retracts: List<Job>)
  | retract(List<Job>)

// What the host has to do because it's due. Only a step can stop a program or begin a session.
pub type Step =
  | start(Slot)
  | ping(Slot)
  | stop(Slot, StopReason)
  | end_rest(Slot)
  | refuse(Slot, Refusal)
  | begin(Session)
  | warn(Session)
  | end(Session, EndReason, retracts: List<Job>)
  | retract(List<Job>)
  | call_staff(Job)

pub type Kiosk {
  pub readonly memory_mb: Megabytes,
  pub readonly timing: Timing,
  pub readonly watched_printers: List<Printer>,
  pub readonly programs: List<Program>,
  pub readonly paper: Paper = Paper(),
  pub readonly ranking: List<Slot> = [],
  pub readonly working: Set<Device> = Set(),  // A device is down until it's reported up.
  pub readonly choice: Choice? = none,
  pub readonly session: Session? = none,
  pub readonly sessions_begun: Size = 0,
  pub readonly last_served: Slot? = none,  // until the next gap
  // Programs can't move this, so none can keep an abandoned session open.
  pub readonly passenger_seen_at: Uptime = 0s,
}
  // The limits that the other claims go by never move.
  claim every method { @memory_mb == old @memory_mb and @timing == old @timing }
  claim every method { @watched_printers == old @watched_printers }
  // The programs that have a process fit in the kiosk's memory.
  claim @programs.sum(program => Int(program.memory_in_use())) <= @memory_mb
  // Any one program fits by itself, so room can always be made for a passenger's choice.
  claim every program in @programs { program.airline.memory_mb <= @memory_mb }
  // A session's program is running, unless the session has ended and it's being stopped.
  claim if @session is some(held) {
    held.slot < @programs.size
      and (@programs[held.slot].stage is :running
        or (@programs[held.slot].stage is :stopping and held.phase is :ended(_)))
  }
  // A program that's stopped for no fault of its own doesn't rest.
  claim every program in @programs { not (is_excused(program) and program.stage is :resting) }
  // A program runs on after its stop is decided just when it's used up.
  claim every slot, program in @programs {
    if is_used_up(self, slot) {
      program.stop_reason is some(:used_up | :used_up_and_frozen)
    } else {
      program.stop_reason is none or program.stage is not :starting | :running
    }
  }
  // The session that's held has the latest number.
  claim if @session is some(held) { held.id == @sessions_begun }
  // Nobody waits behind a live session, so a cancel always reaches that session.
  claim if @session is some(held) { held.phase is :ended(_) or @choice is none }
  // No passenger's paper is ever in the slot once a later session has begun.
  claim every job in @paper.open { job.session == @sessions_begun }
  // The time to collect comes after the session. Outside those two, every job has had its retract.
  claim if @session is some(held) and held.phase is not :ended(_) {
    @paper.collection is :closed
  } else {
    @paper.collection is :allowed(_) or every job in @paper.open { job.stage is not :collectable }
  }

pub fn Kiosk.new(setup: Config) -> Kiosk {
  // The limits are the config's. No device is up, and no program or session has begun.
  claim result.memory_mb == setup.memory_mb and result.timing == setup.seconds
  claim result.working.is_empty() and result.session is none and result.choice is none
  claim result.watched_printers == setup.watched_printers
  claim result.paper.open == [] and result.paper.jobs_accepted == 0
  claim result.programs.size == setup.airlines.size
  claim every slot, program in result.programs {
    program.airline == setup.airlines[slot]
      and program.stage is :unloaded
      and program.restarting_since is none
  }

  Kiosk {
    memory_mb: setup.memory_mb,
    timing: setup.seconds,
    watched_printers: setup.watched_printers,
    programs: setup.airlines.map(airline => Program(airline)),
  }
}

// Returns what an airline can offer now, which is nothing while its program is resting or paper is
// stuck.
pub fn Kiosk.offered(self, slot: Slot) -> List<Service> {
  claim every service: Service { result.has(service) == can_offer(self, slot, service) }

  program = @programs[slot]
  if program.stage is :resting or @paper.is_stuck() { return [] }
  services.offered(program.airline.services, @working)
}

pub fn Kiosk.live_session(self) -> Session? {
  if @session is some(held) and held.is_live() { held } else { none }
}

fn Kiosk.warned_session(self) -> Session? {
  if @session is some(held) and held.phase is :warned(_) { held } else { none }
}

pub fn Kiosk.is_in_gap(self, now: Uptime) -> Bool {
  @session is none and @choice is none and now - @passenger_seen_at >= @timing.gap
}

// Returns the notices that are yet to be reported written, in the order that they were sent.
pub fn Kiosk.unwritten(self) -> List<Timed> {
  claim every timed: Timed {
    result.has(timed) == match timed {
      :warning => @session is some(held) and held.phase is :warned(none)
      :ended => @paper.collection is :allowed(none)
      :retract(id) => any job in @paper.open { job.id == id and job.stage is :retracting(none) }
    }
  }

  var notices = List<Timed>()
  if @session?.phase is some(:warned(none)) { notices.push(:warning) }
  if @paper.collection is :allowed(none) { notices.push(:ended) }
  for job in @paper.open {
    if job.stage is :retracting(none) { notices.push(:retract(job.id)) }
  }

  notices
}

// `output_waiting` is the number of bytes that the panel has yet to take.
pub fn Kiosk.handle(edit self, event: Event, now: Uptime, output_waiting: Size) -> Reply? {
  claim session_rules.hold_for_event(old self, self, event, result, now)
  claim choice_rules.hold_for_event(old self, self, event, result, now)
  claim device_rules.hold_for_event(old self, self, event, result, output_waiting)
  claim paper_rules.hold_for_event(old self, self, event, result, now)
  claim program_rules.hold_for_event(old self, self, event, result, now)
  claim single_use_rules.hold_for_event(old self, self, event, result)
  claim loading_rules.hold_for_event(old self, self, event)

  if event is :chosen(_) | :canceled | :continued | :scanned(_) { @passenger_seen_at = now }
  match event {
    :ranked(ranking) => @ranking = ranking
    :device_up(device) => if @working.add(device) { return :update_services(try @live_session()) }
    :device_down(device) => if @working.swap_remove(device) {
      return :update_services(try @live_session())
    }
    :chosen(slot) => return @choose(slot, now)
    :canceled => return @cancel(now)
    :touched => @touch(now)
    :continued => if @warned_session() is some(live) {
      @session = Session { ..live, phase: :active }
      return :resume(live)
    }
    :scanned(document) => if @warned_session() is none {
      return :pass_scan(try @live_session(), document)
    }
    :sensed(job, word) => if @paper.note_report(job, word, now) {
      if word is :taken { @touch(now) }
      return :pass_report(try @live_session(), job, word)
    }
    :reported(slot, :ready) => @programs[slot].note_ready(now)
    :reported(slot, :pong) => @programs[slot].note_pong(now)
    :reported(slot, :print(id, printer, document)) =>
      return @print(slot, id, printer, document, output_waiting)
    :reported(slot, :done(id)) => if @live_session() is some(live) and live.is_named(slot, id) {
      return :end(live, :finished, @end_session(live, :finished, now))
    }
    :reported(slot, :wiped(id)) => @note_wiped(slot, id)
    :exited(slot) => return @note_exit(slot, now)
    :written(:warning) => if @session is some(held) and held.phase is :warned(none) {
      @session = Session { ..held, phase: :warned(now) }
    }
    :written(:ended) => @paper.start_collection(now)
    :written(:retract(job)) => @paper.note_retract_written(job, now)
    :held_up(time) => if @session?.phase is some(:active) { @passenger_seen_at -= time }
    :shutting_down => return :retract(@paper.retract())
  }

  none
}

fn Kiosk.touch(edit self, now: Uptime) {
  if @warned_session() is none { @passenger_seen_at = now }
}

// A passenger may choose before the last session is wiped and its paper is gone, and then waits.
fn Kiosk.choose(edit self, slot: Slot, now: Uptime) -> Reply {
  if @choice is not none or @live_session() is not none { return :refuse(slot, :busy) }
  if @offered(slot).is_empty() { return :refuse(slot, :unavailable) }
  @choice = Choice { slot, made_at: now }
  :wait(slot)
}

fn Kiosk.cancel(edit self, now: Uptime) -> Reply? {
  if @choice.take() is some(choice) { return :refuse(choice.slot, :canceled) }
  live = try @live_session()
  :end(live, :canceled, @end_session(live, :canceled, now))
}

// The printers are lent to one program, for as long as its session is live.
fn Kiosk.print(
  edit self,
  slot: Slot,
  id: SessionId,
  printer: Printer,
  document: Str,
  output_waiting: Size,
) -> Reply {
  if @live_session() is some(live)
      and live.is_named(slot, id)
      and @working.has(printer)
      and output_waiting < output_limit {
    if not @watched_printers.has(printer) { return :print(live, printer, document, none) }
    if @paper.accept(id, printer) is some(job) { return :print(live, printer, document, job) }
  }

  :refuse_print(slot, id, printer)
}

// Ends a session whose program is still alive. Returns the jobs that have to be retracted now.
fn Kiosk.end_session(edit self, live: Session, reason: EndReason, now: Uptime) -> List<Job> {
  proved require @live_session() == live

  @session = Session { ..live, phase: :ended(now) }
  @programs[live.slot].note_session_end(reason)
  if reason is not :finished { return @paper.retract() }
  @paper.allow_collection()
  []
}

// Only a wipe that was asked for counts, and a single-use program is never asked for one.
fn Kiosk.note_wiped(edit self, slot: Slot, id: SessionId) {
  if @session is some(last)
      and not last.is_live()
      and last.is_named(slot, id)
      and not @programs[slot].airline.single_use {
    @session = none
  }
}

// A session dies with the process that held it, so there's nothing left to wipe.
fn Kiosk.note_exit(edit self, slot: Slot, now: Uptime) -> Reply? {
  @programs[slot].note_exit(now)
  held = try @session
  if held.slot != slot { return none }
  @session = none
  if held.is_live() { :end(held, :program_failed, @paper.retract()) } else { none }
}

// Call this until it returns none.
pub fn Kiosk.advance(edit self, now: Uptime) -> Step? {
  claim session_rules.hold_for_step(old self, self, result, now)
  claim choice_rules.hold_for_step(old self, self, result, now)
  claim device_rules.hold_for_step(old self, self)
  claim paper_rules.hold_for_step(old self, self, result, now)
  claim program_rules.hold_for_step(old self, self, result, now)
  claim single_use_rules.hold_for_step(old self, self, result)
  claim loading_rules.hold_for_step(old self, self, result, now)

  // The steps don't run out while a program, a job or a passenger is overdue for one.
  claim if result is none { is_settled(self, now) }

  if @is_in_gap(now) { @last_served = none }
  step = try schedule.next_step(self, now)
  match step {
    :start(slot) => @programs[slot].start(now)
    :ping(slot) => @programs[slot].ping(now)
    :stop(slot, reason) => @programs[slot].stop(reason, now)
    :end_rest(slot) => @programs[slot].end_rest(now)
    :refuse(_, _) => @choice = none
    :begin(fresh) => {
      @choice = none
      @session = fresh
      @sessions_begun += 1
      @last_served = fresh.slot
      @passenger_seen_at = now  // The wait for a program doesn't count against the passenger.
    }
    :warn(live) => @session = Session { ..live, phase: :warned(none) }
    :end(live, reason, _) => _ = @end_session(live, reason, now)
    :retract(_) => _ = @paper.retract()
    :call_staff(job) => @paper.note_stuck(job.id)
  }

  step
}
