// The kiosk's state, and the two ways that it changes. `handle` takes in an event from outside, and
// `advance` takes a step that's due. Neither uses a port: they return what the host has to do.
import ./config { Config, Megabytes, Slot, Timing }
import ./kiosk_terms {
  awaits_load, awaits_restart, can_fit_choice, can_offer, follows_event, follows_step,
  is_board_loaded, is_called_for, is_excused, is_gap, is_settled, is_time_for_routine_work,
  is_true_reason, is_used_up, owes_board_load, owes_room, owes_routine_work, stays_excused,
}
import ./paper { Job, JobId, Paper, Word }
import ./paper_terms {
  counts, has_missed_collection, has_missed_retract, is_open, jobs_follow_event, paper_follows_step,
  starts_collection,
}
import ./program { Program, StopReason, Uptime }
import ./rules/choice_rules
import ./rules/device_rules
import ./rules/session_rules
import ./schedule
import ./services { Device, Printer, Service }
import ./session { Choice, EndReason, Refusal, Session, SessionId }

// A print job is refused while this many bytes, or more, are waiting for the panel.
const output_limit = 4 << 20

pub type Event =
  | ranked(List<Slot>)  // the airlines that the board calls for, busiest first
  | device_up(Device)
  | device_down(Device)
  | chosen(Slot)
  | canceled
  | touched
  | continued  // The passenger says that the session is theirs.
  | scanned(Text)
  | sensed(JobId, Word)  // the panel's report on a job
  | reported(Slot, Report)
  | exited(Slot)
  | written(Timed)     // The panel has taken the latest such notice.
  | held_up(Duration)  // time that has passed, and that the Uptime leaves out
  | shutting_down

// A notice that starts a time, which only runs from when it's written to the panel.
pub type Timed = warning | ended | retract(JobId)

// What a program can tell the host.
pub type Report =
  | ready
  | pong
  | print(SessionId, Printer, Text)
  | done(SessionId)
  | wiped(SessionId)

// What the host has to do in answer to an event.
pub type Reply =
  | wait(Slot)
  | refuse(Slot, Refusal)
  | resume(Session)
  | update_services(Session)
  | pass_scan(Session, Text)
  | pass_report(Session, JobId, Word)
  | print(Session, Printer, Text, JobId?)  // Only a job on a watched printer has a number.
  | refuse_print(Slot, SessionId, Printer)
  | end(Session, EndReason, retracts: List<Job>)
  | retract(List<Job>)

// What the host has to do because it's due. Only a step can stop a program or begin a session.
pub type Step =
  | start(Slot)
  | ping(Slot)
  | stop(Slot, StopReason)
  | end_rest(Slot)
  | refuse(Slot, Refusal)
  | begin(Session)
  | warn(Session)
  | end(Session, EndReason, retracts: List<Job>)
  | retract(List<Job>)
  | call_staff(Job)

pub type Kiosk {
  pub readonly memory_mb: Megabytes,
  pub readonly timing: Timing,
  pub readonly watched_printers: List<Printer>,
  pub readonly programs: List<Program>,
  pub readonly paper: Paper = Paper(),
  pub readonly ranking: List<Slot> = [],
  pub readonly working: Set<Device> = Set(),  // A device is down until it's reported up.
  pub readonly choice: Choice? = none,
  pub readonly session: Session? = none,
  pub readonly sessions_begun: Size = 0,
  pub readonly last_served: Slot? = none,  // until the next gap
  // Programs can't move this, so none can keep an abandoned session open.
  pub readonly passenger_seen_at: Uptime = 0s,
}
  // The limits that the other claims go by never move.
  claim every method { @memory_mb == old @memory_mb and @timing == old @timing }
  claim every method { @watched_printers == old @watched_printers }
  // The programs that have a process fit in the kiosk's memory.
  claim @programs.sum(program => Int(program.memory_in_use())) <= @memory_mb
  // Any one program fits by itself, so room can always be made for a passenger's choice.
  claim every program in @programs { program.airline.memory_mb <= @memory_mb }
  // A session's program is running, unless the session has ended and it's being stopped.
  claim if @session is some(held) {
    held.slot < @programs.size
      and (@programs[held.slot].stage is :running
        or (@programs[held.slot].stage is :stopping and held.phase is :ended(_)))
  }
  // A program that's stopped for no fault of its own doesn't rest.
  claim every program in @programs { not (is_excused(program) and program.stage is :resting) }
  // A program runs on after its stop is decided just when it's used up.
  claim every slot, program in @programs {
    if is_used_up(self, slot) {
      program.stop_reason is some(:used_up | :used_up_and_frozen)
    } else {
      program.stop_reason is none or program.stage is not :starting | :running
    }
  }
  // The session that's held has the latest number.
  claim if @session is some(held) { held.id == @sessions_begun }
  // Nobody waits behind a live session, so a cancel always reaches that session.
  claim if @session is some(held) { held.phase is :ended(_) or @choice is none }
  // No passenger's paper is ever in the slot once a later session has begun.
  claim every job in @paper.open { job.session == @sessions_begun }
  // The time to collect comes after the session. Outside those two, every job has had its retract.
  claim if @session is some(held) and held.phase is not :ended(_) {
    @paper.collection is :closed
  } else {
    @paper.collection is :allowed(_) or every job in @paper.open { job.stage is not :collectable }
  }

pub fn Kiosk.new(setup: Config) -> Kiosk {
  // The limits are the config's. No device is up, and no program or session has begun.
  claim result.memory_mb == setup.memory_mb and result.timing == setup.seconds
  claim result.working.is_empty() and result.session is none and result.choice is none
  claim result.watched_printers == setup.watched_printers
  claim result.paper.open == [] and result.paper.jobs_accepted == 0
  claim result.programs.size == setup.airlines.size
  claim every slot, program in result.programs {
    program.airline == setup.airlines[slot]
      and program.stage is :unloaded
      and program.restarting_since is none
  }

  Kiosk {
    memory_mb: setup.memory_mb,
    timing: setup.seconds,
    watched_printers: setup.watched_printers,
    programs: setup.airlines.map(airline => Program(airline)),
  }
}

// Returns what an airline can offer now, which is nothing while its program is resting or paper is
// stuck.
pub fn Kiosk.offered(self, slot: Slot) -> List<Service> {
  claim every service: Service { result.has(service) == can_offer(self, slot, service) }

  program = @programs[slot]
  if program.stage is :resting or @paper.is_stuck() { return [] }
  services.offered(program.airline.services, @working)
}

pub fn Kiosk.live_session(self) -> Session? {
  if @session is some(held) and held.is_live() { held } else { none }
}

fn Kiosk.warned_session(self) -> Session? {
  if @session is some(held) and held.phase is :warned(_) { held } else { none }
}

pub fn Kiosk.is_in_gap(self, now: Uptime) -> Bool {
  @session is none and @choice is none and now - @passenger_seen_at >= @timing.gap
}

// Returns the notices that are yet to be reported written, in the order that they were sent.
pub fn Kiosk.unwritten(self) -> List<Timed> {
  claim every timed: Timed {
    result.has(timed) == match timed {
      :warning => @session is some(held) and held.phase is :warned(none)
      :ended => @paper.collection is :allowed(none)
      :retract(id) => any job in @paper.open { job.id == id and job.stage is :retracting(none) }
    }
  }

  var notices = List<Timed>()
  if @session?.phase is some(:warned(none)) { notices.push(:warning) }
  if @paper.collection is :allowed(none) { notices.push(:ended) }
  for job in @paper.open {
    if job.stage is :retracting(none) { notices.push(:retract(job.id)) }
  }

  notices
}

// `output_waiting` is the number of bytes that the panel has yet to take.
pub fn Kiosk.handle(edit self, event: Event, now: Uptime, output_waiting: Size) -> Reply? {
  claim session_rules.hold_for_event(old self, self, event, result, now)
  claim choice_rules.hold_for_event(old self, self, event, result, now)
  claim device_rules.hold_for_event(old self, self, event, result, output_waiting)

  // No session begins while one is held, so a single-use program never gets a second.
  claim if old @session is some(held) and (old @programs)[held.slot].airline.single_use {
    @session?.id == held.id
      or (event == :exited(held.slot) and @programs[held.slot].stage is :unloaded | :resting)
  }

  // Once its passenger has finished or canceled, no event makes a single-use program rest.
  claim if result is some(:end(live, :finished | :canceled, _)) {
    is_excused(@programs[live.slot]) == @programs[live.slot].airline.single_use
  }

  claim every slot, was in old @programs { stays_excused(was, @programs[slot]) }

  // A crash during a session is a failure, whatever the airline.
  claim if result is some(:end(live, :program_failed, _)) { @programs[live.slot].stage is :resting }

  claim @last_served == old @last_served

  // Nothing closes a job but the panel's report that it's taken, failed or retracted.
  claim every job in (old @paper).open {
    is_open(@paper, job.id)
      == not (event is :sensed(id, :taken | :failed | :retracted) and id == job.id)
  }

  claim jobs_follow_event(old @paper, @paper, event, result, now)

  // Each report that counts is passed on during the session that printed the job, and in no other.
  claim (result is some(:pass_report(_, _, _)))
    == (event is :sensed(id, word)
      and counts(old @paper, id, word)
      and old @session is some(held)
      and held.phase is not :ended(_))
  claim if result is some(:pass_report(live, id, word)) {
    @session == live
      and event == :sensed(id, word)
      and any job in (old @paper).open { job.id == id and job.session == live.id }
  }

  // A passenger who finishes may collect until a step or a shutdown says otherwise. The time runs
  // from the writing of `ended`, and then from each `printed` or `taken` that counts.
  claim (result is some(:retract(_))) == (event is :shutting_down)
  claim @paper.collection
    == if event is :shutting_down or @paper.open.is_empty() {
      :closed
    } else if result is some(:end(_, :finished, _)) {
      :allowed(none)
    } else if starts_collection(old @paper, event) {
      :allowed(now)
    } else {
      (old @paper).collection
    }

  // The ranking is the board's latest.
  claim @ranking == if event is :ranked(ranking) { ranking } else { old @ranking }

  // A program's memory is counted until its process has exited.
  claim @programs.size == old @programs.size
  claim every slot in 0..@programs.size {
    event == :exited(slot)
      or @programs[slot].memory_in_use() == (old @programs)[slot].memory_in_use()
  }

  // A routine restart is over when its airline is ready again, and no failure on the way ends it.
  claim every slot, was in old @programs {
    is_ready = event == :reported(slot, :ready) and was.stage is :starting
    @programs[slot].restarting_since == if is_ready { none } else { was.restarting_since }
  }

  // What's known of a program is what it has really done.
  claim every slot in 0..@programs.size {
    follows_event((old @programs)[slot], @programs[slot], slot, event, result, now)
  }

  if event is :chosen(_) | :canceled | :continued | :scanned(_) { @passenger_seen_at = now }
  match event {
    :ranked(ranking) => @ranking = ranking
    :device_up(device) => if @working.add(device) { return :update_services(try @live_session()) }
    :device_down(device) => if @working.swap_remove(device) {
      return :update_services(try @live_session())
    }
    :chosen(slot) => return @choose(slot, now)
    :canceled => return @cancel(now)
    :touched => @touch(now)
    :continued => if @warned_session() is some(live) {
      @session = Session { ..live, phase: :active }
      return :resume(live)
    }
    :scanned(document) => if @warned_session() is none {
      return :pass_scan(try @live_session(), document)
    }
    :sensed(job, word) => if @paper.note_report(job, word, now) {
      if word is :taken { @touch(now) }
      return :pass_report(try @live_session(), job, word)
    }
    :reported(slot, :ready) => @programs[slot].note_ready(now)
    :reported(slot, :pong) => @programs[slot].note_pong(now)
    :reported(slot, :print(id, printer, document)) =>
      return @print(slot, id, printer, document, output_waiting)
    :reported(slot, :done(id)) => if @live_session() is some(live) and live.is_named(slot, id) {
      return :end(live, :finished, @end_session(live, :finished, now))
    }
    :reported(slot, :wiped(id)) => @note_wiped(slot, id)
    :exited(slot) => return @note_exit(slot, now)
    :written(:warning) => if @session is some(held) and held.phase is :warned(none) {
      @session = Session { ..held, phase: :warned(now) }
    }
    :written(:ended) => @paper.start_collection(now)
    :written(:retract(job)) => @paper.note_retract_written(job, now)
    :held_up(time) => if @session?.phase is some(:active) { @passenger_seen_at -= time }
    :shutting_down => return :retract(@paper.retract())
  }

  none
}

fn Kiosk.touch(edit self, now: Uptime) {
  if @warned_session() is none { @passenger_seen_at = now }
}

// A passenger may choose before the last session is wiped and its paper is gone, and then waits.
fn Kiosk.choose(edit self, slot: Slot, now: Uptime) -> Reply {
  if @choice is not none or @live_session() is not none { return :refuse(slot, :busy) }
  if @offered(slot).is_empty() { return :refuse(slot, :unavailable) }
  @choice = Choice { slot, made_at: now }
  :wait(slot)
}

fn Kiosk.cancel(edit self, now: Uptime) -> Reply? {
  if @choice.take() is some(choice) { return :refuse(choice.slot, :canceled) }
  live = try @live_session()
  :end(live, :canceled, @end_session(live, :canceled, now))
}

// The printers are lent to one program, for as long as its session is live.
fn Kiosk.print(
  edit self,
  slot: Slot,
  id: SessionId,
  printer: Printer,
  document: Str,
  output_waiting: Size,
) -> Reply {
  if @live_session() is some(live)
      and live.is_named(slot, id)
      and @working.has(printer)
      and output_waiting < output_limit {
    if not @watched_printers.has(printer) { return :print(live, printer, document, none) }
    if @paper.accept(id, printer) is some(job) { return :print(live, printer, document, job) }
  }

  :refuse_print(slot, id, printer)
}

// Ends a session whose program is still alive. Returns the jobs that have to be retracted now.
fn Kiosk.end_session(edit self, live: Session, reason: EndReason, now: Uptime) -> List<Job> {
  proved require @live_session() == live

  @session = Session { ..live, phase: :ended(now) }
  @programs[live.slot].note_session_end(reason)
  if reason is not :finished { return @paper.retract() }
  @paper.allow_collection()
  []
}

// Only a wipe that was asked for counts, and a single-use program is never asked for one.
fn Kiosk.note_wiped(edit self, slot: Slot, id: SessionId) {
  if @session is some(last)
      and not last.is_live()
      and last.is_named(slot, id)
      and not @programs[slot].airline.single_use {
    @session = none
  }
}

// A session dies with the process that held it, so there's nothing left to wipe.
fn Kiosk.note_exit(edit self, slot: Slot, now: Uptime) -> Reply? {
  @programs[slot].note_exit(now)
  held = try @session
  if held.slot != slot { return none }
  @session = none
  if held.is_live() { :end(held, :program_failed, @paper.retract()) } else { none }
}

// Call this until it returns none.
pub fn Kiosk.advance(edit self, now: Uptime) -> Step? {
  claim session_rules.hold_for_step(old self, self, result, now)
  claim choice_rules.hold_for_step(old self, self, result, now)
  claim device_rules.hold_for_step(old self, self)

  // The steps don't run out while a program, a job or a passenger is overdue for one.
  claim if result is none { is_settled(self, now) }

  // Nor do they while a load or routine work is owed.
  claim if result is none {
    not owes_board_load(self) and not owes_routine_work(self, now)
  }

  // A program that won't die shuts out no choice that fits beside it, and nothing is evicted for
  // one that doesn't.
  claim if result is none { not owes_room(self, now) }
  claim if result is some(:stop(_, :evicted)) and awaits_load(old self) {
    can_fit_choice(old self, now)
  }

  // The last passenger's program is remembered until a gap, which gives the board all the room.
  claim @last_served
    == if result is some(:begin(fresh)) {
      fresh.slot
    } else if is_gap(old self, now) {
      none
    } else {
      old @last_served
    }

  // Walking away doesn't make a single-use program rest, though freezing does. No step then finds
  // fault with it, until a fresh one is started.
  claim if result is some(:end(live, reason, _)) {
    is_excused(@programs[live.slot])
      == (@programs[live.slot].airline.single_use and reason is :abandoned)
  }

  claim every slot, was in old @programs {
    result == :start(slot) or stays_excused(was, @programs[slot])
  }

  // The reason that's given for a stop is true.
  claim if result is some(:stop(slot, reason)) { is_true_reason(old self, slot, reason, now) }

  // No session begins while a job is open, and no step closes a job.
  claim if result is some(:begin(_)) { (old @paper).open.is_empty() }
  claim paper_follows_step(old @paper, @paper, result)

  // Paper that may be collected is left alone for its full time, and so is a retract.
  claim if result is some(:retract(_)) or @paper.collection != (old @paper).collection {
    has_missed_collection(old @paper, @timing, now)
  }

  claim if result is some(:call_staff(job)) {
    (old @paper).open.has(job) and has_missed_retract(job, @timing, now)
  }

  // A program is only started for a passenger or for the board.
  claim if result is some(:start(slot)) { is_called_for(self, slot) }

  // Routine work waits until nobody has been at the kiosk for a while, and for the last to be done.
  claim if result is some(:stop(_, :routine | :not_needed)) {
    is_time_for_routine_work(old self, now) and is_board_loaded(old self)
  }

  // No routine restart takes down a second airline while the last one's is still awaited.
  claim if result is some(:stop(_, :routine)) { not awaits_restart(old self, now) }
  claim every slot, was in old @programs {
    @programs[slot].restarting_since
      == if result == :stop(slot, :routine) { now } else { was.restarting_since }
  }

  // A program's memory is counted from its start, and no step frees any.
  claim @programs.size == old @programs.size
  claim every slot in 0..@programs.size {
    was = (old @programs)[slot]
    if result == :start(slot) {
      was.stage is :unloaded and @programs[slot].memory_in_use() == was.airline.memory_mb
    } else {
      @programs[slot].memory_in_use() == was.memory_in_use()
    }
  }

  // A program's deadlines run from the steps that were really taken.
  claim every slot in 0..@programs.size {
    follows_step((old @programs)[slot], @programs[slot], slot, result, now)
  }

  claim @ranking == old @ranking

  if @is_in_gap(now) { @last_served = none }
  step = try schedule.next_step(self, now)
  match step {
    :start(slot) => @programs[slot].start(now)
    :ping(slot) => @programs[slot].ping(now)
    :stop(slot, reason) => @programs[slot].stop(reason, now)
    :end_rest(slot) => @programs[slot].end_rest(now)
    :refuse(_, _) => @choice = none
    :begin(fresh) => {
      @choice = none
      @session = fresh
      @sessions_begun += 1
      @last_served = fresh.slot
      @passenger_seen_at = now  // The wait for a program doesn't count against the passenger.
    }
    :warn(live) => @session = Session { ..live, phase: :warned(none) }
    :end(live, reason, _) => _ = @end_session(live, reason, now)
    :retract(_) => _ = @paper.retract()
    :call_staff(job) => @paper.note_stuck(job.id)
  }

  step
}
