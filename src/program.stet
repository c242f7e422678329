// What the host knows about one airline's program, from its start to its exit.
import ./config { Airline, Timing }
import ./session { EndReason }

// The time since the host started, less its hold-ups. Setting the machine's clock doesn't move it.
pub type Uptime = Duration

// A program that has failed is `resting` until it may be tried again.
pub table Stage | has_process: Bool {
  unloaded      | false
  starting      | true
  running       | true
  stopping      | true
  resting       | false
}

pub table StopReason | is_fault: Bool | message: LogLine {
  evicted            | false          | "its memory is needed"
  not_needed         | false          | "the departures don't call for it"
  routine            | false          | "it's due for a routine restart"
  used_up            | false          | "it's single use"
  never_ready        | true           | "it didn't become ready"
  frozen             | true           | "it's frozen"
  used_up_and_frozen | true           | "it's frozen, and it's single use"
  never_wiped        | true           | "it didn't confirm a wipe"
}

pub type Program {
  pub readonly airline: Airline,
  pub readonly stage: Stage = :unloaded,
  pub readonly since: Uptime = 0s,  // when it reached this stage
  pub readonly heartbeat: Heartbeat = :answered(0s),
  pub readonly stop_reason: StopReason? = none,  // from when a stop is decided until the next start
  pub readonly failures_in_a_row: Size = 0,
  pub readonly restarting_since: Uptime? = none,  // from a routine stop until it's next ready
}

pub type Heartbeat = answered(Uptime) | asked(Uptime)

// A program that has run for this long is forgiven its earlier failures.
const steady_run = 5m

// A program that has been stopping for this long has outstayed its stop. It has outlived SIGKILL,
// and may never die.
const longest_stop = 5s

table rest_after(failures_in_a_row: Size) -> Duration {
  0..=1 => 1s
  2     => 5s
  3     => 30s
  else  => 5m
}

pub fn Program.new(take airline: Airline) -> Program { Program { airline } }

pub fn Program.memory_in_use(self) -> u32 {
  claim result == if @stage is :unloaded | :resting { 0 } else { @airline.memory_mb }

  if @stage.has_process { @airline.memory_mb } else { 0 }
}

fn Program.enter(edit self, stage: Stage, now: Uptime) {
  if @stage is :running and now - @since >= steady_run { @failures_in_a_row = 0 }
  @stage = stage
  @since = now
}

pub fn Program.start(edit self, now: Uptime) {
  @stop_reason = none
  @enter(:starting, now)
}

pub fn Program.note_ready(edit self, now: Uptime) {
  if @stage is not :starting { return }
  @heartbeat = :answered(now)
  @restarting_since = none
  @enter(:running, now)
}

pub fn Program.ping(edit self, now: Uptime) { @heartbeat = :asked(now) }

pub fn Program.note_pong(edit self, now: Uptime) {
  if @heartbeat is :asked(_) { @heartbeat = :answered(now) }
}

// A session uses up a single-use program. That may exit before it's stopped, so whether it's at
// fault is decided now.
pub fn Program.note_session_end(edit self, reason: EndReason) {
  if not @airline.single_use { return }
  @stop_reason = if reason is :program_failed { :used_up_and_frozen } else { :used_up }

  // With a steady queue, it would never run for long enough to be forgiven.
  if reason is :finished { @failures_in_a_row = 0 }
}

pub fn Program.stop(edit self, reason: StopReason, now: Uptime) {
  @stop_reason = reason
  if reason is :routine { @restarting_since = now }
  @enter(:stopping, now)
}

pub fn Program.note_exit(edit self, now: Uptime) {
  if @is_exit_excused() { return @enter(:unloaded, now) }
  @enter(:resting, now)
  @failures_in_a_row += 1
}

pub fn Program.end_rest(edit self, now: Uptime) { @enter(:unloaded, now) }

fn Program.is_exit_excused(self) -> Bool { @stop_reason is some(reason) and not reason.is_fault }

// A program that's used up still runs until it's stopped, but can take no passenger.
pub fn Program.is_ready(self) -> Bool { @stage is :running and @stop_reason is none }

pub fn Program.is_late_to_start(self, timing: Timing, now: Uptime) -> Bool {
  @stage is :starting and now - @since >= timing.start
}

pub fn Program.needs_ping(self, timing: Timing, now: Uptime) -> Bool {
  @stage is :running and @heartbeat is :answered(at) and now - at >= timing.ping
}

pub fn Program.is_frozen(self, timing: Timing, now: Uptime) -> Bool {
  @stage is :running and @heartbeat is :asked(at) and now - at >= timing.pong
}

pub fn Program.is_outstaying(self, now: Uptime) -> Bool {
  @stage is :stopping and now - @since >= longest_stop
}

pub fn Program.is_due_for_restart(self, timing: Timing, now: Uptime) -> Bool {
  @stage is :running and now - @since >= timing.routine_restart
}

pub fn Program.holds_up_restarts(self, timing: Timing, now: Uptime) -> Bool {
  @restarting_since is some(at) and now - at < timing.routine_restart
}

pub fn Program.has_rested(self, now: Uptime) -> Bool {
  @stage is :resting and now - @since >= rest_after(@failures_in_a_row)
}
