// Stand-ins for the airlines' programs, each a process on the simulated machine. They keep a record
// of what they're told, and check the rules that a program can see broken at the moment it happens.
import io
import sockets
import tasks
import unix { Process }
import server/scenarios { HostProcess, process_with_pid }
import ../config { Slot }
import ./samples { sample_config }
import ./simple_programs { say }

pub type Fault =
  | hoards   // It never wipes.
  | freezes  // It neither wipes nor says anything.
  | lingers  // It ignores SIGTERM.

// One run of an airline's program.
pub data Actor {
  slot: Slot,
  process: HostProcess,
  started_at: MonotonicTime,
  faults: Set<Fault> = Set(),
  session: Int? = none,  // from `begin` until `wipe`
  last_session: Int? = none,
  has_data: Bool = false,
  services: List<Text> = [],
  heard: List<Text> = [],  // its scans, and what becomes of its print jobs
  cues: List<Text> = [],   // what it will say at SIGUSR1
}

pub fn Actor.is_alive(self) -> Bool { @process.exit_code() is none }

pub fn Actor.will_wipe(self) -> Bool { not @faults.has(:hoards) and not @faults.has(:freezes) }

// Returns the program's answer.
fn Actor.hear(edit self, line: Str) -> Text? {
  match line.words().list() {
    ["ping"] => return "pong"
    ["begin", id, ..] => {
      @session = id.to_int()
      @last_session = @session
      @has_data = true
      @services = line.words().list()[2..].map(word => copy word)
    }
    ["services", id, ..] => {
      expect @session == id.to_int()
      @services = line.words().list()[2..].map(word => copy word)
    }
    ["wipe", id] => {
      expect @session == id.to_int()
      @session = none
      if not @will_wipe() { return none }
      @has_data = false
      return "wiped {id}"
    }
    ["scan" | "accepted" | "paper", id, ..] => {
      expect @session == id.to_int()
      @heard.push(line)
    }
    else => @heard.push(line)
  }

  none
}

pub shared port Cast = Actors {
  everyone,
  actor,
  join,
  hear,
  take_cues,
  add_cue,
  afflict,
  stall_launcher,
  is_launcher_stalled,
}

pub data Actors { actors: List<Actor> = [], is_stalled: Bool = false }

pub fn Actors.everyone(self) -> List<Actor> { @actors }

fn Actors.actor(self, index: Size) -> Actor { @actors[index] }

fn Actors.join(edit self, take actor: Actor) -> Size {
  @actors.push(actor)
  @actors.size - 1
}

fn Actors.hear(edit self, index: Size, line: Str) -> Text? { @actors[index].hear(line) }

fn Actors.take_cues(edit self, index: Size) -> List<Text> { replace(edit @actors[index].cues, []) }

fn Actors.add_cue(edit self, slot: Slot, line: Str) {
  if edit @actors.last_where(actor => actor.slot == slot) is some(actor) { actor.cues.push(line) }
}

// The fault lasts until this run of the program ends.
pub fn Actors.afflict(edit self, slot: Slot, fault: Fault) {
  if edit @actors.last_where(actor => actor.slot == slot) is some(actor) { actor.faults.add(fault) }
}

pub fn Actors.stall_launcher(edit self, is_stalled: Bool) { @is_stalled = is_stalled }

pub fn Actors.is_launcher_stalled(self) -> Bool { @is_stalled }

// Whichever process opens the launcher waits for as long as that's stalled.
pub fn open_launcher() {
  while Cast.is_launcher_stalled() and tasks.sleep(100ms) is :woke {}
}

pub fn living() -> List<Actor> { Cast.everyone().filter(actor => actor.is_alive()) }

pub fn running(slot: Slot) -> Actor? { living().first_where(actor => actor.slot == slot) }

pub fn heard(slot: Slot) -> List<Text> { (running(slot) else panic("it isn't running")).heard }

pub fn crash(slot: Slot) {
  (running(slot) else panic("it isn't running")).process.signal(:kill)
}

// Has an airline's program say this, if it has a process and isn't frozen. At "exit", it exits.
pub fn cue(slot: Slot, line: Str) {
  actor = running(slot) else return
  if actor.faults.has(:freezes) { return }
  Cast.add_cue(slot, line)
  actor.process.signal(:usr1)
}

// The main of an airline's program, and of the `nice` that opens it.
pub fn perform() -> u8 {
  open_launcher()
  setup = sample_config()
  arguments = Env.args()
  slot = setup.slot_of(arguments[arguments.size - 1])
    else panic("the launcher wasn't given an airline's code")
  expect running(slot) is none
  index = Cast.join(Actor {
    slot,
    process: process_with_pid(Process.pid()),
    started_at: Clock.monotonic(),
  })

  expect living().sum(actor => Int(setup.airlines[actor.slot].memory_mb)) <= setup.memory_mb

  sockets.receive_signals([:term, :usr1], signals => {
    tasks.cancel_when(() => obey_orders(index), () => obey_signals(index, signals))
  })

  0
}

fn obey_orders(index: Size) {
  var input = io.stdin()
  say("ready")
  while (input.read_line() catch _ { return }) is some(bytes) {
    line = bytes.utf8_lossy()
    if line.starts_with("begin") { expect not living().any(actor => actor.has_data) }
    answer = Cast.hear(index, line) else continue
    if not Cast.actor(index).faults.has(:freezes) { say(answer) }
  }
}

fn obey_signals(index: Size, signals: sockets.SignalQueue) {
  while signals.next() is some(signal) {
    if signal is :term and not Cast.actor(index).faults.has(:lingers) { return }
    for line in Cast.take_cues(index) {
      if line == "exit" { return }
      say(line)
    }
  }
}
