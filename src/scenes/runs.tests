// Checks the rules in NOTES.md on generated runs of the whole host. An Onlooker knows only what the
// panel is told and what becomes of the programs' processes. The Cast checks rules 2 and 6 itself.
import json
import server/scenarios { HostProcess, move_clock, wait }
import ../config { Slot }
import ../paper { Word }
import ../rig/cast { Actors, Cast, Fault, cue, living, running }
import ../rig/machine { plain_main, post_board, timing, with_cast }
import ../rig/samples { ba, both_printers, lh, sample_config }
import ../rig/troubles { Pids, Strays, main_with_strays_and_stalls }
import ../services { Device, Printer, Service }

with Cast = Actors {}, Strays = Pids {}

type Airline = Size where it < 4

// The last session's airline is a case of its own, so that it's drawn often.
type Sender = last_served | other(Airline)

type Seconds = Int where 1 <= it <= 15

// How far a job's number is below the latest.
type Age = Int where 0 <= it <= 2

type Move =
  | choose(Airline)
  | touch
  | confirm
  | cancel
  | scan
  | device(Device, is_up: Bool)
  | print(Sender, Printer)
  | sense(Age, Word)
  | finish(Sender, is_stale: Bool)
  | lie_about_wipe(Sender)
  | crash(Sender)
  | afflict(Sender, Fault)
  | board(List<Airline>)
  | set_date_back
  | wait(Seconds)

type Moves = List<Move> where it.size <= 30

// The host looks at its deadlines once in a tick, and so does the Onlooker. Either can be a beat
// late, which is a tick and the time to go quiet.
const tick = 250ms
const beat = 300ms
const grace = 2s

// The fields that any of the host's notices may have.
data Notice {
  event: Text,
  session: Int? = none,
  airline: Text = "",
  reason: Text = "",
  printer: Device? = none,
  document: Text = "",
  job: Int? = none,
  seconds_left: Int? = none,
  airlines: List<Listing> = [],
}

data Listing { status: Text, services: List<Service> }

Notice is json.Json

data Sheet {
  is_open: Bool = true,
  is_printed: Bool = false,
  retracted_at: MonotonicTime? = none,
  is_stuck: Bool = false,
}

type Onlooker {
  host: HostProcess,
  watched_printers: List<Printer>,
  single_use: List<Slot>,
  bytes_seen: Int = 0,
  lines_read: Size = 0,
  flights: List<Airline> = [ba, lh],
  working: Set<Device> = Set(),
  menu: List<Listing> = [],
  waiting: Slot? = none,
  serving: Slot? = none,
  last_served: Slot = ba,
  session: Int = 0,
  is_warned: Bool = false,
  printed: List<Text> = [],
  sheets: Map<Int, Sheet> = Map(),
  moves_made: Size = 0,
  chosen_at: MonotonicTime,
  seen_at: MonotonicTime,
  ended_at: MonotonicTime,
  collect_by: MonotonicTime,
}

fn Onlooker.new(host: HostProcess, watched_printers: [Printer], single_use: [Slot]) -> Onlooker {
  now = Clock.monotonic()
  Onlooker {
    host,
    watched_printers,
    single_use,
    chosen_at: now,
    seen_at: now,
    ended_at: now,
    collect_by: now,
  }
}

fn since(then: MonotonicTime) -> Duration { Clock.monotonic() - then }

fn code(slot: Slot) -> Text { sample_config().airlines[slot].code }

fn Onlooker.slot(self, sender: Sender) -> Slot {
  if sender is :other(slot) { slot } else { @last_served }
}

fn is_frozen(slot: Slot) -> Bool { running(slot) is some(actor) and actor.faults.has(:freezes) }

// Each move has a document of its own.
fn Onlooker.document(self) -> Text { "DOE/{@moves_made}" }

fn Onlooker.play(edit self, move: Move) {
  @moves_made += 1
  made_at = Clock.monotonic()
  served = @serving
  responsive = if served is some(slot) and not is_frozen(slot) { served } else { none }
  was_warned = @is_warned
  was_free = served is none and @waiting is none
  was_offered = move is :choose(slot) and @menu[slot].status != "unavailable"
  was_full = @sheets.count((_, sheet) => sheet.is_open) >= 20
  reports_before = reports_heard()
  counts = move is :sense(age, word) and @note_report(@sheets.size - age, word)

  @act(move)
  @read_notices(tick, move)

  // A deadline may have come just before the move did, so the move only counts from now on.
  is_touch = move is :touch or (counts and move is :sense(_, :taken))
  if (is_touch or move is :choose(_) | :confirm | :cancel | :scan) and not @is_warned {
    @seen_at = max(@seen_at, made_at)
  }

  @check_state()

  // Notices are checked as they come. These are the things that mustn't be left out. If a
  // deadline has just begun or ended a session, a scan or a print job may be on either side of it.
  match move {
    :choose(slot) => if was_free and was_offered {
      expect @waiting == slot
        or @serving == slot
        or @has_stuck_job()
        or running(slot) is none and @menu[slot].status == "unavailable"
    }
    :confirm => expect not @is_warned
    :cancel => expect @serving is none and @waiting is none
    :scan => {
      readers =
        Cast.everyone().filter(actor => actor.heard.any(line => line.ends_with(" {@document()}")))
      reader = readers.first()?.slot
      expect readers.size <= 1
        and if was_warned or @is_warned {
          reader is none
        } else {
          reader == served or reader == @serving
        }
    }
    :print(sender, printer) => {
      copies = @printed.count(document => document == @document())
      can_print = @working.has(printer) and not (was_full and @watched_printers.has(printer))
      owed = if responsive == @slot(sender) and can_print { 1 } else { 0 }
      expect copies == owed or (copies == 0 and @serving != served)
    }
    :sense(_, _) => {
      copies = reports_heard() - reports_before
      owed = if counts and served is not none { 1 } else { 0 }
      expect copies == owed or (copies == 0 and @serving != served)
    }
    :finish(sender, false) => if responsive == @slot(sender) { expect @serving is none }
    :wait(seconds) => for _ in 0..seconds * 4 { @watch(tick) }
    else => {}
  }
}

// The Cast checks that a program only hears these during its own session.
fn reports_heard() -> Int {
  Cast.everyone().sum(actor => actor.heard.count(line => line.starts_with("paper")))
}

// Returns whether the report counts.
fn Onlooker.note_report(edit self, job: Int, word: Word) -> Bool {
  edit sheet = @sheets.get(job) else return false
  if not sheet.is_open or (sheet.is_printed and word is :printed) { return false }
  if word is :printed { sheet.is_printed = true } else { sheet.is_open = false }
  if word is :printed | :taken { @collect_by = Clock.monotonic() + timing.collect }
  true
}

fn Onlooker.has_open_job(self) -> Bool { @sheets.any((_, sheet) => sheet.is_open) }

fn Onlooker.has_stuck_job(self) -> Bool {
  @sheets.any((_, sheet) => sheet.is_open and sheet.is_stuck)
}

fn Onlooker.act(edit self, move: Move) {
  match move {
    :choose(slot) => @host.type_text("choose {code(slot)}\n")
    :touch => @host.type_text("touch\n")
    :confirm => @host.type_text("continue\n")
    :cancel => @host.type_text("cancel\n")
    :scan => @host.type_text("scan {@document()}\n")
    :device(device, is_up) => {
      _ = if is_up { @working.add(device) } else { @working.swap_remove(device) }
      @host.type_text("{if is_up { "up" } else { "down" }} {device.name}\n")
    }
    :print(sender, printer) => cue(@slot(sender), "print {@session} {printer.name} {@document()}")
    :sense(age, word) => @host.type_text("{word.name} {@sheets.size - age}\n")
    :finish(sender, is_stale) =>
      cue(@slot(sender), "done {if is_stale { @session - 1 } else { @session }}")
    // The host has to trust a program about its own session once it has ended, but about no other.
    :lie_about_wipe(sender) => {
      is_trusted = @slot(sender) == @last_served and @serving is none
      cue(@slot(sender), "wiped {if is_trusted { @session - 1 } else { @session }}")
    }
    :crash(sender) => if running(@slot(sender)) is some(actor) { actor.process.signal(:kill) }
    :afflict(sender, fault) => Cast.afflict(@slot(sender), fault)
    :board(flights) => {
      @flights = flights
      codes = flights.map(slot => code(slot))
      post_board(List.filled_by(codes.size, at => (codes[at][..], 2h + 1s * at)))
    }
    :set_date_back => move_clock(-1m)
    :wait(_) => {}
  }
}

fn Onlooker.watch(edit self, time: Duration) {
  @read_notices(time, none)
  @check_state()
}

fn Onlooker.read_notices(edit self, time: Duration, cause: Move?) {
  // A line takes a moment to cross a pipe, so the Onlooker waits for the host to go quiet.
  wait(time)
  while @bytes_seen != @host.stdout_bytes().size + @host.stderr().size {
    @bytes_seen = @host.stdout_bytes().size + @host.stderr().size
    wait(10ms)
  }

  output = @host.stdout()
  for line in output.lines()[@lines_read..] {
    @lines_read += 1
    @check_notice(json.decode<Notice>(line), cause)
  }
}

fn Onlooker.check_state(self) {
  @check_menu()
  @check_programs()
  for _, sheet in @sheets {
    if @serving is not none or not sheet.is_open or sheet.is_stuck { continue }
    due = sheet.retracted_at.map(at => at + timing.retract) else @collect_by
    expect since(due) <= beat * 2
  }
}

// Every notice is true, and has a cause.
fn Onlooker.check_notice(edit self, notice: Notice, cause: Move?) {
  airline = sample_config().slot_of(notice.airline)
  if notice.session is some(id) and notice.event != "began" {
    expect id == @session and @serving is not none
  }

  match notice.event {
    "menu" => @menu = notice.airlines
    "waiting" => {
      expect cause is some(:choose(slot))
        and airline == slot
        and @serving is none
        and @waiting is none
      @waiting = airline
      @chosen_at = Clock.monotonic()
    }
    "refused" => if notice.reason == "busy" {
      expect cause is some(:choose(_)) and (@serving is not none or @waiting is not none)
    } else {
      expect notice.reason == if cause is some(:cancel) { "canceled" } else { "unavailable" }
      @waiting = none
    }
    "began" => {
      expect airline == @waiting and @serving is none and notice.session == @session + 1
      expect not @has_open_job()
      @last_served = @waiting.take() else panic("nobody was waiting")
      @serving = @last_served
      @session += 1
      @seen_at = Clock.monotonic()
    }
    "warning" => {
      expect since(@seen_at) >= timing.idle - beat
        and notice.seconds_left == timing.warning.seconds()
      @is_warned = true
    }
    "resumed" => {
      expect @is_warned and cause is some(:confirm)
      @is_warned = false
    }
    "print" => {
      expect cause is some(:print(_, printer)) and notice.printer == printer
      @printed.push(notice.document)
      if notice.job is some(job) {
        expect job == @sheets.size + 1
        @sheets[job] = Sheet {}
      }
    }
    // A report may have crossed with either of these.
    "retract" => {
      edit sheet = @sheets[notice.job else panic("it names a job")]
      expect @serving is none and sheet.retracted_at is none
      expect (sheet.is_open and since(@collect_by) >= -beat) or cause is some(:sense(_, _))
      sheet.retracted_at = Clock.monotonic()
    }
    "stuck" => {
      edit sheet = @sheets[notice.job else panic("it names a job")]
      expect sheet.retracted_at is some(at) and since(at) >= timing.retract - beat
      expect not sheet.is_stuck and (sheet.is_open or cause is some(:sense(_, _)))
      sheet.is_stuck = true
    }
    "ended" => {
      expect @is_true_ending(notice.reason, cause)
      @serving = none
      @is_warned = false
      @ended_at = Clock.monotonic()
      @collect_by = @ended_at + if notice.reason == "finished" { timing.collect } else { 0s }
    }
    else => panic("README.md has no such notice")
  }
}

fn Onlooker.is_true_ending(self, reason: Str, cause: Move?) -> Bool {
  match reason {
    "canceled" => cause is some(:cancel)
    "finished" => cause is some(:finish(sender, false)) and @slot(sender) == @serving
    "abandoned" => @is_warned and since(@seen_at) >= timing.idle + timing.warning - beat
    "program_failed" => (cause is some(:crash(sender)) and @slot(sender) == @serving)
      or Cast.everyone().any(actor => actor.last_session == @session and actor.faults.has(:freezes))
    else => false
  }
}

fn Onlooker.services(self, slot: Slot) -> List<Service> {
  sample_config().airlines[slot].services.filter(service => match service {
    :check_in => true
    :passport_check => @working.has(:scanner)
    :boarding_pass => @working.has(:pass_printer)
    :bag_tags => @working.has(:tag_printer)
  })
}

// An airline offers just what the devices allow, unless its program has failed and is gone, or
// paper is stuck.
fn Onlooker.check_menu(self) {
  expect @menu.size == 4
  if @has_stuck_job() {
    expect @menu.all(listing => listing == Listing { status: "unavailable", services: [] })
    return
  }

  for slot, listing in @menu {
    expect listing.services == @services(slot) or (listing.services == [] and running(slot) is none)
  }
}

fn Onlooker.check_programs(self) {
  awaits_launcher = Cast.is_launcher_stalled() and @waiting is some(slot) and running(slot) is none
  if @waiting is not none and not @has_open_job() and not awaits_launcher {
    expect since(@chosen_at) <= timing.wipe + grace * 2 + beat * 3
  }

  if @serving is some(slot) {
    actor = running(slot) else panic("a passenger's program is gone")
    expect actor.session == @session
      and actor.services == @services(slot).map(service => copy service.name)
    expect since(@seen_at)
      <= timing.idle + beat * 2 + if @is_warned { timing.warning + beat } else { 0s }
  }

  // A passenger's data is wiped at once, or else its process is soon dead.
  for actor in living().filter(actor => actor.has_data and actor.slot != @serving) {
    if @single_use.has(actor.slot) {
      expect actor.faults.has(:lingers) and since(@ended_at) <= grace + beat
    } else {
      expect not actor.will_wipe() and since(@ended_at) <= timing.wipe + grace + beat * 2
    }
  }

  // A single-use program is never told to wipe, so the Cast would notice a second session.
  for actor in Cast.everyone().filter(actor => @single_use.has(actor.slot)) {
    expect actor.session == actor.last_session
  }
}

// Returns the airlines with the most flights, as far as they fit, in the config's order.
fn Onlooker.busiest(self) -> List<Slot> {
  setup = sample_config()
  var loaded = List<Slot>(), room = Int(setup.memory_mb)
  for slot in @flights.sorted_by(
    slot => (-@flights.count(other => other == slot), @flights.find(slot) else 0)
  ) {
    if loaded.has(slot) or setup.airlines[slot].memory_mb > room { continue }
    loaded.push(slot)
    room -= setup.airlines[slot].memory_mb
  }

  loaded.sorted()
}

fn check_run(
  host_main: concurrent fn() -> u8,
  watched_printers: [Printer],
  single_use: [Slot],
  moves: [Move],
  next: Airline,
  launcher_hangs: Bool = false,
) {
  with_cast(timing, watched_printers, single_use, host_main, host => {
    var onlooker = Onlooker(host, watched_printers, single_use)
    for move in [Move.device(:tag_printer, true), Move.choose(ba)] { onlooker.play(move) }
    Cast.stall_launcher(launcher_hangs)
    for move in moves { onlooker.play(move) }
    Cast.stall_launcher(false)

    // The last passenger is cleared up after, and the longest rest passes. By then the board's
    // airlines are running, and routine restarts have replaced any process with a fault.
    for move in [Move.wait(15), Move.wait(15)] { onlooker.play(move) }
    for job in onlooker.sheets.keys() {
      _ = onlooker.note_report(job, :retracted)
      host.type_text("retracted {job}\n")
    }

    onlooker.watch(5m + 10s)
    expect living().map(actor => actor.slot).sorted() == onlooker.busiest()
    expect living().all(actor => since(actor.started_at) <= timing.routine_restart + 1s)

    for move in [Move.device(:tag_printer, true), Move.choose(next)] { onlooker.play(move) }
    expect onlooker.serving == next
    for move in [Move.scan, Move.print(:last_served, :tag_printer)] { onlooker.play(move) }

    host.close_input()
    expect host.wait_for_exit(5s) == 0 and living().is_empty()
    expect not host.stderr().contains("DOE")
  })
}

test "whatever happens, the whole host keeps the rules and recovers" (moves: Moves, next: Airline)
    with scenarios {
  check_run(plain_main, [], [], moves, next)
}

test "with single-use airlines, the whole host keeps the rules and recovers" (
  moves: Moves,
  other: Airline,
  next: Airline,
) with scenarios {
  check_run(plain_main, both_printers, [ba, other], moves, next)
}

test "with paper in the slot, the whole host keeps the rules and recovers" (
  moves: Moves,
  next: Airline,
) with scenarios {
  check_run(
    plain_main,
    both_printers,
    [],
    List.filled(2, Move.print(:last_served, :tag_printer)) + moves,
    next,
  )
}

test "with twenty jobs open, the whole host refuses another, and recovers" with scenarios {
  check_run(
    plain_main,
    both_printers,
    [],
    List.filled(21, Move.print(:last_served, :tag_printer)),
    ba,
  )
}

// The first moves have LH started again, so that at least one start hangs.
test "while the launcher hangs, the whole host keeps the rules, and it then recovers" (
  moves: Moves,
  single_use: Airline,
  next: Airline,
) with scenarios {
  all_moves = [Move.crash(:other(lh)), Move.wait(2)] + moves
  check_run(main_with_strays_and_stalls, [], [single_use], all_moves, next, launcher_hangs: true)
}
