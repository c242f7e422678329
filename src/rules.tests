// Checks the rules in NOTES.md from outside. Passengers, programs, devices and the board act in any
// order, and a World follows what they'd see, without looking into the Kiosk.
import ./config { Config, Slot }
import ./kiosk { Event, Kiosk, Step }
import ./menu
import ./paper { Job, Word }
import ./rig/samples { both_printers, sample_config }
import ./services { Device, Printer }
import ./session { EndReason }

type Airline = Int where 0 <= it < 4

type Move =
  | board(List<Airline>)
  | device(Device, is_up: Bool)
  | choose(Airline)
  | touch
  | confirm
  | cancel
  | scan
  | print(Airline, Printer)
  | finish(Airline)
  | claim_wipe(Airline, is_stale: Bool)
  | crash(Airline)
  | take_output
  | cooperate
  | wait(seconds: u8)

type Process = absent | alive | dying

// An open job, as the panel knows it.
type Sheet {
  printer: Printer,
  is_printed: Bool = false,
  has_retract: Bool = false,
  retract_taken_at: Duration? = none,
  is_stuck: Bool = false,
}

type World {
  kiosk: Kiosk,
  now: Duration = 0s,
  processes: [Process; 4] = [:absent; 4],
  working: Set<Device> = Set(),
  session_id: Int = 0,
  serving: Int? = none,     // the airline that a passenger is using
  holds_data: Int? = none,  // the airline that has a passenger's data
  is_warned: Bool = false,
  warned_at: Duration? = none,  // when the panel took the warning
  watched: List<Printer> = [],
  sheets: Map<Int, Sheet> = Map(),
  last_job: Int = 0,
  has_finished: Bool = false,
  collect_by: Duration? = none,
  single_use: List<Slot> = [],
  has_served: [Bool; 4] = [false; 4],  // since its process was started
  last_ending: EndReason? = none,
}

fn World.play(edit self, move: Move) {
  match move {
    :board(ranking) => @happen(:ranked(ranking.map(airline => Size(airline))))
    :device(device, is_up) => {
      _ = if is_up { @working.add(device) } else { @working.swap_remove(device) }
      @happen(if is_up { :device_up(device) } else { :device_down(device) })
    }
    :choose(airline) => @happen(:chosen(airline))
    :touch => @happen(:touched)
    :confirm => {
      @forget_warning()
      @happen(:continued)
    }
    :cancel => @happen(:canceled)
    :scan => @happen(:scanned("passport"))
    :print(airline, printer) => @happen(:reported(airline, :print(@session_id, printer, "tag")))
    :finish(airline) => @happen(:reported(airline, :done(@session_id)))
    :claim_wipe(airline, true) => @happen(:reported(airline, :wiped(@session_id - 1)))
    :claim_wipe(airline, false) => @wipe(airline)
    :crash(airline) => if @processes[airline] is not :absent { @exit(airline) }
    :take_output => @take_output()
    :cooperate => @cooperate()
    :wait(seconds) => {
      @now += Duration.from_seconds(seconds)
      @settle()
    }
  }
}

fn World.take_output(edit self) {
  if @is_warned and @warned_at is none { @warned_at = @now }
  if @has_finished and @collect_by is none { @collect_by = @now + 20s }
  for _, edit sheet in @sheets {
    if sheet.has_retract and sheet.retract_taken_at is none { sheet.retract_taken_at = @now }
  }

  @happen(:written(:warning))
  for timed in @kiosk.unwritten() { @happen(:written(timed)) }
}

fn World.sense(edit self, job: Int, word: Word) {
  counts = @sheets.get(job) is some(sheet) and not (sheet.is_printed and word is :printed)
  if counts {
    if word is :printed { @sheets[job].is_printed = true } else { _ = @sheets.swap_remove(job) }
    if word is :printed | :taken and @collect_by is some(end) and @now < end {
      @collect_by = @now + 20s
    }
  }

  reply = @kiosk.handle(:sensed(job, word), @now, 0)
  if counts and @serving is some(airline) {
    expect reply is some(:pass_report(live, passed_job, passed_word))
      and (live.slot, live.id, passed_job, passed_word) == (airline, @session_id, job, word)
  } else {
    expect reply is none
  }

  @settle()
}

fn World.check_job(edit self, printer: Printer, job: Int?) {
  expect job == if @watched.has(printer) { @last_job + 1 } else { none }
  @last_job = job else return
  @sheets[@last_job] = Sheet { printer }
  expect @sheets.size <= 20
}

fn World.check_end(edit self, reason: EndReason, retracts: [Job]) {
  @serving = none
  @last_ending = reason
  @has_finished = reason is :finished
  if @has_finished { expect retracts.is_empty() } else { @check_retracts(retracts) }
}

fn World.check_retracts(edit self, jobs: [Job]) {
  expect jobs.map(job => job.id) == @sheets.keys().sorted()
  for job in jobs {
    edit sheet = @sheets[job.id]
    expect job.printer == sheet.printer and not sheet.has_retract
    sheet.has_retract = true
  }
}

fn World.forget_warning(edit self) {
  @is_warned = false
  @warned_at = none
}

fn World.wipe(edit self, airline: Size) {
  if @holds_data == airline and @serving is none and not @single_use.has(airline) {
    @holds_data = none
  }

  @happen(:reported(airline, :wiped(@session_id)))
}

fn World.exit(edit self, airline: Size) {
  is_excused = @is_used_up(airline) and @last_ending is not some(:program_failed)
  listed = menu.entries(@kiosk)[airline]
  @processes[airline] = :absent
  @has_served[airline] = false
  if @holds_data == airline { @holds_data = none }
  @happen(:exited(airline))
  if is_excused { expect menu.entries(@kiosk)[airline] == listed }
}

fn World.is_used_up(self, airline: Slot) -> Bool {
  @single_use.has(airline) and @has_served[airline] and @serving != airline
}

// The panel catches up, and every program does what it was asked. It may take a round each to wipe,
// to exit and to load.
fn World.cooperate(edit self) {
  @take_output()
  for _ in 0..3 {
    for airline in 0..4 {
      if @processes[airline] is :dying { @exit(airline) }
      if @processes[airline] is not :alive { continue }
      @happen(:reported(airline, :ready))
      @happen(:reported(airline, :pong))
      @wipe(airline)
    }
  }
}

fn World.happen(edit self, event: Event) {
  match @kiosk.handle(event, @now, 0) {
    some(:pass_scan(live, _)) => expect @serving == live.slot and not @is_warned
    some(:print(_, printer, _, job)) => {
      @check_job(printer, job)
      expect event is :reported(sender, _) and @serving == sender and @working.has(printer)
    }
    some(:end(_, reason, retracts)) => @check_end(reason, retracts)
    else => {}
  }

  @settle()
}

fn World.settle(edit self) {
  while @kiosk.advance(@now) is some(step) { @check_step(step) }
  expect not @single_use.any(airline => @is_used_up(airline) and @processes[airline] is :alive)
  if @warned_at is some(at) and @now - at >= 15s { expect @serving is none }
  for _, sheet in @sheets {
    if @has_finished {
      expect sheet.has_retract == (@collect_by is some(end) and @now >= end)
    }

    expect sheet.is_stuck == (sheet.retract_taken_at is some(at) and @now - at >= 10s)
    if sheet.is_stuck {
      expect menu.entries(@kiosk)
        .all(entry => entry.status is :unavailable and entry.services == [])
    }
  }

  airlines = sample_config().airlines
  loaded = [0, 1, 2, 3].filter(airline => @processes[airline] is not :absent)
  expect loaded.sum(airline => Int(airlines[airline].memory_mb)) <= 500
  if not @working.has(:tag_printer) {
    expect menu.entries(@kiosk).all(entry => not entry.services.has(:bag_tags))
  }
}

fn World.check_step(edit self, step: Step) {
  match step {
    :start(airline) => {
      expect @processes[airline] == :absent
      @processes[airline] = :alive
    }
    :stop(airline, _) => {
      expect @processes[airline] == :alive and @serving != airline
      @processes[airline] = :dying
    }
    :begin(fresh) => {
      expect @holds_data is none and @processes[fresh.slot] == :alive and fresh.id > @session_id
      expect @sheets.is_empty() and not @is_used_up(fresh.slot)
      @has_served[fresh.slot] = true
      @has_finished = false
      @collect_by = none
      @session_id = fresh.id
      @serving = fresh.slot
      @holds_data = fresh.slot
      @forget_warning()
    }
    :warn(_) => @is_warned = true
    :end(_, reason, retracts) => {
      if reason is :abandoned { expect @warned_at is some(at) and @now - at >= 15s }
      @check_end(reason, retracts)
    }
    :retract(jobs) => {
      expect @has_finished
      @check_retracts(jobs)
    }
    :call_staff(job) => {
      expect not @sheets[job.id].is_stuck
      @sheets[job.id].is_stuck = true
    }
    :ping(_) | :end_rest(_) | :refuse(_, _) => {}
  }
}

fn World.check_recovery(edit self, next: Airline) {
  // This is long enough to clear up after any passenger, and for the longest rest.
  for _ in 0..12 {
    @play(:cooperate)
    @play(:wait(30))
  }

  for move in [Move.cooperate, Move.device(:tag_printer, true), Move.choose(next), Move.cooperate] {
    @play(move)
  }

  expect @serving == next
}

test "whatever happens, the rules hold and the kiosk recovers" (moves: List<Move>, next: Airline) {
  var world = World { kiosk: Kiosk(sample_config()) }
  for move in [Move.choose(0), Move.cooperate] { world.play(move) }
  for move in moves { world.play(move) }
  world.check_recovery(next)
}

test "with single-use airlines, the rules hold and the kiosk recovers" (
  moves: List<Move>,
  other: Airline,
  next: Airline,
) {
  single_use: List<Slot> = [0, other]
  var world = World { kiosk: Kiosk(sample_config(single_use)), single_use }
  for move in [Move.choose(0), Move.cooperate] { world.play(move) }
  for move in moves { world.play(move) }
  world.check_recovery(next)
}

// How far a job's number is below the latest.
type Age = Int where -1 <= it <= 3

type Seconds = Int where 1 <= it <= 20

// The moves that paper depends on are cases of their own, so that they're drawn often.
type PaperMove = visit(List<Printer>) | finish | sense(Age, Word) | pause(Seconds) | other(Move)

test "with watched printers, the rules hold and the kiosk recovers" (
  moves: List<PaperMove>,
  unwatched: Printer?,
  is_single_use: Bool,
  next: Airline,
) {
  watched = both_printers.filter(printer => printer != unwatched)
  single_use: List<Slot> = if is_single_use { [0] } else { [] }
  var world = World {
    kiosk: Kiosk(Config { ..sample_config(single_use), watched_printers: watched }),
    watched,
    single_use,
  }

  for printer in both_printers { world.play(:device(printer, true)) }
  for move in moves {
    match move {
      :visit(printers) => {
        for step in [Move.choose(0), Move.cooperate] { world.play(step) }
        for printer in printers { world.play(:print(0, printer)) }
      }
      :finish => world.play(:finish(0))
      :sense(age, word) => world.sense(world.last_job - age, word)
      :pause(seconds) => for step in [Move.cooperate, Move.wait(u8(seconds))] { world.play(step) }
      :other(step) => world.play(step)
    }
  }

  for job in world.sheets.keys() { world.sense(job, :retracted) }
  world.check_recovery(next)
}
