// Checks the rules in NOTES.md from outside. Passengers, programs, devices and the board act in any
// order, and a World follows what they'd see, without looking into the Kiosk.
import ./kiosk { Event, Kiosk, Reply, Step }
import ./menu
import ./samples { sample_config }
import ./services { Device, Printer }

type Airline = Int where 0 <= it < 4

type Move =
  | board(List<Airline>)
  | device(Device, is_up: Bool)
  | choose(Airline)
  | touch
  | confirm
  | cancel
  | scan
  | print(Airline, Printer)
  | finish(Airline)
  | claim_wipe(Airline, is_stale: Bool)
  | crash(Airline)
  | take_warning
  | cooperate
  | wait(seconds: u8)

type Process = absent | alive | dying

type World {
  kiosk: Kiosk,
  now: Duration = 0s,
  processes: [Process; 4] = [:absent; 4],
  working: Set<Device> = Set(),
  session_id: Int = 0,
  serving: Int? = none,     // the airline that a passenger is using
  holds_data: Int? = none,  // the airline that has a passenger's data
  is_warned: Bool = false,
  warned_at: Duration? = none,  // when the panel took the warning
}

fn World.play(edit self, move: Move) {
  match move {
    :board(ranking) => @happen(:ranked(ranking.map(airline => Size(airline))))
    :device(device, is_up) => {
      _ = if is_up { @working.add(device) } else { @working.swap_remove(device) }
      @happen(if is_up { :device_up(device) } else { :device_down(device) })
    }
    :choose(airline) => @happen(:chosen(airline))
    :touch => @happen(:touched)
    :confirm => {
      @forget_warning()
      @happen(:continued)
    }
    :cancel => @happen(:canceled)
    :scan => @happen(:scanned("passport"))
    :print(airline, printer) => @happen(:reported(airline, :print(@session_id, printer, "tag")))
    :finish(airline) => @happen(:reported(airline, :done(@session_id)))
    :claim_wipe(airline, true) => @happen(:reported(airline, :wiped(@session_id - 1)))
    :claim_wipe(airline, false) => @wipe(airline)
    :crash(airline) => if @processes[airline] is not :absent { @exit(airline) }
    :take_warning => @take_warning()
    :cooperate => @cooperate()
    :wait(seconds) => {
      @now += Duration.from_seconds(seconds)
      @settle()
    }
  }
}

fn World.take_warning(edit self) {
  if @is_warned and @warned_at is none { @warned_at = @now }
  @happen(:written(:warning))
}

fn World.forget_warning(edit self) {
  @is_warned = false
  @warned_at = none
}

fn World.wipe(edit self, airline: Size) {
  if @holds_data == airline and @serving is none { @holds_data = none }
  @happen(:reported(airline, :wiped(@session_id)))
}

fn World.exit(edit self, airline: Size) {
  @processes[airline] = :absent
  if @holds_data == airline { @holds_data = none }
  @happen(:exited(airline))
}

// The panel catches up, and every program does what it was asked. It may take a round each to wipe,
// to exit and to load.
fn World.cooperate(edit self) {
  @take_warning()
  for _ in 0..3 {
    for airline in 0..4 {
      if @processes[airline] is :dying { @exit(airline) }
      if @processes[airline] is not :alive { continue }
      @happen(:reported(airline, :ready))
      @happen(:reported(airline, :pong))
      @wipe(airline)
    }
  }
}

fn World.happen(edit self, event: Event) {
  match @kiosk.handle(event, @now, 0) {
    some(:pass_scan(live, _)) => expect @serving == live.slot and not @is_warned
    some(:print(_, printer, _, _)) => {
      expect event is :reported(sender, _) and @serving == sender and @working.has(printer)
    }
    some(:end(_, _, _)) => @serving = none
    else => {}
  }

  @settle()
}

fn World.settle(edit self) {
  while @kiosk.advance(@now) is some(step) { @check_step(step) }
  if @warned_at is some(at) and @now - at >= 15s { expect @serving is none }

  airlines = sample_config().airlines
  loaded = [0, 1, 2, 3].filter(airline => @processes[airline] is not :absent)
  expect loaded.sum(airline => Int(airlines[airline].memory_mb)) <= 500
  if not @working.has(:tag_printer) {
    expect menu.entries(@kiosk).all(entry => not entry.services.has(:bag_tags))
  }
}

fn World.check_step(edit self, step: Step) {
  match step {
    :start(airline) => {
      expect @processes[airline] == :absent
      @processes[airline] = :alive
    }
    :stop(airline, _) => {
      expect @processes[airline] == :alive and @serving != airline
      @processes[airline] = :dying
    }
    :begin(fresh) => {
      expect @holds_data is none and @processes[fresh.slot] == :alive and fresh.id > @session_id
      @session_id = fresh.id
      @serving = fresh.slot
      @holds_data = fresh.slot
      @forget_warning()
    }
    :warn(_) => @is_warned = true
    :end(_, reason, _) => {
      if reason is :abandoned { expect @warned_at is some(at) and @now - at >= 15s }
      @serving = none
    }
    :ping(_) | :end_rest(_) | :refuse(_, _) | :retract(_) | :call_staff(_) => {}
  }
}

test "whatever happens, the rules hold and the kiosk recovers" (moves: List<Move>, next: Airline) {
  var world = World { kiosk: Kiosk(sample_config()) }
  for move in [Move.choose(0), Move.cooperate] { world.play(move) }
  for move in moves { world.play(move) }

  // This is long enough to clear up after any passenger, and for the longest rest.
  for _ in 0..12 {
    world.play(:cooperate)
    world.play(:wait(30))
  }

  for move in [Move.cooperate, Move.device(:tag_printer, true), Move.choose(next), Move.cooperate] {
    world.play(move)
  }

  expect world.serving == next
}
