// Drives a Kiosk by hand, with a clock that a test moves.
import ../config { Config, Slot }
import ../kiosk { Event, Kiosk, Reply, Step }
import ../services { Printer }
import ../session { Session }
import ./samples { sample_config }

pub data Bench { kiosk: Kiosk, now: Duration = 0s, frozen: Set<Slot> = Set() }

// Returns a kiosk whose board has these airlines, with those that fit already running.
pub fn Bench.new(
  ranking: [Slot],
  watched_printers: [Printer] = [],
  single_use: [Slot] = [],
) -> Bench {
  var bench = Bench { kiosk: Kiosk(Config { ..sample_config(single_use), watched_printers }) }
  for step in bench.after(:ranked(ranking)) {
    if step is :start(slot) { _ = bench.after(:reported(slot, :ready)) }
  }

  bench
}

// Begins a session with a program that's running.
pub fn Bench.begin(edit self, slot: Slot) -> Session {
  [:begin(fresh)] = @after(:chosen(slot)) else panic("the session didn't begin")
  fresh
}

pub fn Bench.reply_to(edit self, event: Event) -> Reply? { @kiosk.handle(event, @now, 0) }

// Returns the steps that follow from an event.
pub fn Bench.after(edit self, event: Event) -> List<Step> {
  _ = @reply_to(event)
  @settle()
}

// Returns the steps that are taken as time passes.
pub fn Bench.wait(edit self, time: Duration) -> List<Step> {
  var steps = List<Step>()
  for _ in 0..time.seconds() {
    @now += 1s
    steps.append(@settle())
  }

  steps
}

// Pings are left out of the steps, and programs that aren't frozen answer them. The panel takes a
// warning at once.
fn Bench.settle(edit self) -> List<Step> {
  var steps = List<Step>()
  while @kiosk.advance(@now) is some(step) {
    if step is :ping(slot) {
      if not @frozen.has(slot) { _ = @reply_to(:reported(slot, :pong)) }
    } else {
      if step is :warn(_) { _ = @reply_to(:written(:warning)) }
      steps.push(step)
    }
  }

  steps
}
