// The Kiosk's decisions when BA is single use, and LH isn't. src/scenes/single_use.tests has the
// whole host.
import ./kiosk { Event }
import ./menu
import ./rig/bench { Bench }
import ./rig/samples { af, ba, both_printers, lh, qf }
import ./session { EndReason, Session }

fn in_session() -> Bench {
  var bench = Bench([ba, lh], single_use: [ba])
  _ = bench.begin(ba)
  bench
}

fn Bench.listing(self) -> menu.Entry { menu.entries(@kiosk)[ba] }

fn Bench.failures(self) -> Int { @kiosk.programs[ba].failures_in_a_row }

const done = Event.reported(ba, :done(1))

test "a used-up program is replaced at once, and its airline is on request meanwhile" {
  var bench = in_session()
  on_request = menu.Entry { ..bench.listing(), status: :on_request }
  _ = bench.reply_to(each(done, Event.canceled))
  expect bench.listing() == on_request
  expect bench.after(:touched) == [:stop(ba, :used_up)] and bench.listing() == on_request
  expect bench.after(:exited(ba)) == [:start(ba)] and bench.listing() == on_request
  expect bench.after(:reported(ba, :ready)) == [] and bench.listing().status == :ready
  expect bench.failures() == 0
}

test "the next session waits until a used-up program is dead, even if it says that it has wiped" {
  var bench = in_session()
  next = each(ba, lh)
  for event in [done, Event.reported(ba, :wiped(1))] { _ = bench.reply_to(event) }
  expect bench.after(:chosen(next)) == [:stop(ba, :used_up)]
  expect bench.after(:reported(ba, :wiped(1))) + bench.after(:reported(ba, :ready)) == []
  expect bench.wait(30s) == []
  steps = bench.after(:exited(ba)) + bench.after(:reported(ba, :ready))
  expect steps.size == 2 and steps.has(:start(ba))
  expect bench.kiosk.session == Session { id: 2, slot: next }
}

test "a used-up program that exits before it's stopped hasn't failed" {
  var bench = in_session()
  _ = bench.reply_to(each(done, Event.canceled))
  expect bench.after(:exited(ba)) == [:start(ba)] and bench.failures() == 0
}

test "a single-use program that misses a ping just as its passenger leaves hasn't failed" {
  var bench = in_session()
  bench.frozen.add(ba)
  expect bench.wait(14s) == []
  bench.now += 1s
  expect bench.after(each(done, Event.canceled)) == [:stop(ba, :used_up)]
  expect bench.after(:exited(ba)) == [:start(ba)] and bench.failures() == 0
}

test "a single-use program whose passenger walks away hasn't failed" {
  var bench = in_session()
  expect bench.wait(1m) is [:warn(_), :end(_, :abandoned, []), :stop(_, :used_up)]
  expect bench.after(:exited(ba)) == [:start(ba)] and bench.failures() == 0
}

test "a single-use program's crash or freeze during a session is one failure" {
  var bench = in_session()
  if each(false, true) {
    bench.frozen.add(ba)
    expect bench.wait(30s) is [:end(_, :program_failed, []), :stop(_, :used_up_and_frozen)]
  }

  expect bench.after(:exited(ba)) == [] and bench.listing().status == :unavailable
  expect bench.wait(1s) == [:end_rest(ba), :start(ba)] and bench.failures() == 1
}

test "a single-use program's failure outside a session counts until a session is finished" {
  var bench = Bench([ba], single_use: [ba])
  bench.frozen.add(ba)
  expect bench.wait(15s) == [:stop(ba, :frozen)]
  expect bench.after(:exited(ba)) + bench.wait(1s) == [:end_rest(ba), :start(ba)]
  _ = bench.after(:reported(ba, :ready))
  _ = bench.begin(ba)
  ending = each(EndReason.finished, EndReason.canceled, EndReason.abandoned)
  if ending is :abandoned {
    _ = bench.frozen.swap_remove(ba)
    expect bench.wait(1m) is [:warn(_), :end(_, :abandoned, []), :stop(_, :used_up)]
  } else {
    expect bench.after(if ending is :finished { done } else { :canceled }) == [:stop(ba, :used_up)]
  }

  kept = if ending is :finished { 0 } else { 1 }
  expect bench.after(:exited(ba)) == [:start(ba)] and bench.failures() == kept
  expect bench.after(:exited(ba)) == [] and bench.failures() == kept + 1
}

test "a finished session doesn't clear the failures of an airline that isn't single use" {
  var bench = Bench([ba])
  _ = bench.after(:exited(ba)) + bench.wait(1s) + bench.after(:reported(ba, :ready))
  _ = bench.begin(ba)
  expect bench.after(done) == [] and bench.failures() == 1
}

test "crashes with finished sessions between them each earn the shortest rest" {
  var bench = Bench([ba], single_use: [ba])
  for id in 1..=13 {
    _ = bench.begin(ba)
    if id is 1 | 7 | 13 {
      expect bench.after(:exited(ba)) == [] and bench.wait(1s) == [:end_rest(ba), :start(ba)]
    } else {
      _ = bench.after(:reported(ba, :done(id))) + bench.after(:exited(ba))
    }

    _ = bench.after(:reported(ba, :ready))
  }
}

test "a fresh single-use program is loaded as the last passenger's, unless another needs the room" {
  var bench = in_session()
  expect bench.after(:ranked([af, lh])) == [:stop(lh, :evicted)]
  expect bench.after(:exited(lh)) == [:start(af)] and bench.after(done) == [:stop(ba, :used_up)]
  if each(false, true) {
    expect bench.after(:exited(ba)) == [:start(ba)]
  } else {
    expect bench.after(:chosen(qf)) + bench.after(:exited(ba)) == [:stop(af, :evicted)]
    expect bench.after(:exited(af)) == [:start(qf)]
  }
}

test "a choice that's canceled or times out doesn't use a program up" {
  var bench = Bench([ba, lh], single_use: [ba])
  _ = bench.begin(lh)
  expect bench.after(:canceled) + bench.wait(5s) == [:stop(lh, :never_wiped)]
  expect bench.after(:chosen(ba)) + bench.after(:canceled) == []
  expect bench.after(:chosen(ba)) + bench.wait(1m) == [:refuse(ba, :timed_out)]
  expect bench.after(:exited(lh)) == [] and bench.begin(ba).id == 2
}

test "a passenger has their full time to collect, while a used-up program is replaced" {
  var bench = Bench([ba], both_printers, single_use: [ba])
  _ = bench.after(:device_up(:tag_printer))
  _ = bench.begin(ba)
  _ = bench.after(:reported(ba, :print(1, :tag_printer, "LHR")))
  expect bench.after(done) + bench.after(:written(:ended)) == [:stop(ba, :used_up)]
  expect bench.after(:exited(ba)) + bench.after(:reported(ba, :ready)) == [:start(ba)]
  expect bench.after(:chosen(ba)) + bench.wait(19s) == []
  expect bench.wait(1s) is [:retract([_])]
  expect bench.after(:sensed(1, :retracted)) == [:begin(Session { id: 2, slot: ba })]
}
