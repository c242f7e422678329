import ./rig/bench { Bench }
import ./rig/samples { af, ba, lh, qf }

test "the next session waits until the last is confirmed wiped" {
  var bench = Bench([ba, lh])
  first = bench.begin(ba)
  expect bench.after(:reported(ba, :wiped(1))) == []  // It hasn't been asked to wipe yet.
  expect bench.reply_to(:chosen(lh)) == :refuse(lh, :busy)
  expect bench.reply_to(:reported(ba, :done(1))) == :end(first, :finished, [])

  next = each(ba, lh)
  expect bench.reply_to(:chosen(next)) == :wait(next)
  expect bench.after(:reported(lh, :wiped(1))) == []
  expect bench.after(:reported(ba, :wiped(2))) == []
  expect bench.after(:reported(ba, :wiped(1))) == [:begin(Session { id: 2, slot: next })]
  expect bench.reply_to(:reported(ba, :done(1))) is none
}

test "an earlier session's wipe doesn't count for a later one with the same airline" {
  var bench = Bench([ba])
  for id in 1..=3 {
    expect bench.begin(ba).id == id and bench.after(:canceled) == []
    for earlier in 0..id { _ = bench.after(:reported(ba, :wiped(earlier))) }
    expect bench.kiosk.session is not none
    _ = bench.after(:reported(ba, :wiped(id)))
  }
}

test "if a wipe isn't confirmed, the next session waits until the process is dead" {
  var bench = Bench([ba, lh])
  first = bench.begin(ba)
  expect bench.reply_to(:canceled) == :end(first, :canceled, [])
  expect bench.after(:chosen(lh)) == [] and bench.wait(4s) == []
  expect bench.wait(1s) == [:stop(ba, :never_wiped)]
  expect bench.wait(30s) == []
  expect bench.after(:exited(ba)) == [:begin(Session { id: 2, slot: lh })]
}

test "a passenger isn't left waiting for a process that won't die" {
  var bench = Bench([ba, lh])
  _ = bench.begin(ba)
  expect bench.after(:canceled) == [] and bench.after(:chosen(lh)) == []
  expect bench.wait(1m) == [:stop(ba, :never_wiped), :refuse(lh, :timed_out)]
}

test "a change on the board doesn't evict a passenger's program" {
  var bench = Bench([ba])
  _ = bench.begin(ba)
  expect bench.after(:ranked([qf])) == [] and bench.after(:canceled) == []
  expect bench.after(:reported(ba, :wiped(1))) + bench.wait(1m) == [:stop(ba, :evicted)]
}

test "an airline that isn't on the board is loaded when it's chosen" {
  var bench = Bench([lh])
  expect bench.after(:chosen(qf)) == [:stop(lh, :evicted)]
  expect bench.reply_to(:chosen(ba)) == :refuse(ba, :busy)
  expect bench.after(:exited(lh)) == [:start(qf)]
  expect bench.after(:reported(qf, :ready)) == [:begin(Session { id: 1, slot: qf })]
}

test "a choice is refused if the airline can offer nothing, or its program fails to load" {
  var bench = Bench([])
  expect bench.reply_to(:chosen(af)) == :refuse(af, :unavailable)
  expect bench.after(:chosen(ba)) == [:start(ba)]
  expect bench.after(:exited(ba)) == [:refuse(ba, :unavailable)]
}

test "a passenger can give up waiting" {
  var bench = Bench([])
  expect bench.after(:chosen(ba)) == [:start(ba)]
  expect bench.reply_to(:canceled) == :refuse(ba, :canceled)
  expect bench.after(:reported(ba, :ready)) == []
}

test "a session ends when its own program dies" {
  var bench = Bench([ba, lh])
  live = bench.begin(ba)
  expect bench.reply_to(:exited(lh)) is none
  expect bench.reply_to(:exited(ba)) == :end(live, :program_failed, [])
}

test "neither another airline nor a device can end a session" {
  var bench = Bench([ba, lh])
  device = each(Device.all)
  _ = bench.after(:device_up(device))
  live = bench.begin(ba)
  expect bench.reply_to(:reported(lh, :done(live.id))) is none
  expect bench.reply_to(:device_down(device)) == :update_services(live)
  expect bench.wait(1s) == [] and bench.kiosk.session == live
}

test "a session is ended before its frozen program is stopped" {
  var bench = Bench([ba])
  live = bench.begin(ba)
  bench.frozen.add(ba)
  expect bench.wait(15s) == [:end(live, :program_failed, []), :stop(ba, :frozen)]
}

test "the devices are lent to the chosen program, and only while its session is live" {
  var bench = Bench([ba, lh])
  _ = bench.after(:device_up(:tag_printer))
  tag = Report.print(1, :tag_printer, "LHR")
  expect bench.reply_to(:scanned("too early")) is none

  live = bench.begin(ba)
  expect bench.reply_to(:scanned("passport")) == :pass_scan(live, "passport")
  expect bench.reply_to(:reported(ba, tag)) == :print(live, :tag_printer, "LHR", none)
  expect bench.reply_to(:reported(lh, tag)) == :refuse_print(lh, 1, :tag_printer)

  _ = bench.after(:canceled)
  expect bench.reply_to(:scanned("the next passenger's")) is none
  expect bench.reply_to(:reported(ba, tag)) == :refuse_print(ba, 1, :tag_printer)

  _ = bench.after(:reported(ba, :wiped(1)))
  _ = bench.begin(ba)
  expect bench.reply_to(:reported(ba, tag)) == :refuse_print(ba, 1, :tag_printer)
}

test "a print job is refused once 4 MiB of output is waiting" {
  var bench = Bench([ba])
  _ = bench.after(:device_up(:tag_printer))
  live = bench.begin(ba)
  job = Event.reported(ba, :print(1, :tag_printer, "LHR"))
  expect bench.kiosk.handle(job, bench.now, 4_194_304) == :refuse_print(ba, 1, :tag_printer)
  expect bench.kiosk.handle(job, bench.now, 4_194_303) == :print(live, :tag_printer, "LHR", none)
}

test "a printer that fails during a session is taken back" {
  var bench = Bench([ba])
  _ = bench.after(:device_up(:tag_printer))
  live = bench.begin(ba)
  expect bench.reply_to(:device_down(:tag_printer)) == :update_services(live)
  expect bench.reply_to(:device_down(:tag_printer)) is none
  expect bench.reply_to(:reported(ba, :print(1, :tag_printer, "LHR")))
    == :refuse_print(ba, 1, :tag_printer)
}
