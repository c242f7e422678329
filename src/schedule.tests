import ./rig/bench { Bench }
import ./rig/samples { ba, lh }

test "a frozen program is restarted" {
  var bench = Bench([ba, lh])
  bench.frozen.add(lh)
  expect bench.wait(14s) == []
  expect bench.wait(1s) == [:stop(lh, :frozen)]
  expect bench.after(:exited(lh)) == []
  expect bench.wait(1s) == [:end_rest(lh), :start(lh)]
}

test "a program that never becomes ready is stopped" {
  var bench = Bench([])
  expect bench.after(:ranked([ba])) == [:start(ba)]
  expect bench.wait(29s) == []
  expect bench.wait(1s) == [:stop(ba, :never_ready)]
}

test "a passenger who walks away is warned, and then the session ends" {
  var bench = Bench([ba])
  live = bench.begin(ba)
  expect bench.wait(44s) == []
  _ = bench.after(:reported(ba, :print(1, :pass_printer, "a busy program isn't a passenger")))
  expect bench.wait(1s) == [:warn(live)]
  expect bench.wait(14s) == []
  expect bench.wait(1s) is [:end(_, :abandoned, [])]
}

test "`continue` answers the warning, and the idle time starts again" {
  var bench = Bench([ba])
  live = bench.begin(ba)
  expect bench.wait(each(45s, 59s)) == [:warn(live)]
  expect bench.reply_to(:continued) is some(:resume(_))
  expect bench.wait(44s) == []
  expect bench.wait(1s) == [:warn(live)]
}

test "before the warning, a touch, a scan or `continue` puts it off" {
  var bench = Bench([ba])
  live = bench.begin(ba)
  expect bench.wait(44s) == []
  sign = each(kiosk.Event.touched, kiosk.Event.scanned("passport"), kiosk.Event.continued)
  expect bench.reply_to(sign) is not some(:resume(_))
  expect bench.wait(44s) == []
  expect bench.wait(1s) == [:warn(live)]
}

test "a hold-up doesn't undo an answer to the warning" {
  var bench = Bench([ba])
  live = bench.begin(ba)
  expect bench.wait(50s) == [:warn(live)]
  expect bench.reply_to(:continued) is some(:resume(_))
  expect bench.after(:held_up(1h)) == [:warn(live)] and bench.wait(14s) == []
}

test "a warning that comes late still lasts its full time" {
  var bench = Bench([ba])
  live = bench.begin(ba)
  bench.now += 1h
  expect bench.wait(15s) == [:warn(live)]
}

test "routine restarts wait for a gap, and happen one at a time" {
  var bench = Bench([ba, lh])
  expect bench.wait(4h - 1s) == []
  _ = bench.begin(ba)
  expect bench.wait(30s) == [] and bench.after(:canceled) == []
  expect bench.after(:reported(ba, :wiped(1))) == []
  expect bench.wait(59s) == [] and bench.after(:touched) == []  // Someone is reading the menu.
  expect bench.wait(59s) == []
  expect bench.wait(1s) == [:stop(ba, :routine)]
  expect bench.after(:exited(ba)) == [:start(ba)]
  expect bench.after(:reported(ba, :ready)) == [:stop(lh, :routine)]
}

test "a restarted airline that doesn't come back holds up the next restart, and nothing else" {
  var bench = Bench([ba, lh])
  expect bench.wait(4h) == [:stop(ba, :routine)]
  expect bench.after(:reported(ba, :ready)) == []  // This is the old process.
  expect bench.after(:ranked([lh])) + bench.wait(2s) + bench.after(:exited(ba)) == []
  if each(false, true) {
    expect bench.after(:ranked([])) == [:stop(lh, :not_needed)]
  } else {
    expect bench.wait(4h - 3s) == [] and bench.wait(1s) == [:stop(lh, :routine)]
  }
}

test "an airline that has left the board is unloaded in a gap" {
  var bench = Bench([ba, lh])
  expect bench.after(:ranked([lh])) == []
  expect bench.wait(1m) == [:stop(ba, :not_needed)]
}
