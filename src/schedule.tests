import ./bench { Bench }
import ./samples { ba, lh }

test "a frozen program is restarted" {
  var bench = Bench([ba, lh])
  bench.frozen.add(lh)
  expect bench.wait(14s) == []
  expect bench.wait(1s) == [:stop(lh, :frozen)]
  expect bench.after(:exited(lh)) == []
  expect bench.wait(1s) == [:end_rest(lh), :start(lh)]
}

test "a program that never becomes ready is stopped" {
  var bench = Bench([])
  expect bench.after(:ranked([ba])) == [:start(ba)]
  expect bench.wait(29s) == []
  expect bench.wait(1s) == [:stop(ba, :never_ready)]
}
