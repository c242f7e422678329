import ./bench { Bench }
import ./samples { af, ba, lh, qf }

test "the busiest airlines that fit are loaded" {
  var bench = Bench([])
  expect bench.after(:ranked([lh, qf, af, ba])) == [:start(lh), :start(af)]
}

test "only as much is evicted as is needed, and its memory isn't used until it has exited" {
  var bench = Bench([ba, lh])
  expect bench.after(:ranked([af, lh, ba])) == [:stop(ba, :evicted)]
  expect bench.wait(10s) == []
  expect bench.after(:exited(ba)) == [:start(af)]
}

test "a large program may take the place of two" {
  var bench = Bench([ba, lh])
  expect bench.after(:ranked([qf, ba])) == [:stop(lh, :evicted), :stop(ba, :evicted)]
  expect bench.after(:exited(lh)) == []
  expect bench.after(:exited(ba)) == [:start(qf)]
}

test "a program that keeps failing lends its place to the next airline" {
  var bench = Bench([ba, lh, af])
  for rest in [1s, 5s] {
    expect bench.after(:exited(ba)) == []
    expect bench.wait(rest) == [:end_rest(ba), :start(ba)]
  }

  expect bench.after(:exited(ba)) == [:start(af)]
}

test "the last passenger's program stays for the next in the queue, until there's a gap" {
  var bench = Bench([qf])
  _ = bench.begin(qf)
  expect bench.after(:ranked([ba])) == [] and bench.after(:canceled) == []
  expect bench.after(:reported(qf, :wiped(1))) == [] and bench.wait(59s) == []
  expect bench.wait(1s) == [:stop(qf, :evicted)]
  expect bench.after(:exited(qf)) == [:start(ba)]
  expect bench.after(:touched) == []
}
