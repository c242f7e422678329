// The Kiosk's decisions about paper. src/scenes/paper.tests follows it through the whole host.
import ./rig/bench { Bench }
import ./rig/samples { ba, both_printers, lh, qf }

// Returns a kiosk on which BA has session 1, and has printed this many tags on a watched printer.
fn bench_with_tags(count: Size) -> Bench {
  var bench = Bench([ba, lh], watched_printers: [:tag_printer])
  for printer in both_printers { _ = bench.after(:device_up(printer)) }
  _ = bench.begin(ba)
  for job in 1..=count { expect bench.print(:tag_printer) == "job {job}" }
  bench
}

fn Bench.print(edit self, printer: Printer) -> Text {
  match @reply_to(:reported(ba, :print(1, printer, "DOE"))) {
    some(:print(_, _, _, some(job))) => "job {job}"
    some(:print(_, _, _, none)) => "unwatched"
    some(:refuse_print(_, _, _)) => "refused"
    else => panic("a print job wasn't answered")
  }
}

test "twenty jobs may be open, and no other job takes a number or a place" {
  var bench = bench_with_tags(20)
  expect bench.print(:tag_printer) == "refused" and bench.print(:pass_printer) == "unwatched"
  _ = bench.after(:sensed(7, :printed))
  expect bench.print(:tag_printer) == "refused"
  _ = bench.after(:sensed(7, each(Word.taken, Word.failed, Word.retracted)))
  expect bench.print(:pass_printer) == "unwatched" and bench.print(:tag_printer) == "job 21"
  expect bench.print(:tag_printer) == "refused"
}

test "neither a wipe, a death nor `down` closes a job" {
  var bench = bench_with_tags(1)
  _ = bench.after(:reported(ba, :done(1)))
  expect bench.after(:chosen(lh)) == [] and bench.after(:device_down(:tag_printer)) == []
  expect bench.after(:reported(ba, :wiped(1))) == [] and bench.after(:exited(ba)) == []
  expect bench.after(:sensed(1, :printed)) == [] and bench.after(:sensed(2, :taken)) == []
  expect bench.after(:sensed(1, each(Word.taken, Word.failed, Word.retracted))) is [:begin(_)]
}

test "an empty slot doesn't stand in for a wipe" {
  var bench = bench_with_tags(1)
  _ = bench.after(:reported(ba, :done(1)))
  expect bench.after(:chosen(lh)) == [] and bench.after(:sensed(1, :taken)) == []
  expect bench.after(:reported(ba, :wiped(1))) is [:begin(_)]
}

test "the next passenger's program is loaded while there's paper in the slot" {
  var bench = bench_with_tags(1)
  _ = bench.after(:reported(ba, :done(1))) + bench.after(:reported(ba, :wiped(1)))
  expect bench.after(:chosen(qf)) == [:stop(lh, :evicted), :stop(ba, :evicted)]
  expect bench.after(:exited(lh)) + bench.after(:exited(ba)) == [:start(qf)]
  expect bench.after(:reported(qf, :ready)) == []
}

test "a choice times out behind paper, and routine restarts don't wait for it" {
  var bench = bench_with_tags(1)
  _ = bench.after(:canceled) + bench.after(:reported(ba, :wiped(1)))
  expect bench.after(:chosen(lh)) + bench.wait(1m) == [:refuse(lh, :timed_out)]
  expect bench.after(:written(:retract(1))) + bench.wait(10s) is [:call_staff(_)]
  expect bench.wait(4h) == [:stop(ba, :routine)]
}

test "only a `taken` that counts puts off the warning" {
  var bench = bench_with_tags(1)
  (job, word) = (each(1, 2), each(Word.all))
  _ = bench.wait(44s) + bench.after(:sensed(job, word))
  expect bench.wait(44s).is_empty() == (job == 1 and word is :taken)
}
