import ./rig/samples { ba, sample_config }

const timing = Timing {}

fn running_program() -> Program {
  var program = Program(sample_config().airlines[ba])
  program.start(0s)
  program.note_ready(0s)
  program
}

test "a program is frozen once a ping has gone unanswered for ten seconds" {
  var program = running_program()
  program.note_pong(4s)  // Nobody asked, so this doesn't put the ping off.
  expect not program.needs_ping(timing, 4s) and program.needs_ping(timing, 5s)
  expect not program.is_frozen(timing, 1h)
  program.ping(5s)
  expect not program.is_frozen(timing, 14s) and program.is_frozen(timing, 15s)
  program.note_pong(14s)
  expect not program.is_frozen(timing, 15s)
}

test "a program holds its memory until it exits, and can't talk its way out of a stop" {
  var program = running_program()
  reason = each(StopReason.all)
  program.stop(reason, 1s)
  program.note_ready(2s)
  expect program.stage == :stopping and program.memory_in_use() == 200
  program.note_exit(3s)
  expect program.memory_in_use() == 0
  expect (program.stage is :unloaded) == (reason is :evicted | :not_needed | :routine | :used_up)
}

test "each failure in a row earns a longer rest, until the program runs steadily" {
  var program = running_program(), now = 0s
  for rest in [1s, 5s, 30s, 5m, 5m] {
    program.note_exit(now)
    now += rest
    expect not program.has_rested(now - 1ms) and program.has_rested(now)
    program.end_rest(now)
    program.start(now)
    program.note_ready(now)
  }

  program.note_exit(now + 5m)
  expect program.has_rested(now + 5m + 1s)
}

test "a crash is a failure, even if the program's last exit was planned" {
  var program = running_program()
  program.stop(:routine, 1s)
  program.note_exit(1s)
  program.start(1s)
  program.note_exit(2s)
  expect program.stage == :resting
}

test "a run of less than five minutes doesn't clear the count of failures" {
  var program = running_program()
  program.note_exit(0s)
  program.end_rest(1s)
  program.start(1s)
  program.note_ready(1s)
  program.note_exit(1s + 5m - 1ms)
  expect program.failures_in_a_row == 2
}
