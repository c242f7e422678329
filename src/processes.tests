import exec { FakeExec, FakeStreams, Script, Scripts }
import queue
import sim
import system { FakeEnv }
import ./logbook { Backlog }

data Options { launcher: cli.Setting }

Options is cli.Cli

with Exec, Scripts = FakeExec.new(),
  Net = FakeStreams.new(),
  Env = FakeEnv { vars: Map(), arguments: ["--launcher", "launch"] },
  Backlog = logbook.new_backlog()

fn logged() -> List<Text> { queue.drain(logbook.backlog).map(line => line.unquoted()) }

fn started(take script: Script) -> Processes {
  Exec.register("/usr/bin/nice", script)
  var processes = Processes(cli.read<Options>("test").launcher)
  processes.start(0, "BA")
  processes
}

fn Processes.events_until_exit(edit self) -> List<Event> {
  var events = List<Event>()
  while not events.has(:exited(0)) {
    @wait()
    events.append(@take_events())
  }

  events
}

test "a program's lines become events, and its nonsense is kept out of the log" {
  var processes = started(Script {
    steps: [:stdout("ready\nJO DOE\nJO DOE\n"), :read_until("ping\n"), :stdout("pong\nwiped 1")],
    code: 3,
  })

  processes.send(0, :ping)
  expect processes.events_until_exit() == [:reported(0, :ready), :reported(0, :pong), :exited(0)]
  expect Exec.calls == [["/usr/bin/nice", "-n", "0", "--", "launch", "BA"]]
  expect logged() == ["BA: ignoring lines that aren't understood", "BA: exited with code 3"]
}

test "a flush sends the orders, and the next wait has all that was said before and since" {
  sim.set_max_delay(0ms)  // A real poll of a pipe takes no time, and a flush allows it none.
  var processes = started(Script {
    steps: [
      :stdout("ready\n"),
      :read_until("wipe 1\n"),
      :sleep(1s),
      :stdout("wiped 1\n"),
      :sleep(1h),
    ],
  })

  _ = tasks.sleep(1s)
  processes.send(0, :wipe(1))
  processes.flush()
  _ = tasks.sleep(2s)
  processes.wait()
  expect processes.take_events() == [:reported(0, :ready), :reported(0, :wiped(1))]
  expect processes.take_events() == []
}

test "what a flush came across doesn't wait for the program to say more" {
  sim.set_max_delay(0ms)
  var processes = started(Script { steps: [:stdout("ready\n"), :sleep(1h)] })
  _ = tasks.sleep(1s)
  processes.flush()
  processes.wait()
  expect processes.take_events() == [:reported(0, :ready)]
}

test "a program that ignores SIGTERM hasn't exited until it's killed" {
  var processes = started(Script { steps: [:sleep(1h)], ignores_signals: true })
  stopped_at = Clock.monotonic()
  processes.stop(0)
  expect processes.events_until_exit() == [:exited(0)]
  expect 2s <= Clock.monotonic() - stopped_at < 2.5s and Exec.signals.has(:kill)
}

test "a program gets its time to exit, even with an order on its way" {
  sim.set_max_delay(0ms)
  var processes = started(Script { steps: [:sleep(1h)], ignores_signals: true })
  stopped_at = Clock.monotonic()
  processes.send(0, :ping)
  if each(false, true) {
    processes.stop_all()
  } else {
    processes.stop(0)
    expect processes.events_until_exit() == [:exited(0)]
  }

  expect Exec.signals.first() == :term and 2s <= Clock.monotonic() - stopped_at < 2.5s
}

test "a program that can't be started has exited" {
  var processes = started(Script { runnable: false })
  expect processes.events_until_exit() == [:exited(0)]
}

test "a program that has missed an order gets no later ones" {
  var processes = started(Script { steps: [:sleep(1s), :read_until("ping\n"), :stdout("pong\n")] })
  for _ in 0..18 { processes.send(0, :scan(1, "x".repeat(max_line_bytes))) }
  processes.send(0, :ping)
  expect processes.events_until_exit() == [:exited(0)]
  expect logged().count(line => line.contains("closing its input")) == 1
}
