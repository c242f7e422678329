// BA is single use, and LH isn't.
import json
import sim
import tasks
import server/scenarios { HostProcess, wait }
import ../rig/cast { Actors, Cast, cue, living, perform, running }
import ../rig/fake_panel { is_menu, notices }
import ../rig/machine { on_machine, post_board, start_host }
import ../rig/samples { ba, lh, sample_config }

with Cast = Actors {}

// It takes a second to load, and its exit status is always 3.
fn slow_program() -> u8 {
  _ = tasks.sleep(1s)
  _ = perform()
  3
}

// The scene starts with BA and LH ready.
fn with_slow_programs(scene: fn(HostProcess)) {
  on_machine(sample_config([ba]), slow_program, () => {
    post_board([("BA", 1h), ("LH", 2h)])
    host = start_host()
    wait(1s)
    scene(host)
  })
}

fn choose(host: HostProcess, code: Str) {
  host.type_text("choose {code}\n")
  wait(0.1s)
}

// Returns BA's status in each menu since the first session began.
fn statuses(host: HostProcess) -> List<Text> {
  output = host.stdout()
  (_, some(since)) = output.cut_text("began") else panic("no session has begun")
  since.lines()
    .filter(is_menu)
    .map(line => copy json.parse(line).at("airlines").items().list()[ba].at("status").text())
}

// Returns the session that each of BA's processes was given and never told to wipe, or else 0.
fn unwiped_sessions() -> List<Int> {
  Cast.everyone().filter(actor => actor.slot == ba).map(actor => actor.session else 0)
}

test "five passengers get a single-use process each, and never see the airline unavailable"
    with scenarios {
  exits_by_itself = each(false, true)
  is_held_up = each(false, true)  // If so, the host hears of the exit before it can ask for one.
  with_slow_programs(host => {
    for id in 1..=5 {
      choose(host, "BA")
      if is_held_up { host.signal(:stop) }
      cue(ba, "done {id}")
      if exits_by_itself { cue(ba, "exit") }
      wait(0.1s)
      host.signal(:cont)
      wait(0.8s)
      expect notices(host).last_items(3) == ["waiting BA", "began {id} BA", "ended {id} finished"]
      expect statuses(host)[2 * (id - 1)..] == ["on_request"]
      wait(0.3s)
      expect statuses(host)[2 * (id - 1)..] == ["on_request", "ready"]
    }

    expect unwiped_sessions() == [1, 2, 3, 4, 5, 0] and living().size == 2
    expect exits_by_itself or host.stderr().count("BA: stopping, since it's single use") == 5
  })
}

test "a single-use program's exit without `done` earns a rest, and the next session doesn't"
    with scenarios {
  with_slow_programs(host => {
    choose(host, "BA")
    cue(ba, "exit")
    wait(0.9s)
    expect notices(host).last() == "ended 1 program_failed" and statuses(host) == ["unavailable"]
    wait(1.5s)
    choose(host, "BA")
    cue(ba, "done 2")
    wait(1.1s)
    expect statuses(host) == ["unavailable", "on_request", "ready", "on_request", "ready"]
    expect notices(host).last() == "ended 2 finished" and unwiped_sessions() == [1, 2, 0]
  })
}

test "beside a single-use airline, another's session is wiped, and both programs keep running"
    with scenarios {
  with_slow_programs(host => {
    choose(host, "LH")
    host.type_text("cancel\n")
    wait(30s)
    expect running(lh) is some(actor) and actor.last_session == 1 and not actor.has_data
    expect Cast.everyone().size == 2 and living().size == 2 and statuses(host) == []
  })
}

test "a session that's finished, canceled and exited at once leaves the next a fresh program"
    with scenarios {
  with_slow_programs(host => {
    choose(host, "BA")
    Cast.afflict(ba, :lingers)
    simulate(only: [], () => {
      _ = tasks.all(
        () => {
          _ = tasks.sleep(1ms * Sim.below(4))
          host.type_text("cancel\nchoose BA\n")
        },
        () => {
          cue(ba, "done 1\nwiped 1")
          _ = tasks.sleep(1ms * Sim.below(4))
          cue(ba, "exit")
        },
      )
      wait(1.5s)
    })

    expect host.stdout().count(`"ended"`) == 1 and statuses(host) == ["on_request", "ready"]
    expect unwiped_sessions() == [1, 2]
  })
}
