// These tests run the real main with a Cast of programs, and look at what happens to the processes.
import json
import server/scenarios { HostProcess, start_command, wait, write_file }
import ./cast { Actors, Cast, cue, living, perform, running }
import ./config { Config, Timing }
import ./main as command
import ./samples { ba, lh, sample_config }
import ./scenes { arguments, post_board }

pub const timing = Timing {
  idle: 8s,
  warning: 4s,
  wipe: 3s,
  ping: 2s,
  pong: 3s,
  gap: 6s,
  routine_restart: 40s,
}

with Cast = Actors {}

// The scene starts with BA and LH loaded.
pub fn with_cast(scene: fn(HostProcess)) {
  scenarios.run(command.main, autostart: false, other_programs: _ => perform(), () => {
    write_file("kiosk.json", json.encode(Config { ..sample_config(), seconds: timing }))
    post_board([("BA", 1h), ("LH", 2h)])
    host = start_command(arguments)
    wait(1s)
    scene(host)
  })
}

test "an abandoned session is wiped, and its program carries on" with scenarios {
  with_cast(host => {
    host.type_text("choose BA\n")
    wait(11.9s)
    expect running(ba)?.has_data == true
    wait(0.5s)
    expect running(ba)?.has_data == false
    wait(10s)
    expect Cast.everyone().size == 2 and living().size == 2
  })
}

test "a routine restart replaces each process, and waits for the passenger" with scenarios {
  with_cast(host => {
    host.type_text("choose BA\n")
    for _ in 0..10 {
      wait(5s)
      host.type_text("touch\n")
    }

    cue(ba, "done 1")
    wait(5.9s)
    expect Cast.everyone().map(actor => actor.is_alive()) == [true, true]
    wait(1s)
    expect Cast.everyone().map(actor => (actor.slot, actor.is_alive()))
      == [(ba, false), (lh, false), (ba, true), (lh, true)]
  })
}

test "an answer to the warning counts, even if the host was held up before reading it"
    with scenarios {
  ahead = each("", "up scanner\n", "nonsense\n")
  held_up = each(3s, 5s, 20s)
  with_cast(host => {
    host.type_text("choose BA\n")
    wait(10s)
    expect host.stdout().contains("warning")
    host.signal(:stop)
    host.type_text("{ahead}touch\n")
    wait(held_up)
    host.signal(:cont)
    wait(1s)
    expect host.stdout().contains("resumed") and not host.stdout().contains("ended")
  })
}
