// How the command starts and ends. Each subject in between has a file in src/scenes/.
import sim
import unix
import server/scenarios { run_command, wait, write_file }
import ./rig/cast { Actors, Cast, cue, living }
import ./rig/fake_panel { Panel }
import ./rig/machine { arguments, on_machine, start_host, with_cast }
import ./rig/samples { ba }

with Cast = Actors {}

fn expect_refusal(named: Str, command_line: Str = arguments) {
  refused = run_command(command_line)
  expect refused.exit_code == 2 and refused.stdout == "" and refused.stderr.contains(named)
}

test "the host doesn't start without a launcher" with scenarios {
  on_machine(() => expect_refusal("launcher", "--config kiosk.json --board board.json"))
}

test "an airline that needs more memory than the kiosk has stops the host from starting"
    with scenarios {
  on_machine(() => {
    airline = `{"code":"BA","name":"British","memory_mb":101,"services":["check_in","bag_tags"]}`
    write_file("kiosk.json", `{"memory_mb":100,"airlines":[` + airline + "]}")
    expect_refusal("memory")
  })
}

test "a bad config stops the host from starting" with scenarios {
  on_machine(() => {
    write_file("kiosk.json", `{"memory_mb": 1, "airlines": [], "secnods": {}}`)
    expect_refusal("secnods")
  })
}

test "a bad list of watched printers, or no time for paper, stops the host from starting"
    with scenarios {
  (setting, named) = each(
    (`"watched_printers": ["scanner"]`, "kiosk.json"),
    (`"watched_printers": ["tag_printer", "tag_printer"]`, "kiosk.json"),
    (`"watched_printers": [], "seconds": {"collect": 0}`, "collect"),
    (`"seconds": {"retract": 0}`, "retract"),
  )
  on_machine(() => {
    write_file("kiosk.json", `{"memory_mb": 1, "airlines": [], ` + setting + "}")
    expect_refusal(named)
  })
}

test "a `single_use` that isn't true or false stops the host from starting" with scenarios {
  value = each(`"yes"`, `"true"`, "1", "0", "null", "[]")
  on_machine(() => {
    airline = `{"code":"BA","name":"British","memory_mb":1,"services":[],"single_use":` + value
    write_file("kiosk.json", `{"memory_mb":1,"airlines":[` + airline + "}]}")
    expect_refusal("single_use")
  })
}

test "the host ends when the panel goes away, or at a signal" with scenarios {
  on_machine(() => {
    var panels = List.filled_by(3, _ => Panel { host: start_host() })
    for edit panel in panels { _ = panel.send("choose BA", then: 1s) }
    panels[0].host.close_input()
    panels[1].host.close_output()
    panels[1].host.type_text("cancel\n")
    panels[2].host.signal(:term)
    expect panels.map(panel => panel.host.wait_for_exit(5s)) is [some(0), some(1), some(143)]
  })
}

test "however the host ends, its programs are asked to stop and then killed" with scenarios {
  sim.set_max_delay(0ms)  // A flush allows a pipe no time, and a real one needs none.
  ending = each("input", "output", "term", "int", "hup")
  with_cast(host => {
    host.type_text("choose BA\n")
    wait(1s)
    Cast.afflict(ba, :lingers)
    match ending {
      "input" => host.close_input()
      "output" => {
        host.close_output()
        host.type_text("cancel\n")
      }
      else => host.signal(unix.SignalKind.from_name(ending) else panic("it names a signal"))
    }

    wait(1s)
    expect living().map(actor => actor.slot) == [ba] and host.exit_code() is none
    expect host.wait_for_exit(2s) is not none and living().is_empty()
  })
}

test "the last notices are sent, even if the panel's input ends in the same round" with scenarios {
  with_cast(host => {
    host.type_text("up tag_printer\nchoose BA\n")
    wait(1s)
    host.signal(:stop)
    cue(ba, "print 1 tag_printer LHR\ndone 1")
    host.close_input()
    wait(1s)
    host.signal(:cont)
    expect host.wait_for_exit(5s) == 0
    expect host.stdout().contains("LHR") and host.stdout().contains("finished")
  })
}
