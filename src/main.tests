// These tests run the real main on a simulated machine. They play the panel, and
// `scan_driven_program` plays each airline.
import json
import server/scenarios { run_command, wait, write_file }
import ./config { Airline, Timing }
import ./rig/fake_panel { Panel }
import ./rig/machine { arguments, on_machine, post_board, start_host }
import ./rig/samples { both_printers, sample_config }
import ./rig/simple_programs { scan_driven_program, silent_program }
import ./services { Printer }

fn Panel.routine_restarts(self) -> Int { @host.stderr().count("due for a routine restart") }

test "a passenger chooses an airline, scans, gets a tag and finishes" with scenarios {
  on_machine(() => {
    var panel = Panel { host: start_host() }
    expect panel.send("up tag_printer\nchoose QF", then: 1s) == ["waiting QF", "began 1 QF"]
    expect panel.send("scan DOE", then: 1s) == ["print 1 tag_printer DOE"]
    expect panel.send("scan finish", then: 1s) == ["ended 1 finished"]
    expect panel.send("scan DOE\nscna DOE", then: 1s) == []
    expect panel.has_logged("begin 1 check_in bag_tags") and panel.has_logged("accepted 1")
    expect panel.has_logged("panel: ignoring a line") and not panel.has_logged("DOE")
  })
}

test "a printer that fails leaves the menu and the session" with scenarios {
  on_machine(() => {
    var panel = Panel { host: start_host() }
    expect not panel.menu().contains("bag_tags")
    _ = panel.send("up tag_printer\nchoose QF", then: 1s)
    expect panel.menu().contains("bag_tags")
    expect panel.send("down tag_printer\nscan DOE", then: 1s) == []
    expect not panel.menu().contains("bag_tags")
    expect panel.has_logged(`"services 1 check_in"`) and panel.has_logged("refused 1 tag_printer")
  })
}

test "an abandoned session is warned and then ended" with scenarios {
  on_machine(() => {
    var panel = Panel { host: start_host() }
    _ = panel.send("choose BA", then: 1s)
    expect panel.watch(45s) == ["warning 1 15"]
    expect panel.send("continue", then: 1s) == ["resumed 1"]
    expect panel.watch(58s) == ["warning 1 15"]
    expect panel.watch(2s) == ["ended 1 abandoned"]
  })
}

test "a stranger can't take over a session during its warning" with scenarios {
  on_machine(() => {
    var panel = Panel { host: start_host() }
    _ = panel.send("up tag_printer\nchoose BA", then: 1s)
    expect panel.watch(45s) == ["warning 1 15"]
    expect panel.send("touch\nscan STRANGER\nchoose LH", then: 1s) == ["refused LH busy"]
    expect panel.watch(12.5s) == []
    expect panel.watch(1.5s) == ["ended 1 abandoned"]
  })
}

test "a program that won't wipe is dead before the next session" with scenarios {
  on_machine(() => {
    var panel = Panel { host: start_host() }
    _ = panel.send("choose BA", then: 1s)
    expect panel.send("scan hoard\ncancel\nchoose LH", then: 1s)
      == ["ended 1 canceled", "waiting LH"]
    expect panel.watch(3s) == []
    expect panel.watch(2s) == ["began 2 LH"]
    expect panel.has_logged("BA: stopped\nLH: session 2 began")
  })
}

test "a program that crashes or freezes loses its session, and comes back" with scenarios {
  fault = each("crash", "freeze")
  on_machine(() => {
    var panel = Panel { host: start_host() }
    _ = panel.send("choose BA", then: 1s)
    expect panel.send("scan {fault}", then: 1s) + panel.watch(20s) == ["ended 1 program_failed"]
    expect panel.send("choose BA", then: 1s) == ["waiting BA", "began 2 BA"]
  })
}

test "the host ends when the panel goes away, or at a signal" with scenarios {
  on_machine(() => {
    var panels = List.filled_by(3, _ => Panel { host: start_host() })
    for edit panel in panels { _ = panel.send("choose BA", then: 1s) }
    panels[0].host.close_input()
    panels[1].host.close_output()
    panels[1].host.type_text("cancel\n")
    panels[2].host.signal(:term)
    expect panels.map(panel => panel.host.wait_for_exit(5s)) is [some(0), some(1), some(143)]
  })
}

test "a bad config stops the host from starting" with scenarios {
  on_machine(() => {
    write_file("kiosk.json", `{"memory_mb": 1, "airlines": [], "secnods": {}}`)
    refused = run_command(arguments)
    expect refused.exit_code == 2 and refused.stdout == "" and refused.stderr.contains("secnods")
  })
}

test "so does a bad list of watched printers, or no time for paper" with scenarios {
  (setting, named) = each(
    (`"watched_printers": ["scanner"]`, "kiosk.json"),
    (`"watched_printers": ["tag_printer", "tag_printer"]`, "kiosk.json"),
    (`"watched_printers": [], "seconds": {"collect": 0}`, "collect"),
    (`"seconds": {"retract": 0}`, "retract"),
  )
  on_machine(() => {
    write_file("kiosk.json", `{"memory_mb": 1, "airlines": [], ` + setting + "}")
    refused = run_command(arguments)
    expect refused.exit_code == 2 and refused.stdout == "" and refused.stderr.contains(named)
  })
}

test "so does a `single_use` that isn't true or false" with scenarios {
  value = each(`"yes"`, `"true"`, "1", "0", "null", "[]")
  on_machine(() => {
    airline = `{"code":"BA","name":"British","memory_mb":1,"services":[],"single_use":` + value
    write_file("kiosk.json", `{"memory_mb":1,"airlines":[` + airline + "}]}")
    refused = run_command(arguments)
    expect refused.exit_code == 2 and refused.stdout == "" and refused.stderr.contains("single_use")
  })
}

test "the loaded programs follow the board and the clock" with scenarios {
  on_machine(() => {
    post_board([("BA", 1h), ("LH", 2h)])
    panel = Panel { host: start_host() }
    expect panel.ready_airlines() == "BA LH"
    post_board([("QF", 31m), ("LH", 2h)])
    wait(6s)
    expect panel.ready_airlines() == "QF"
    wait(1m)
    expect panel.ready_airlines() == "LH"
  })
}

test "a damaged board leaves the last good one in use" with scenarios {
  on_machine(() => {
    post_board([("BA", 1h), ("LH", 3h + 1m)])
    panel = Panel { host: start_host() }
    write_file("board.json", `[{"airline": "QF", "depa`)
    wait(70s)
    expect panel.ready_airlines() == "BA LH" and panel.host.stderr().count("board: ") == 1
    post_board([("QF", 1h)])
    wait(6s)
    expect panel.ready_airlines() == "QF"
  })
}

test "bad rows are skipped, unless the board has no others" with scenarios {
  on_machine(() => {
    flight = `{"airline":"QF","canceled":null,"departs":"` + "{Clock.now() + 2h}" + `"}`
    bad_rows = `{"airline":"ZZ","departs":"TBA"},{"airline":"BA"},7`
    write_file("board.json", "[{flight},{bad_rows}]")
    panel = Panel { host: start_host() }
    wait(20s)
    expect panel.ready_airlines() == "QF" and panel.has_logged("board: skipped 3 rows")
    expect panel.host.stderr().count("board: ") == 1

    write_file("board.json", "[7]")
    wait(70s)
    expect panel.ready_airlines() == "QF" and panel.has_logged("keeping the flights")

    write_file("board.json", "[]")
    wait(20s)
    expect panel.ready_airlines() == "" and panel.has_logged("board: skipped 0 rows")
    expect panel.host.stderr().count("skipped") == 2
  })
}

test "a board whose disk has hung doesn't hold up a passenger" with scenarios {
  on_machine(() => {
    post_board([("BA", 1h)])
    var panel = Panel { host: start_host() }
    scenarios.set_disk_fault(:stalled("board.json"))
    wait(6s)
    expect panel.send("choose BA", then: 1s) == ["waiting BA", "began 1 BA"]
    scenarios.set_disk_fault(:ok)
  })
}

test "a session carries on while the board, a device and a second choice all compete"
    with scenarios {
  on_machine(() => {
    post_board([("BA", 1h), ("LH", 1h)])
    var panel = Panel { host: start_host() }
    _ = panel.send("choose BA", then: 1s)
    post_board([("QF", 1h)])
    wait(3s)  // The panel's lines now arrive with the next poll, and with both programs' pings.
    expect panel.send("up tag_printer\nchoose QF\nscan DOE", then: 1s) + panel.watch(30s)
      == ["refused QF busy", "print 1 tag_printer DOE"]
    expect panel.ready_airlines() == "BA LH"
    _ = panel.send("scan finish", then: 1s)
    wait(61s)
    expect panel.ready_airlines() == "QF"
  })
}

fn updated_program() -> u8 {
  if (io.read_text("update") catch _ { return 2 }) == "bad" { 1 } else { scan_driven_program() }
}

test "after a bad update, routine restarts take down one airline at a time" with scenarios {
  is_mended = each(false, true)
  seconds = Timing { routine_restart: 60s, gap: 1s }
  on_machine(Config { ..sample_config(), memory_mb: 900, seconds }, updated_program, () => {
    post_board([("BA", 1h), ("LH", 1h), ("QF", 1h)])
    write_file("update", "good")
    panel = Panel { host: start_host() }
    wait(29s)
    write_file("update", "bad")
    wait(33s)
    expect panel.ready_airlines() == "LH QF" and panel.routine_restarts() == 1

    if is_mended {
      write_file("update", "good")
      wait(2.5s)
      expect panel.ready_airlines() == "LH QF" and panel.routine_restarts() == 1
      wait(1.5s)
      expect panel.ready_airlines() == "BA LH QF" and panel.routine_restarts() == 3
    } else {
      wait(56.5s)
      expect panel.ready_airlines() == "LH QF" and panel.routine_restarts() == 1
      wait(1.5s)
      expect panel.ready_airlines() == "QF" and panel.routine_restarts() == 2
    }
  })
}

const british = Airline {
  code: "BA",
  name: "British Airways",
  memory_mb: 100,
  services: [:check_in, :bag_tags],
}

// Returns all that the host prints for this input, on a kiosk whose only program is never ready.
fn output_for(input: Str, watched_printers: [Printer] = []) -> Text {
  output_with(Config { memory_mb: 100, airlines: [british], watched_printers }, input)
}

fn output_with(setup: Config, input: Str) -> Text {
  var output = ""
  on_machine(setup, silent_program, () => {
    write_file("board.json", "[]")
    ended = run_command(arguments, input)
    expect ended.exit_code == 0
    output = ended.stdout
  })

  output
}

fn menu_with(services: [Text]) -> Text {
  `{"event":"menu","airlines":[{"code":"BA","name":"British Airways","status":"on_request",`
    + `"services":`
    + json.encode(copy services)
    + "}]}\n"
}

const waiting = `{"event":"waiting","airline":"BA"}` + "\n"
const busy = `{"event":"refused","airline":"BA","reason":"busy"}` + "\n"
const canceled = `{"event":"refused","airline":"BA","reason":"canceled"}` + "\n"

test "outside a warning, `continue` is just a touch" with scenarios {
  (input, notices) = each(
    ("continue\n", ""),
    ("choose BA\ncontinue\nchoose BA\ncancel\ncontinue\n", waiting + busy + canceled),
  )
  expect output_for(input) == menu_with(["check_in"]) + notices
}

test "a report on a job that isn't open changes nothing" with scenarios {
  input = "printed 1\ntaken 1\nchoose BA\nfailed 2\nretracted 0\ncancel\nup tag_printer\n"
  expect output_for(input, both_printers)
    == menu_with(["check_in"]) + waiting + canceled + menu_with(["check_in", "bag_tags"])
}

test "a single-use airline is listed and chosen like any other" with scenarios {
  setup = Config { memory_mb: 200, airlines: [Airline { ..british, single_use: true }] }
  expect output_with(setup, "choose BA\ncancel\nup tag_printer\n")
    == menu_with(["check_in"]) + waiting + canceled + menu_with(["check_in", "bag_tags"])
}

test "so are those that aren't single use" with scenarios {
  airlines = [british, Airline { ..british, code: "LH", name: "Lufthansa" }]
  entry = `{"code":"LH","name":"Lufthansa","status":"on_request","services":["check_in"]}`
  expect output_with(Config { memory_mb: 200, airlines }, "choose LH\ncancel\n")
    == menu_with(["check_in"]).replace("}]}", "},{entry}]}")
      + (waiting + canceled).replace("BA", "LH")
}

test "choices are answered while their programs are still starting, or being evicted"
    with scenarios {
  airlines = [british, Airline { ..british, code: "LH", name: "Lufthansa" }]
  entry = `{"code":"LH","name":"Lufthansa","status":"on_request","services":["check_in"]}`
  menu = menu_with(["check_in"]).replace("}]}", "},{entry}]}")
  expect output_with(
    Config { memory_mb: 200, airlines },
    "choose BA\nchoose LH\ncancel\nup tag_printer\n",
  )
    == menu
      + waiting
      + busy.replace("BA", "LH")
      + canceled
      + menu.replace(`"check_in"`, `"check_in","bag_tags"`)

  visit = waiting + canceled
  input = "choose BA\ncancel\nchoose LH\ncancel\nchoose BA\ncancel\n"
  expect output_with(Config { memory_mb: 100, airlines }, input)
    == menu + visit + visit.replace("BA", "LH") + visit
}

test "a line behind an empty one is acted on" with scenarios {
  expect output_for("touch\n\nup tag_printer\n")
    == menu_with(["check_in"]) + menu_with(["check_in", "bag_tags"])
}

test "so is one behind a thousand others" with scenarios {
  expect output_for("choose BA\n{"touch\n".repeat(1000)}cancel\n")
    == menu_with(["check_in"]) + waiting + canceled
}

test "bag tags leave the menu, whatever comes before `down tag_printer`" with scenarios {
  (line, count) = each(("", 1), ("touch", 1000), ("", 130_000), ("nonsense", 1), ("a\rb", 1))
  on_machine(() => {
    var panel = Panel { host: start_host() }
    between = "{line}\n".repeat(count)
    expect panel.send("up tag_printer\n{between}down tag_printer\nchoose AF\nchoose AF", then: 1s)
      == List.filled(2, "refused AF unavailable")
    expect not panel.menu().contains("bag_tags")
  })
}
