// The host's exact output for a whole input, on a kiosk whose programs are never ready.
import json
import server/scenarios { run_command, write_file }
import ../config { Airline, Config }
import ../rig/fake_panel { notices }
import ../rig/machine { arguments, on_machine }
import ../rig/samples { both_printers }
import ../rig/simple_programs { silent_program }
import ../services { Printer }

const british = Airline {
  code: "BA",
  name: "British Airways",
  memory_mb: 100,
  services: [:check_in, :bag_tags],
}

// Returns all that the host prints for this input, on a kiosk whose only program is never ready.
fn output_for(input: Str, watched_printers: [Printer] = []) -> Text {
  output_with(Config { memory_mb: 100, airlines: [british], watched_printers }, input)
}

fn output_with(setup: Config, input: Str) -> Text {
  var output = ""
  on_machine(setup, silent_program, () => {
    write_file("board.json", "[]")
    ended = run_command(arguments, input)
    expect ended.exit_code == 0
    output = ended.stdout
  })

  output
}

fn menu_with(services: [Text]) -> Text {
  `{"event":"menu","airlines":[{"code":"BA","name":"British Airways","status":"on_request",`
    + `"services":`
    + json.encode(copy services)
    + "}]}\n"
}

const waiting = `{"event":"waiting","airline":"BA"}` + "\n"
const busy = `{"event":"refused","airline":"BA","reason":"busy"}` + "\n"
const canceled = `{"event":"refused","airline":"BA","reason":"canceled"}` + "\n"

test "outside a warning, `continue` is just a touch" with scenarios {
  (input, notices) = each(
    ("continue\n", ""),
    ("choose BA\ncontinue\nchoose BA\ncancel\ncontinue\n", waiting + busy + canceled),
  )
  expect output_for(input) == menu_with(["check_in"]) + notices
}

test "a report on a job that isn't open changes nothing" with scenarios {
  input = "printed 1\ntaken 1\nchoose BA\nfailed 2\nretracted 0\ncancel\nup tag_printer\n"
  expect output_for(input, both_printers)
    == menu_with(["check_in"]) + waiting + canceled + menu_with(["check_in", "bag_tags"])
}

test "a single-use airline is listed and chosen like any other" with scenarios {
  setup = Config { memory_mb: 200, airlines: [Airline { ..british, single_use: true }] }
  expect output_with(setup, "choose BA\ncancel\nup tag_printer\n")
    == menu_with(["check_in"]) + waiting + canceled + menu_with(["check_in", "bag_tags"])
}

test "every airline is listed, and the last can be chosen" with scenarios {
  airlines = [british, Airline { ..british, code: "LH", name: "Lufthansa" }]
  entry = `{"code":"LH","name":"Lufthansa","status":"on_request","services":["check_in"]}`
  expect output_with(Config { memory_mb: 200, airlines }, "choose LH\ncancel\n")
    == menu_with(["check_in"]).replace("}]}", "},{entry}]}")
      + (waiting + canceled).replace("BA", "LH")
}

test "choices are answered while their programs are still starting, or being evicted"
    with scenarios {
  airlines = [british, Airline { ..british, code: "LH", name: "Lufthansa" }]
  entry = `{"code":"LH","name":"Lufthansa","status":"on_request","services":["check_in"]}`
  menu = menu_with(["check_in"]).replace("}]}", "},{entry}]}")
  expect output_with(
    Config { memory_mb: 200, airlines },
    "choose BA\nchoose LH\ncancel\nup tag_printer\n",
  )
    == menu
      + waiting
      + busy.replace("BA", "LH")
      + canceled
      + menu.replace(`"check_in"`, `"check_in","bag_tags"`)

  visit = waiting + canceled
  input = "choose BA\ncancel\nchoose LH\ncancel\nchoose BA\ncancel\n"
  expect output_with(Config { memory_mb: 100, airlines }, input)
    == menu + visit + visit.replace("BA", "LH") + visit
}

test "a line behind an empty one is acted on" with scenarios {
  expect output_for("touch\n\nup tag_printer\n")
    == menu_with(["check_in"]) + menu_with(["check_in", "bag_tags"])
}

test "a line behind a thousand others is acted on" with scenarios {
  expect output_for("choose BA\n{"touch\n".repeat(1000)}cancel\n")
    == menu_with(["check_in"]) + waiting + canceled
}
