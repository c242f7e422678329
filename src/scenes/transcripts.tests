// The host's exact output for a whole input, on a kiosk whose programs are never ready.
import json
import server/scenarios { CommandResult, run_command, write_file }
import ../config { Airline, Config }
import ../rig/machine { arguments, on_machine }
import ../rig/samples { both_printers }
import ../rig/simple_programs { silent_program }

const british = Airline {
  code: "BA",
  name: "British Airways",
  memory_mb: 100,
  services: [:check_in, :bag_tags],
}

const lufthansa = Airline { ..british, code: "LH", name: "Lufthansa" }

const one_airline = Config { memory_mb: 100, airlines: [british] }
const two_airlines = Config { memory_mb: 200, airlines: [british, lufthansa] }

fn run_host(input: Str, setup: Config = one_airline, board: Str = "[]") -> CommandResult {
  var ended = CommandResult {}
  on_machine(setup, silent_program, () => {
    write_file("board.json", board)
    ended = run_command(arguments, input)
  })

  expect ended.exit_code == 0
  ended
}

// These spell out the expected lines, and share nothing with the host's own wording.
fn entry(airline: Airline, services: [Text], status: Str = "on_request") -> Text {
  `{"code":"`
    + airline.code
    + `","name":"`
    + airline.name
    + `","status":"`
    + status
    + `","services":`
    + json.encode(copy services)
    + "}"
}

fn menu(entries: [Text]) -> Text { `{"event":"menu","airlines":[` + entries.join(",") + "]}\n" }

// Returns a menu on which every airline has these services.
fn menu_with(services: [Text], setup: Config = one_airline) -> Text {
  menu(setup.airlines.map(airline => entry(airline, services)))
}

fn waiting(code: Str) -> Text { `{"event":"waiting","airline":"` + code + "\"}\n" }

fn refused(code: Str, reason: Str) -> Text {
  `{"event":"refused","airline":"` + code + `","reason":"` + reason + "\"}\n"
}

fn canceled_choice(code: Str) -> Text { waiting(code) + refused(code, "canceled") }

test "outside a warning, `continue` is just a touch" with scenarios {
  (input, answers) = each(
    ("continue\n", ""),
    (
      "choose BA\ncontinue\nchoose BA\ncancel\ncontinue\n",
      waiting("BA") + refused("BA", "busy") + refused("BA", "canceled"),
    ),
  )
  expect run_host(input).stdout == menu_with(["check_in"]) + answers
}

test "a report on a job that isn't open changes nothing" with scenarios {
  input = "printed 1\ntaken 1\nchoose BA\nfailed 2\nretracted 0\ncancel\nup tag_printer\n"
  expect run_host(input, Config { ..one_airline, watched_printers: both_printers }).stdout
    == menu_with(["check_in"]) + canceled_choice("BA") + menu_with(["check_in", "bag_tags"])
}

test "a single-use airline is listed and chosen like any other" with scenarios {
  setup = Config { memory_mb: 200, airlines: [Airline { ..british, single_use: true }] }
  expect run_host("choose BA\ncancel\nup tag_printer\n", setup).stdout
    == menu_with(["check_in"]) + canceled_choice("BA") + menu_with(["check_in", "bag_tags"])
}

test "every airline is listed, and the last can be chosen" with scenarios {
  expect run_host("choose LH\ncancel\n", two_airlines).stdout
    == menu_with(["check_in"], two_airlines) + canceled_choice("LH")
}

test "choices are answered while their programs are still starting" with scenarios {
  expect run_host("choose BA\nchoose LH\ncancel\nup tag_printer\n", two_airlines).stdout
    == menu_with(["check_in"], two_airlines)
      + waiting("BA")
      + refused("LH", "busy")
      + refused("BA", "canceled")
      + menu_with(["check_in", "bag_tags"], two_airlines)
}

test "choices are answered while their programs are being evicted" with scenarios {
  input = "choose BA\ncancel\nchoose LH\ncancel\nchoose BA\ncancel\n"
  expect run_host(input, Config { ..two_airlines, memory_mb: 100 }).stdout
    == menu_with(["check_in"], two_airlines)
      + canceled_choice("BA")
      + canceled_choice("LH")
      + canceled_choice("BA")
}

test "a line behind an empty one is acted on" with scenarios {
  expect run_host("touch\n\nup tag_printer\n").stdout
    == menu_with(["check_in"]) + menu_with(["check_in", "bag_tags"])
}

test "a line behind a thousand others is acted on" with scenarios {
  expect run_host("choose BA\n{"touch\n".repeat(1000)}cancel\n").stdout
    == menu_with(["check_in"]) + canceled_choice("BA")
}

test "a line may end with CR LF, and one with no ending is dropped" with scenarios {
  expect run_host("choose BA\r\ncancel\r\nup tag_printer").stdout
    == menu_with(["check_in"]) + canceled_choice("BA")
}

test "an unknown airline or device gets no answer, nor does a scan or a cancel outside a session"
    with scenarios {
  ended = run_host("choose ZZ\nup toaster\nscan DOE/JO\ncancel\n")
  expect ended.stdout == menu_with(["check_in"]) and ended.stderr.contains("ignoring")
}

test "an airline can be chosen though the board is damaged from the start" with scenarios {
  expect run_host("choose BA\ncancel\n", board: `[{"airline":"BA","depa`).stdout
    == menu_with(["check_in"]) + canceled_choice("BA")
}

const qantas = Airline {
  code: "QF",
  name: "Qantas",
  memory_mb: 100,
  services: [:bag_tags, :boarding_pass, :passport_check, :check_in],
}

const air_france = Airline { code: "AF", name: "Air France", memory_mb: 100, services: [:bag_tags] }

const mixed_services = Config { memory_mb: 100, airlines: [qantas, air_france] }

fn menu_without_tags(qantas_services: [Text]) -> Text {
  menu([entry(qantas, qantas_services), entry(air_france, [], "unavailable")])
}

test "an airline that only has bag tags is unavailable until their printer is up" with scenarios {
  expect run_host("choose AF\nup tag_printer\n", mixed_services).stdout
    == menu_without_tags(["check_in"])
      + refused("AF", "unavailable")
      + menu([entry(qantas, ["bag_tags", "check_in"]), entry(air_france, ["bag_tags"])])
}

test "a device adds its service in the config's order, and a report that changes nothing is silent"
    with scenarios {
  (input, service) = each(
    ("down tag_printer\nup scanner\n", "passport_check"),
    ("up pass_printer\nup pass_printer\n", "boarding_pass"),
  )
  expect run_host(input, mixed_services).stdout
    == menu_without_tags(["check_in"]) + menu_without_tags([service, "check_in"])
}
