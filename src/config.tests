const sample = `{"memory_mb": 512, "seconds": {"idle": 1.5}, "airlines": [`
  + `{"code": "BA", "name": "British", "memory_mb": 256, "services": ["check_in"]},`
  + `{"code": "U2", "name": "easyJet", "memory_mb": 512, "services": ["bag_tags"]}]}`

// Returns what's wrong with the sample once a piece of it is replaced.
fn complaint(piece: Str, replacement: Str) -> Text {
  _ = json.decode_strict<Config>(sample.replace(piece, replacement)) catch e { return "{e}" }
  "accepted"
}

test "a time that's left out has its default" {
  config = json.decode_strict<Config>(sample)
  expect config.seconds == Timing { idle: 1.5s }
  expect config.slot_of("U2") == 1 and config.slot_of("LH") is none
}

test "the defaults are those in README.md" {
  listed = `"idle": 45, "warning": 15, "wipe": 5, "start": 30, "wait": 60, "ping": 5, "pong": 10,`
    + `"gap": 60, "routine_restart": 14400, "check_in_opens": 10800, "check_in_closes": 1800,`
    + `"board_poll": 5, "collect": 20, "retract": 10`
  expect json.decode_strict<Config>(sample.replace(`"idle": 1.5`, listed)).seconds == Timing {}
}

test "a config that can't work is refused" {
  expect complaint("256", "513").contains("more memory than the kiosk has")
  expect complaint("256", "0").contains("memory_mb")
  expect complaint("U2", "BA").contains("the same code")
  expect complaint("U2", each("", "-x", "U 2", "u2")).contains("capital letters and digits")
  expect complaint("1.5", each("0", "-1")).contains("more than 0 seconds")
  expect complaint("idle", "check_in_opens").contains("open before it closes")
  expect complaint(`"bag_tags"`, `"bag_tags", "bag_tags"`).contains("listed twice")
}

test "no printer is watched unless it's listed, and only printers are, once each" {
  expect json.decode_strict<Config>(sample).watched_printers == []
  (printers, answer) = each(
    (`[]`, "accepted"),
    (`["tag_printer", "pass_printer"]`, "accepted"),
    (`["scanner"]`, "must be a printer"),
    (`["toaster"]`, "watched_printers"),
    (`["tag_printer", "pass_printer", "tag_printer"]`, "listed twice"),
  )
  expect complaint(`"seconds"`, `"watched_printers": ` + printers + `, "seconds"`).contains(answer)
}

test "an airline is single use only if it says so" {
  (setting, is_single_use) =
    each(("", false), (`, "single_use": false`, false), (`, "single_use": true`, true))
  config = json.decode_strict<Config>(sample.replace("256", "256{setting}"))
  expect config.airlines.map(airline => airline.single_use) == [is_single_use, false]
}
