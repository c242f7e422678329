import ./rig/samples { lh, sample_config }

fn parsed(line: Str) -> Event? { parse_event(line, sample_config()) }

expect parsed("choose LH") == :chosen(lh)
expect parsed("down tag_printer") == :device_down(:tag_printer)
expect parsed("scan M1DOE/JO   EABC123 ") == :scanned("M1DOE/JO   EABC123 ")
expect parsed("retracted 12") == :sensed(12, :retracted)

test "other lines aren't events" {
  expect parsed(each("", "choose", "choose ZZ", "up toaster", "touch twice", "scan")) is none
  expect parsed(each("taken", "taken it", "taken 1 2", "lost 1", "taken {"9".repeat(20)}")) is none
}

test "a notice is one line of JSON" {
  expect Notice.warning(Warning { session: 3, seconds_left: 15s }).line()
    == `{"event":"warning","session":3,"seconds_left":15}` + "\n"
}
