import ./rig/samples { lh, sample_config }

fn parsed(line: Str) -> Event? { parse_event(line, sample_config()) }

expect parsed("choose LH") == :chosen(lh)
expect parsed("down tag_printer") == :device_down(:tag_printer)
expect parsed("scan M1DOE/JO   EABC123 ") == :scanned("M1DOE/JO   EABC123 ")
expect parsed("retracted 12") == :sensed(12, :retracted)

test "a panel's line that's malformed, or names something unknown, isn't an event" {
  expect parsed(each("", "choose", "choose ZZ", "up toaster", "touch twice", "scan")) is none
  expect parsed(each("taken", "taken it", "taken 1 2", "lost 1", "taken {"9".repeat(20)}")) is none
}

test "a notice is one line of JSON" {
  printer = Device.tag_printer
  (notice, line) = each(
    (Notice.waiting(Waiting { airline: "BA" }), `{"event":"waiting","airline":"BA"}`),
    (
      Notice.refused(Refused { airline: "BA", reason: :busy }),
      `{"event":"refused","airline":"BA","reason":"busy"}`,
    ),
    (
      Notice.began(Began { session: 3, airline: "BA" }),
      `{"event":"began","session":3,"airline":"BA"}`,
    ),
    (
      Notice.warning(Warning { session: 3, seconds_left: 15s }),
      `{"event":"warning","session":3,"seconds_left":15}`,
    ),
    (Notice.resumed(Resumed { session: 3 }), `{"event":"resumed","session":3}`),
    (
      Notice.print(Print { session: 3, printer, document: "LHR", job: none }),
      `{"event":"print","session":3,"printer":"tag_printer","document":"LHR"}`,
    ),
    (
      Notice.ended(Ended { session: 3, reason: :finished }),
      `{"event":"ended","session":3,"reason":"finished"}`,
    ),
    (
      Notice.retract(Sheet { job: 2, printer }),
      `{"event":"retract","job":2,"printer":"tag_printer"}`,
    ),
  )
  expect notice.line() == line + "\n"
}
