// A passenger who walks away is warned, and may answer.
import server/scenarios { move_clock, wait }
import ../config { Timing }
import ../rig/cast { Actors, Cast, heard, living, running }
import ../rig/fake_panel { Panel, notices }
import ../rig/machine { on_machine, start_host, with_cast }
import ../rig/samples { ba }

with Cast = Actors {}

test "an abandoned session is warned and then ended" with scenarios {
  on_machine(() => {
    var panel = Panel { host: start_host() }
    _ = panel.send("choose BA", then: 1s)
    expect panel.watch(45s) == ["warning 1 15"]
    expect panel.send("continue", then: 1s) == ["resumed 1"]
    expect panel.watch(58s) == ["warning 1 15"]
    expect panel.watch(2s) == ["ended 1 abandoned"]
  })
}

test "an abandoned session is wiped, and its program carries on" with scenarios {
  with_cast(host => {
    host.type_text("choose BA\n")
    wait(11.9s)
    expect running(ba)?.has_data == true
    wait(0.5s)
    expect running(ba)?.has_data == false
    wait(10s)
    expect Cast.everyone().size == 2 and living().size == 2
  })
}

test "a stranger can't take over a session during its warning" with scenarios {
  on_machine(() => {
    var panel = Panel { host: start_host() }
    _ = panel.send("up tag_printer\nchoose BA", then: 1s)
    expect panel.watch(45s) == ["warning 1 15"]
    expect panel.send("touch\nscan STRANGER\nchoose LH", then: 1s) == ["refused LH busy"]
    expect panel.watch(12.5s) == []
    expect panel.watch(1.5s) == ["ended 1 abandoned"]
  })
}

test "a touch, a scan and a choice leave a warned session to end on time" with scenarios {
  with_cast(Timing { idle: 2s, warning: 3s }, host => {
    host.type_text("choose BA\n")
    wait(3s)
    host.type_text("touch\nscan STRANGER\nchoose LH\n")
    wait(1.9s)
    expect notices(host) == ["waiting BA", "began 1 BA", "warning 1 3", "refused LH busy"]
    wait(0.6s)
    expect notices(host)[4..] == ["ended 1 abandoned"]
    expect heard(ba) == []
  })
}

test "a scan that's right behind `continue` reaches the session" with scenarios {
  with_cast(Timing { idle: 2s, warning: 3s }, host => {
    host.type_text("choose BA\n")
    wait(3s)
    host.type_text("continue\nscan DOE\n")
    wait(1.9s)
    expect notices(host) == ["waiting BA", "began 1 BA", "warning 1 3", "resumed 1"]
    expect heard(ba) == ["scan 1 DOE"]
    wait(0.4s)
    expect notices(host)[4..] == ["warning 1 3"]
  })
}

test "setting the machine's date moves no deadline" with scenarios {
  change = each(24h, -24h)
  with_cast(host => {
    host.type_text("choose BA\n")
    wait(1s)
    move_clock(change)
    wait(6.5s)
    expect not host.stdout().contains("warning")
    wait(5s)
    expect host.stdout().contains("abandoned")
  })
}
