// A device that fails is neither offered nor used.
import server/scenarios { wait }
import ../rig/cast { Actors, Cast, cue, heard }
import ../rig/fake_panel { Panel }
import ../rig/machine { on_machine, start_host, with_cast }
import ../rig/samples { ba }

with Cast = Actors {}

test "a printer that fails leaves the menu and the session" with scenarios {
  on_machine(() => {
    var panel = Panel { host: start_host() }
    expect not panel.menu().contains("bag_tags")
    _ = panel.send("up tag_printer\nchoose QF", then: 1s)
    expect panel.menu().contains("bag_tags")
    expect panel.send("down tag_printer\nscan DOE", then: 1s) == []
    expect not panel.menu().contains("bag_tags")
    expect panel.has_logged(`"services 1 check_in"`) and panel.has_logged("refused 1 tag_printer")
  })
}

test "bag tags leave the menu, whatever comes before `down tag_printer`" with scenarios {
  (line, count) = each(("", 1), ("touch", 1000), ("", 130_000), ("nonsense", 1), ("a\rb", 1))
  on_machine(() => {
    var panel = Panel { host: start_host() }
    between = "{line}\n".repeat(count)
    expect panel.send("up tag_printer\n{between}down tag_printer\nchoose AF\nchoose AF", then: 1s)
      == List.filled(2, "refused AF unavailable")
    expect not panel.menu().contains("bag_tags")
  })
}

test "a tag isn't accepted when the news that its printer failed is already waiting"
    with scenarios {
  with_cast(host => {
    host.type_text("up tag_printer\nchoose BA\n")
    wait(1s)
    host.signal(:stop)
    host.type_text("down tag_printer\n")
    wait(1s)
    cue(ba, "print 1 tag_printer LHR")
    wait(1s)
    host.signal(:cont)
    wait(1s)
    expect heard(ba) == ["refused 1 tag_printer"]
  })
}

test "a print job is judged by all that the panel has said by then" with scenarios {
  said = List.filled_by(2, _ => each("touch", "cancel", "up tag_printer", "down tag_printer"))
  with_cast(host => {
    host.type_text("up tag_printer\nchoose BA\n")
    wait(1s)
    host.signal(:stop)
    for line in said { host.type_text("{line}\n") }
    cue(ba, "print 1 tag_printer LHR\ndone 1")
    wait(1s)
    host.signal(:cont)
    wait(1s)
    is_down = said.last_where(line => line.ends_with("printer")) == "down tag_printer"
    expect host.stdout().contains("LHR") == (not is_down and not said.has("cancel"))
    expect host.stdout().contains(if said.has("cancel") { "canceled" } else { "finished" })
  })
}
