// How a session begins and ends, and how it's cleared before the next.
import sim
import tasks
import server/scenarios { wait }
import ../rig/cast { Actors, Cast, Fault, cue, heard, living, running }
import ../rig/fake_panel { Panel }
import ../rig/machine { on_machine, post_board, start_host, with_cast }
import ../rig/samples { ba }

with Cast = Actors {}

test "a passenger chooses an airline, scans, gets a tag and finishes" with scenarios {
  on_machine(() => {
    var panel = Panel { host: start_host() }
    expect panel.send("up tag_printer\nchoose QF", then: 1s) == ["waiting QF", "began 1 QF"]
    expect panel.send("scan DOE", then: 1s) == ["print 1 tag_printer DOE"]
    expect panel.send("scan finish", then: 1s) == ["ended 1 finished"]
    expect panel.send("scan DOE\nscna DOE", then: 1s) == []
    expect panel.has_logged("begin 1 check_in bag_tags") and panel.has_logged("accepted 1")
    expect panel.has_logged("panel: ignoring a line") and not panel.has_logged("DOE")
  })
}

test "a scan that's right behind a choice reaches its session" with scenarios {
  with_cast(host => {
    host.type_text("choose BA\nscan DOE\n")
    wait(1s)
    expect heard(ba) == ["scan 1 DOE"]
  })
}

test "a program that won't wipe is dead before the next session" with scenarios {
  on_machine(() => {
    var panel = Panel { host: start_host() }
    _ = panel.send("choose BA", then: 1s)
    expect panel.send("scan hoard\ncancel\nchoose LH", then: 1s)
      == ["ended 1 canceled", "waiting LH"]
    expect panel.watch(3s) == []
    expect panel.watch(2s) == ["began 2 LH"]
    expect panel.has_logged("BA: stopped\nLH: session 2 began")
  })
}

test "a program that crashes or freezes loses its session, and comes back" with scenarios {
  fault = each("crash", "freeze")
  on_machine(() => {
    var panel = Panel { host: start_host() }
    _ = panel.send("choose BA", then: 1s)
    expect panel.send("scan {fault}", then: 1s) + panel.watch(20s) == ["ended 1 program_failed"]
    expect panel.send("choose BA", then: 1s) == ["waiting BA", "began 2 BA"]
  })
}

test "a session that ends in three ways at once ends once, and is cleared first" with scenarios {
  is_hoarding = each(false, true)
  next = each("LH", "QF")
  with_cast(host => {
    host.type_text("choose BA\n")
    wait(1s)
    if is_hoarding {
      for fault in [Fault.hoards, :lingers] { Cast.afflict(ba, fault) }
    }

    program = running(ba) else panic("BA is loaded")
    simulate(only: [], () => {
      _ = tasks.all(
        () => cue(ba, "done 1"),
        () => host.type_text("cancel\nchoose {next}\n"),
        () => {
          _ = tasks.sleep(1ms * Sim.below(4))
          program.process.signal(:kill)
        },
      )
      wait(0.5s)
    })

    expect host.stdout().count(`"ended"`) == 1
    expect living().filter(actor => actor.has_data).map(actor => actor.session) is [some(2)]
  })
}

test "a session carries on while the board, a device and a second choice all compete"
    with scenarios {
  on_machine(() => {
    post_board([("BA", 1h), ("LH", 1h)])
    var panel = Panel { host: start_host() }
    _ = panel.send("choose BA", then: 1s)
    post_board([("QF", 1h)])
    wait(3s)  // The panel's lines now arrive with the next poll, and with both programs' pings.
    expect panel.send("up tag_printer\nchoose QF\nscan DOE", then: 1s) + panel.watch(30s)
      == ["refused QF busy", "print 1 tag_printer DOE"]
    expect panel.ready_airlines() == "BA LH"
    _ = panel.send("scan finish", then: 1s)
    wait(61s)
    expect panel.ready_airlines() == "QF"
  })
}
