// Paper on the watched printers is collected, retracted or stuck.
import sim
import tasks
import unix
import server/scenarios { wait }
import ../config { Timing }
import ../rig/cast { Actors, Cast, crash, cue, heard }
import ../rig/fake_panel { Panel }
import ../rig/machine { with_cast }
import ../rig/samples { ba, both_printers, lh }

with Cast = Actors {}

fn Panel.hear_ba_say(edit self, lines: Str, then: Duration = 0.1s) -> List<Text> {
  cue(ba, lines)
  @watch(then)
}

// The scene starts a tenth of a second into BA's session, with both printers watched and up.
fn in_session(seconds: Timing, scene: fn(edit Panel)) {
  with_cast(seconds, both_printers, host => {
    var panel = Panel { host, sees_menus: true }
    _ = panel.send("up pass_printer\nup tag_printer\nchoose BA")
    scene(edit panel)
  })
}

// A print job is worded the same by its program and by the Panel, which adds its number.
const pass = "print 1 pass_printer DOE"
const tag = "print 1 tag_printer DOE"

test "an airline hears about its paper, and the next session waits for the last tag"
    with scenarios {
  in_session(Timing {}, panel => {
    expect panel.hear_ba_say("{pass}\n{tag}") == ["{pass} job 1", "{tag} job 2"]
    expect panel.send("printed 1\nprinted 1\nfailed 2\ntaken 2\ntaken 1") == []
    expect panel.hear_ba_say("{tag}\ndone 1") == ["{tag} job 3", "ended 1 finished"]
    expect panel.send("choose LH", then: 5s) == ["waiting LH"]
    expect panel.send("taken 3", then: 30s) == ["began 2 LH"]
    cue(lh, "print 2 pass_printer ROE")
    expect panel.watch(1s) == ["print 2 pass_printer ROE job 4"]
      and heard(lh) == ["accepted 2 pass_printer 4"]
    expect heard(ba) == [
      "accepted 1 pass_printer 1",
      "accepted 1 tag_printer 2",
      "paper 1 1 printed",
      "paper 1 2 failed",
      "paper 1 1 taken",
      "accepted 1 tag_printer 3",
    ]
  })
}

test "a scan that's right behind the last report reaches the next session" with scenarios {
  in_session(Timing {}, panel => {
    _ = panel.hear_ba_say("{tag}\ndone 1")
    expect panel.send("choose LH\nscan EARLY\ntaken 1\nscan ROE") == ["waiting LH", "began 2 LH"]
    expect heard(lh) == ["scan 2 ROE"]
  })
}

test "a warned session hears of its paper, and ends with a retract for what's left" with scenarios {
  in_session(Timing { idle: 2s, warning: 3s }, panel => {
    _ = panel.hear_ba_say("{pass}\n{tag}", then: 0.9s)
    expect panel.send("printed 1\nprinted 2", then: 0.9s) == []
    expect panel.watch(0.4s) == ["warning 1 3"] and panel.watch(0.7s) == []
    expect panel.send("taken 1", then: 1.9s) == [] and heard(ba).last() == "paper 1 1 taken"
    expect panel.watch(0.6s) == ["ended 1 abandoned", "retract job 2 tag_printer"]
  })
}

test "the retracts are right behind `ended`, whatever comes in with the cancel" with scenarios {
  in_session(Timing {}, panel => {
    _ = panel.hear_ba_say("{pass}\n{tag}\n{tag}")
    expect panel.send("failed 2\ncancel\ntaken 1\nchoose LH") == [
      "ended 1 canceled",
      "retract job 1 pass_printer",
      "retract job 3 tag_printer",
      "waiting LH",
    ]
    expect panel.host.stdout().contains(`{"event":"retract","job":3,"printer":"tag_printer"}`)
    expect panel.send("retracted 3") == ["began 2 LH"]
  })
}

test "a frozen program's paper is retracted" with scenarios {
  in_session(Timing {}, panel => {
    _ = panel.hear_ba_say(tag)
    Cast.afflict(ba, :freezes)
    expect panel.watch(15s)[..2] == ["ended 1 program_failed", "retract job 1 tag_printer"]
  })
}

test "a passenger who finishes has time to collect, from the last sheet that moved" with scenarios {
  in_session(Timing { collect: 3s }, panel => {
    _ = panel.hear_ba_say("{tag}\n{tag}\ndone 1", then: 1s)
    expect panel.send("printed 1\ntaken 1", then: 1s) + panel.send("printed 2", then: 2s) == []
    expect panel.send("touch\nchoose LH", then: 0.9s) == ["waiting LH"]
    expect panel.watch(0.4s) == ["retract job 2 tag_printer"] and panel.watch(5s) == []
    expect panel.send("retracted 2") == ["began 2 LH"]
  })
}

test "only a `printed` or a `taken` that counts starts the time to collect again" with scenarios {
  line = each(
    "printed 1",
    "printed 2",
    "taken 2",
    "taken 3",
    "failed 2",
    "retracted 2",
    "touch",
    "continue",
    "scan X",
    "choose LH",
    "cancel",
  )
  in_session(Timing { collect: 3s }, panel => {
    _ = panel.hear_ba_say("{tag}\n{tag}") + panel.send("printed 1")
    _ = panel.hear_ba_say("done 1", then: 2s)
    time_left = if line is "printed 2" | "taken 2" { 3s } else { 1s }
    expect not panel.send(line, then: time_left - 0.1s).has("retract job 1 tag_printer")
    expect panel.watch(0.4s).has("retract job 1 tag_printer")
  })
}

test "a program that dies once it has finished doesn't cut short the time to collect"
    with scenarios {
  in_session(Timing {}, panel => {
    _ = panel.hear_ba_say("{tag}\ndone 1")
    crash(ba)
    expect not panel.watch(19.8s).has("retract job 1 tag_printer")
      and panel.watch(0.4s) == ["retract job 1 tag_printer"]
  })
}

test "one passenger's time to collect isn't held against the next" with scenarios {
  in_session(Timing { collect: 3s }, panel => {
    _ = panel.hear_ba_say("{tag}\ndone 1") + panel.send("taken 1\nchoose BA")
    expect panel.hear_ba_say("print 2 tag_printer ROE", then: 10s)
      == ["print 2 tag_printer ROE job 2"]
    expect panel.hear_ba_say("done 2", then: 2.9s) == ["ended 2 finished"]
    expect panel.watch(0.4s) == ["retract job 2 tag_printer"]
  })
}

test "stuck paper closes the kiosk until it's gone, and the programs stay loaded" with scenarios {
  in_session(Timing { retract: 2s }, panel => {
    _ = panel.hear_ba_say(tag)
    crash(ba)
    expect panel.watch(0.1s) == ["ended 1 program_failed", "retract job 1 tag_printer", "menu"]
    expect panel.send("down tag_printer\nchoose LH", then: 1.8s).filter(line => line != "menu")
      == ["waiting LH"]
    expect panel.watch(0.4s) == ["stuck job 1 tag_printer", "refused LH unavailable", "menu"]
    expect panel.host.stdout().contains(`{"event":"stuck","job":1,"printer":"tag_printer"}`)
    expect panel.menu().count(`"status":"unavailable","services":[]`) == 4
    expect panel.send("printed 1\nchoose BA", then: 2m) == ["refused BA unavailable"]
    expect Cast.everyone().map(actor => actor.is_alive()) == [false, true, true]

    expect panel.send("retracted 1") == ["menu"]
    expect panel.menu().count(`"ready"`) == 2 and not panel.menu().contains("bag_tags")
    expect panel.send("choose LH") == ["waiting LH", "began 2 LH"]
    log = panel.host.stderr()
    expect log.count("tag_printer: job 1 is stuck\n") == 1 and not log.contains("DOE")
  })
}

test "service only returns when the last stuck job closes" with scenarios {
  in_session(Timing {}, panel => {
    _ = panel.hear_ba_say("{pass}\n{tag}") + panel.send("cancel", then: 9.9s)
    expect panel.watch(0.4s) == ["stuck job 1 pass_printer", "stuck job 2 tag_printer", "menu"]
    expect panel.send("taken 2\nchoose LH") == ["refused LH unavailable"]
    expect panel.send("failed 1") == ["menu"]
  })
}

// Stops the host for a minute, in which the panel sends these lines.
fn Panel.hold_up(edit self, lines: Str) -> List<Text> {
  @host.signal(:stop)
  _ = @send(lines, then: 1m)
  @host.signal(:cont)
  @watch(0.1s)
}

test "a hold-up takes only half a second from the times to collect and to retract" with scenarios {
  in_session(Timing { collect: 3s, retract: 3s }, panel => {
    _ = panel.hear_ba_say("{tag}\ndone 1")
    expect panel.hold_up("touch") + panel.watch(2.3s) == []
      and panel.watch(0.4s) == ["retract job 1 tag_printer"]
    expect panel.hold_up("touch") + panel.watch(2s) == []
      and panel.watch(0.7s) == ["stuck job 1 tag_printer", "menu"]
  })
}

test "a report in the last moment counts, even behind a choice and a hold-up" with scenarios {
  in_session(Timing { collect: 3s, retract: 3s }, panel => {
    _ = panel.hear_ba_say("{tag}\ndone 1", then: 2.9s)
    expect panel.hold_up("choose LH\nprinted 1\ncancel") == ["waiting LH", "refused LH canceled"]
    expect panel.watch(5.8s) == ["retract job 1 tag_printer"]
    expect panel.hold_up("choose LH\nretracted 1") == ["waiting LH", "began 2 LH"]
  })
}

test "however the host shuts down, each open job gets one retract, and at once" with scenarios {
  (ending, exit_code) = each(("input", 0), ("term", 143), ("int", 130), ("hup", 129))
  state = each("live", "collecting", "retracting", "stuck")
  in_session(Timing {}, panel => {
    _ = panel.hear_ba_say("{pass}\n{tag}\n{tag}") + panel.send("taken 2")
    earlier = match state {
      "collecting" => panel.hear_ba_say("done 1")
      "retracting" => panel.send("cancel")
      "stuck" => panel.send("cancel", then: 11s)
      else => []
    }

    Cast.afflict(ba, :lingers)
    match unix.SignalKind.from_name(ending) {
      some(signal) => panel.host.signal(signal)
      none => panel.host.close_input()
    }

    expect (earlier + panel.watch(0.1s)).filter(line => line.starts_with("retract"))
      == ["retract job 1 pass_printer", "retract job 3 tag_printer"]
    expect panel.host.wait_for_exit(3s) == exit_code and panel.watch(0s) == []
  })
}

test "when a program, the panel and a crash all act at once, each job is retracted once"
    with scenarios {
  in_session(Timing { collect: 1s }, panel => {
    _ = panel.hear_ba_say(pass)
    host = panel.host
    simulate(only: [], () => {
      _ = tasks.all(
        () => cue(ba, "{tag}\ndone 1"),
        () => {
          _ = tasks.sleep(1ms * Sim.below(4))
          host.type_text("printed 1\ncancel\nchoose LH\n")
        },
        () => {
          _ = tasks.sleep(1ms * Sim.below(4))
          crash(ba)
        },
      )
      wait(0.5s)
    })

    seen = panel.watch(2s)
    expect seen.filter(line => line.starts_with("retract"))
      == if seen.has("{tag} job 2") {
        ["retract job 1 pass_printer", "retract job 2 tag_printer"]
      } else {
        ["retract job 1 pass_printer"]
      }

    expect not (seen + panel.send("retracted 2")).has("began 2 LH")
    expect panel.send("retracted 1") == ["began 2 LH"] and heard(lh) == []
  })
}
