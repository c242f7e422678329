// These tests run the real main with a Cast of programs, and look at what happens to the processes.
import sim
import tasks
import unix
import server/scenarios { move_clock, wait }
import ./config { Timing }
import ./rig/cast { Actors, Cast, Fault, cue, heard, living, running }
import ./rig/fake_panel { notices }
import ./rig/machine { timing, with_cast }
import ./rig/samples { ba, lh }

with Cast = Actors {}

test "an abandoned session is wiped, and its program carries on" with scenarios {
  with_cast(host => {
    host.type_text("choose BA\n")
    wait(11.9s)
    expect running(ba)?.has_data == true
    wait(0.5s)
    expect running(ba)?.has_data == false
    wait(10s)
    expect Cast.everyone().size == 2 and living().size == 2
  })
}

test "a touch, a scan and a choice leave a warned session to end on time" with scenarios {
  with_cast(Timing { idle: 2s, warning: 3s }, host => {
    host.type_text("choose BA\n")
    wait(3s)
    host.type_text("touch\nscan STRANGER\nchoose LH\n")
    wait(1.9s)
    expect notices(host) == ["waiting BA", "began 1 BA", "warning 1 3", "refused LH busy"]
    wait(0.6s)
    expect notices(host)[4..] == ["ended 1 abandoned"]
    expect heard(ba) == []
  })
}

test "a scan that's right behind `continue` reaches the session" with scenarios {
  with_cast(Timing { idle: 2s, warning: 3s }, host => {
    host.type_text("choose BA\n")
    wait(3s)
    host.type_text("continue\nscan DOE\n")
    wait(1.9s)
    expect notices(host) == ["waiting BA", "began 1 BA", "warning 1 3", "resumed 1"]
    expect heard(ba) == ["scan 1 DOE"]
    wait(0.4s)
    expect notices(host)[4..] == ["warning 1 3"]
  })
}

test "a routine restart replaces each process, and waits for the passenger" with scenarios {
  with_cast(host => {
    host.type_text("choose BA\n")
    for _ in 0..10 {
      wait(5s)
      host.type_text("touch\n")
    }

    cue(ba, "done 1")
    wait(5.9s)
    expect Cast.everyone().map(actor => actor.is_alive()) == [true, true]
    wait(1s)
    expect Cast.everyone().map(actor => (actor.slot, actor.is_alive()))
      == [(ba, false), (lh, false), (ba, true), (lh, true)]
  })
}

test "an answer to the warning counts, even if the host was held up before reading it"
    with scenarios {
  ahead = each("", "up scanner\n", "nonsense\n", "choose LH\n")
  held_up = each(3s, 5s, 20s)
  with_cast(host => {
    host.type_text("choose BA\n")
    wait(10s)
    expect host.stdout().contains("warning")
    host.signal(:stop)
    host.type_text("{ahead}continue\n")
    wait(held_up)
    host.signal(:cont)
    wait(1s)
    expect host.stdout().contains("resumed") and not host.stdout().contains("ended")
  })
}

test "so does an answer behind a scan that's too long to be read at once" with scenarios {
  with_cast(host => {
    host.type_text("choose BA\n")
    wait(10s)
    host.signal(:stop)
    host.type_text("scan {"x".repeat(200_000)}\ncontinue\n")
    wait(5s)
    host.signal(:cont)
    wait(1s)
    expect host.stdout().contains("resumed") and not host.stdout().contains("ended")
  })
}

// The host isn't run for a while, from some time before the warning's last second.
data HoldUp { starts: Tenths, lasts_seconds: u8, is_whole_machine: Bool, scan_kb: u8 }

type Tenths = Int where 1 <= it <= 90

test "a hold-up costs nobody their session, and it's still cleared afterward" (hold_up: HoldUp)
    with scenarios {
  with_cast(host => {
    host.type_text("choose BA\n")
    wait(100ms * hold_up.starts)
    program = (running(ba) else panic("BA is loaded")).process

    // A program that stops first is left with a ping to answer.
    if hold_up.is_whole_machine { program.signal(:stop) }
    wait(timing.ping)
    host.signal(:stop)
    scan = "x".repeat(1 + 1000 * Int(hold_up.scan_kb))
    host.type_text("continue\nscan {scan}\n")
    wait(1s * hold_up.lasts_seconds)
    host.signal(:cont)
    wait(tick)
    program.signal(:cont)

    wait(timing.idle + timing.warning - 1s)
    expect not host.stdout().contains("ended")
    expect heard(ba) == ["scan 1 {scan}"]
    wait(2s)
    expect host.stdout().contains("abandoned") and not living().any(each => each.has_data)
  })
}

test "hold-ups don't put off the warning, and however many there are, the session ends"
    with scenarios {
  with_cast(host => {
    host.type_text("choose BA\n")
    wait(tick)
    for count in 1..=10 {
      host.signal(:stop)
      wait(4.5s)
      host.signal(:cont)
      wait(50ms)
      expect host.stdout().contains("warning") == (count >= 2)
    }

    expect host.stdout().contains("abandoned")
  })
}

test "a tag isn't accepted when the news that its printer failed is already waiting"
    with scenarios {
  with_cast(host => {
    host.type_text("up tag_printer\nchoose BA\n")
    wait(1s)
    host.signal(:stop)
    host.type_text("down tag_printer\n")
    wait(1s)
    cue(ba, "print 1 tag_printer LHR")
    wait(1s)
    host.signal(:cont)
    wait(1s)
    expect heard(ba) == ["refused 1 tag_printer"]
  })
}

test "a print job is judged by all that the panel has said by then" with scenarios {
  said = List.filled_by(2, _ => each("touch", "cancel", "up tag_printer", "down tag_printer"))
  with_cast(host => {
    host.type_text("up tag_printer\nchoose BA\n")
    wait(1s)
    host.signal(:stop)
    for line in said { host.type_text("{line}\n") }
    cue(ba, "print 1 tag_printer LHR\ndone 1")
    wait(1s)
    host.signal(:cont)
    wait(1s)
    is_down = said.last_where(line => line.ends_with("printer")) == "down tag_printer"
    expect host.stdout().contains("LHR") == (not is_down and not said.has("cancel"))
    expect host.stdout().contains(if said.has("cancel") { "canceled" } else { "finished" })
  })
}

test "the last notices are sent, even if the panel's input ends in the same round" with scenarios {
  with_cast(host => {
    host.type_text("up tag_printer\nchoose BA\n")
    wait(1s)
    host.signal(:stop)
    cue(ba, "print 1 tag_printer LHR\ndone 1")
    host.close_input()
    wait(1s)
    host.signal(:cont)
    expect host.wait_for_exit(5s) == 0
    expect host.stdout().contains("LHR") and host.stdout().contains("finished")
  })
}

test "a session that ends in three ways at once ends once, and is cleared first" with scenarios {
  is_hoarding = each(false, true)
  next = each("LH", "QF")
  with_cast(host => {
    host.type_text("choose BA\n")
    wait(1s)
    if is_hoarding {
      for fault in [Fault.hoards, :lingers] { Cast.afflict(ba, fault) }
    }

    program = running(ba) else panic("BA is loaded")
    simulate(only: [], () => {
      _ = tasks.all(
        () => cue(ba, "done 1"),
        () => host.type_text("cancel\nchoose {next}\n"),
        () => {
          _ = tasks.sleep(1ms * Sim.below(4))
          program.process.signal(:kill)
        },
      )
      wait(0.5s)
    })

    expect host.stdout().count(`"ended"`) == 1
    expect living().filter(actor => actor.has_data).map(actor => actor.session) is [some(2)]
  })
}

test "setting the machine's date moves no deadline" with scenarios {
  change = each(24h, -24h)
  with_cast(host => {
    host.type_text("choose BA\n")
    wait(1s)
    move_clock(change)
    wait(6.5s)
    expect not host.stdout().contains("warning")
    wait(5s)
    expect host.stdout().contains("abandoned")
  })
}

test "however the host ends, its programs are asked to stop and then killed" with scenarios {
  sim.set_max_delay(0ms)  // A flush allows a pipe no time, and a real one needs none.
  ending = each("input", "output", "term", "int", "hup")
  with_cast(host => {
    host.type_text("choose BA\n")
    wait(1s)
    Cast.afflict(ba, :lingers)
    match ending {
      "input" => host.close_input()
      "output" => {
        host.close_output()
        host.type_text("cancel\n")
      }
      else => host.signal(unix.SignalKind.from_name(ending) else panic("it names a signal"))
    }

    wait(1s)
    expect living().map(actor => actor.slot) == [ba] and host.exit_code() is none
    expect host.wait_for_exit(2s) is not none and living().is_empty()
  })
}

test "a scan that's right behind a choice reaches its session" with scenarios {
  with_cast(host => {
    host.type_text("choose BA\nscan DOE\n")
    wait(1s)
    expect heard(ba) == ["scan 1 DOE"]
  })
}
