// The host isn't run for a while, as after SIGSTOP.
import server/scenarios { wait }
import ../rig/cast { Actors, Cast, heard, living, running }
import ../rig/machine { timing, with_cast }
import ../rig/samples { ba }
import ../stopwatch { tick }

with Cast = Actors {}

test "an answer to the warning counts, even if the host was held up before reading it"
    with scenarios {
  ahead = each("", "up scanner\n", "nonsense\n", "choose LH\n")
  held_up = each(3s, 5s, 20s)
  with_cast(host => {
    host.type_text("choose BA\n")
    wait(10s)
    expect host.stdout().contains("warning")
    host.signal(:stop)
    host.type_text("{ahead}continue\n")
    wait(held_up)
    host.signal(:cont)
    wait(1s)
    expect host.stdout().contains("resumed") and not host.stdout().contains("ended")
  })
}

test "after a hold-up, `continue` counts even behind a scan that's too long to be read at once"
    with scenarios {
  with_cast(host => {
    host.type_text("choose BA\n")
    wait(10s)
    host.signal(:stop)
    host.type_text("scan {"x".repeat(200_000)}\ncontinue\n")
    wait(5s)
    host.signal(:cont)
    wait(1s)
    expect host.stdout().contains("resumed") and not host.stdout().contains("ended")
  })
}

// The host isn't run for a while, from some time before the warning's last second.
data HoldUp { starts: Tenths, lasts_seconds: u8, is_whole_machine: Bool, scan_kb: u8 }

type Tenths = Int where 1 <= it <= 90

test "a hold-up costs nobody their session, and it's still cleared afterward" (hold_up: HoldUp)
    with scenarios {
  with_cast(host => {
    host.type_text("choose BA\n")
    wait(100ms * hold_up.starts)
    program = (running(ba) else panic("BA is loaded")).process

    // A program that stops first is left with a ping to answer.
    if hold_up.is_whole_machine { program.signal(:stop) }
    wait(timing.ping)
    host.signal(:stop)
    scan = "x".repeat(1 + 1000 * Int(hold_up.scan_kb))
    host.type_text("continue\nscan {scan}\n")
    wait(1s * hold_up.lasts_seconds)
    host.signal(:cont)
    wait(tick)
    program.signal(:cont)

    wait(timing.idle + timing.warning - 1s)
    expect not host.stdout().contains("ended")
    expect heard(ba) == ["scan 1 {scan}"]
    wait(2s)
    expect host.stdout().contains("abandoned") and not living().any(each => each.has_data)
  })
}

test "hold-ups don't put off the warning, and however many there are, the session ends"
    with scenarios {
  with_cast(host => {
    host.type_text("choose BA\n")
    wait(tick)
    for count in 1..=10 {
      host.signal(:stop)
      wait(4.5s)
      host.signal(:cont)
      wait(50ms)
      expect host.stdout().contains("warning") == (count >= 2)
    }

    expect host.stdout().contains("abandoned")
  })
}
