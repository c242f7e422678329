// These tests run the whole host on a machine where it has no right to kill an orphan.
import server/scenarios { HostProcess, wait }
import ../config { Timing }
import ../rig/cast { Actors, Cast, crash, running }
import ../rig/fake_panel { notices }
import ../rig/machine { with_cast }
import ../rig/samples { af, ba, lh, qf }
import ../rig/troubles { Pids, Strays, main_with_strays_and_stalls }

with Cast = Actors {}, Strays = Pids {}

// The scene starts a second into BA's session.
fn in_session(scene: fn(HostProcess)) {
  with_cast(Timing {}, host_main: main_with_strays_and_stalls, host => {
    host.type_text("choose BA\n")
    wait(1s)
    scene(host)
  })
}

test "choices wait behind a process that the host may not kill, until it ends" with scenarios {
  in_session(host => {
    Cast.afflict(ba, :hoards)
    Strays.add(7001)
    host.type_text("cancel\nchoose LH\n")
    wait(59.9s)
    expect notices(host)[2..] == ["ended 1 canceled", "waiting LH"]
    wait(0.5s)
    expect notices(host)[4..] == ["refused LH timed_out"]

    Strays.end(7001)
    host.type_text("choose LH\n")
    wait(1s)
    expect notices(host).has("began 2 LH")
    expect host.stderr().count("waiting for") == 1 and host.stderr().contains("7001")
  })
}

type Ending = hoards | freezes | crashes

type Seconds = Int where 1 <= it <= 40

// How long each stray lives, before it leaves the next.
type Lives = List<Seconds> where 1 <= it.size <= 3

test "however a program ends, no session follows its own until all that it left is gone" (
  ending: Ending,
  lives: Lives,
) with scenarios {
  in_session(host => {
    Strays.add(7000)
    match ending {
      :hoards => Cast.afflict(ba, :hoards)
      :freezes => Cast.afflict(ba, :freezes)
      :crashes => crash(ba)
    }

    host.type_text("cancel\n")
    wait(10s)
    for generation, seconds in lives {
      Strays.add(7001 + generation)
      Strays.end(7000 + generation)
      host.type_text("choose LH\n")
      wait(1s * seconds)
    }

    expect notices(host).count(notice => notice.starts_with("began")) == 1
    Strays.end(7000 + lives.size)
    wait(0.5s)
    host.type_text("choose LH\n")
    wait(0.5s)
    expect notices(host).count(notice => notice.starts_with("began")) == 2
    expect host.stderr().count("waiting for") == 1
  })
}

test "the host can shut down while it waits for a stray" with scenarios {
  by_signal = each(false, true)
  in_session(host => {
    Strays.add(7001)
    crash(ba)
    wait(5s)
    if by_signal { host.signal(:term) } else { host.close_input() }
    expect host.wait_for_exit(3s) == if by_signal { 143 } else { 0 }
  })
}

test "the host waits while the system won't list its orphans" with scenarios {
  in_session(host => {
    Strays.set_hidden(true)
    crash(ba)
    host.type_text("cancel\nchoose LH\n")
    wait(30s)
    expect notices(host).last() == "waiting LH" and host.stderr().count("waiting for") == 1
    Strays.set_hidden(false)
    wait(0.5s)
    expect notices(host).last() == "began 2 LH"
  })
}

test "a stray that may be from either of two programs is waited for by both" with scenarios {
  in_session(host => {
    host.signal(:stop)
    Strays.add(7001)
    for slot in each([ba, lh], [lh, ba]) { crash(slot) }
    wait(1s)
    host.signal(:cont)
    wait(30s)
    expect running(ba) is none and running(lh) is none
    Strays.end(7001)
    wait(2s)
    expect running(ba) is not none and running(lh) is not none
  })
}

test "a stray that's known to be another's doesn't hold up a program, or its session"
    with scenarios {
  has_its_own = each(false, true)
  in_session(host => {
    Strays.add(7001)
    crash(lh)
    wait(5s)
    if has_its_own { Strays.add(7002) }
    crash(ba)
    wait(30s)
    expect running(lh) is none and (running(ba) is none) == has_its_own
    host.type_text("choose BA\n")
    wait(1s)
    expect notices(host).last() == if has_its_own { "waiting BA" } else { "began 2 BA" }
  })
}

// The scene starts 30 seconds after LH has crashed and left a stray. There has been no session.
fn beside_stray(scene: fn(HostProcess)) {
  with_cast(Timing {}, host_main: main_with_strays_and_stalls, host => {
    Strays.add(7001)
    crash(lh)
    wait(30s)
    scene(host)
  })
}

test "room is made for a choice that fits beside a stray" with scenarios {
  beside_stray(host => {
    host.type_text("up tag_printer\nchoose AF\n")
    wait(0.5s)
    expect notices(host) == ["waiting AF", "began 1 AF"]
    expect running(ba) is none and running(af)?.session == 1
  })
}

test "nothing is evicted for a choice that doesn't fit beside a stray, until that ends"
    with scenarios {
  beside_stray(host => {
    host.type_text("choose QF\n")
    wait(10s)
    expect notices(host) == ["waiting QF"] and running(ba) is not none
    if each(false, true) {
      Strays.end(7001)
      wait(0.5s)
      expect running(ba) is none and running(qf)?.session == 1
    } else {
      wait(49.9s)
      expect notices(host) == ["waiting QF"]
      wait(0.5s)
      expect notices(host) == ["waiting QF", "refused QF timed_out"]
      expect running(ba) is not none and Cast.everyone().size == 2
    }
  })
}
