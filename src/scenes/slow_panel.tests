// These tests run the whole host behind a panel that only reads when the test lets it.
import json
import tasks
import server/scenarios { HostProcess, wait }
import ../config { Timing }
import ../main as command
import ../rig/cast { Actors, Cast, cue, heard, living, running }
import ../rig/fake_panel { notices }
import ../rig/machine { with_cast }
import ../rig/samples { ba }
import ../services { Printer }

// A pipe takes a page at a time.
const page = 4096

const has_read = tasks.Notify.new()

shared port Pipe = Room { make_room, fill }

data Room { bytes: Int = Int.max_value() }

fn Room.make_room(edit self, bytes: Int) {
  @bytes = bytes
  has_read.wake_all()
}

fn Room.fill(edit self, bytes: Int) -> Bool {
  if bytes > @bytes { return false }
  @bytes -= bytes
  true
}

data PipedStdout {}

PipedStdout is Stdout {
  forward write, flush

  fn write_unbuffered(self, data: [u8], more_ms: Int) -> Stdout.write_unbuffered {
    var written = 0
    for piece in data.chunks(page) {
      if not has_read.wait_until(() => Pipe.fill(piece.size)) {
        return if written > 0 { :torn(written) } else { :canceled }
      }

      outcome = tasks.uncanceled(forever, () => Stdout.write_unbuffered(piece, more_ms))
      if outcome is not :done { return outcome }
      written += piece.size
    }

    :done
  }
}

with Cast = Actors {}, Pipe = Room {}

fn stop_reading() { Pipe.make_room(0) }

fn read_on() { Pipe.make_room(Int.max_value()) }

fn piped_main() -> u8 {
  with Stdout = PipedStdout {} { command.main() }
}

// The scene starts a second into BA's session, as the panel stops reading.
fn with_stalled_panel(seconds: Timing, watched_printers: [Printer] = [], scene: fn(HostProcess)) {
  with_cast(seconds, watched_printers, host_main: piped_main, host => {
    host.type_text("up tag_printer\nchoose BA\n")
    wait(1s)
    stop_reading()
    scene(host)
  })
}

fn printed(host: HostProcess) -> List<Text> {
  output = host.stdout()
  output.lines().filter_map(line => json.parse(line).at("document").opt_text())
}

type Seconds = Int where 0 <= it <= 8

// The program prints and the passenger scans. The panel then reads this much, and waits.
data Round { tag_kb: u8, pages_read: u8, then: Seconds }

type Rounds = List<Round> where it.size <= 6

test "however the panel reads, the host carries on, and its lines arrive in order" (
  rounds: Rounds,
  ends_input_first: Bool,
) with scenarios {
  with_stalled_panel(Timing {}, host => {
    var tags = List<Text>(), orders = List<Text>()
    for number, round in rounds {
      tag = "{number}{"x".repeat(1000 * Int(round.tag_kb))}"
      tags.push(tag)
      cue(ba, "print 1 tag_printer {tag}")
      wait(0.5s)
      host.type_text("scan {number}\n")
      wait(0.5s)
      orders += ["accepted 1 tag_printer", "scan 1 {number}"]
      expect heard(ba) == orders

      Pipe.make_room(page * round.pages_read)
      wait(1s * round.then)
    }

    if ends_input_first {
      host.close_input()
      wait(5s)
      expect living().is_empty()
    }

    read_on()
    wait(5s)
    expect printed(host) == tags and not host.stdout().contains("ended")
    expect host.exit_code() == if ends_input_first { 0 } else { none }
  })
}

const hasty = Timing { idle: 2s, warning: 3s }

test "a warning has its full time once the panel has taken it" (round: Round) with scenarios {
  with_stalled_panel(hasty, host => {
    cue(ba, "print 1 tag_printer {"x".repeat(1000 * Int(round.tag_kb))}")
    wait(2s + 5s * round.then)

    // The panel takes a page at a time as far as the warning, and leaves what's behind it.
    cue(ba, "print 1 tag_printer {"y".repeat(5 * page)}")
    while not host.stdout().contains(`"seconds_left":3}` + "\n") {
      Pipe.make_room(page)
      wait(50ms)
    }

    wait(2.9s)
    expect running(ba)?.has_data == true
    wait(0.5s)
    expect running(ba)?.has_data == false
  })
}

test "an earlier warning doesn't start the time of one that's still waiting" with scenarios {
  with_stalled_panel(hasty, host => {
    wait(2s)
    host.type_text("scan STRANGER\ncontinue\n")
    tag = "print 1 tag_printer {"x".repeat(5 * page)}"
    cue(ba, tag)
    wait(3s)
    Pipe.make_room(page)
    wait(30s)
    read_on()
    wait(2.9s)
    expect notices(host)[2..] == ["warning 1 3", "resumed 1", tag, "warning 1 3"]
    wait(0.5s)
    expect notices(host).last() == "ended 1 abandoned" and heard(ba) == ["accepted 1 tag_printer"]
  })
}

test "a passenger has the full time to collect once the panel has taken `ended`" (round: Round)
    with scenarios {
  with_stalled_panel(Timing { collect: 3s }, [:tag_printer], host => {
    cue(ba, "print 1 tag_printer {"x".repeat(1000 * Int(round.tag_kb))}\ndone 1")
    wait(1s)
    host.type_text("printed 1\n")
    wait(5s * round.then)
    while not host.stdout().contains(`"reason":"finished"}` + "\n") {
      Pipe.make_room(page)
      wait(50ms)
    }

    read_on()
    wait(2.9s)
    expect notices(host).last() == "ended 1 finished"
    wait(0.5s)
    expect notices(host).last() == "retract job 1 tag_printer"
  })
}

test "each retract has its full time once the panel has taken it" with scenarios {
  with_stalled_panel(Timing { retract: 2s }, [:tag_printer], host => {
    // The first page of output ends between the two retracts.
    cue(ba, "print 1 tag_printer LHR")
    wait(1s)
    cue(ba, "print 1 tag_printer {"x".repeat(3815)}")
    wait(1s)
    host.type_text("cancel\n")
    wait(20s)
    for job in 1..=2 {
      Pipe.make_room(page)
      wait(1.9s)
      expect host.stdout().lines().count(line => line.contains("retract") and line.ends_with("}"))
        == job
      expect host.stderr().count("is stuck") == job - 1
      wait(0.5s)
      expect host.stderr().count("is stuck") == job
      wait(20s)
    }
  })
}

test "the last retracts wait their turn for a slow panel" with scenarios {
  is_signaled = each(false, true)
  with_stalled_panel(Timing {}, [:tag_printer], host => {
    tag = "print 1 tag_printer {"x".repeat(5 * page)}"
    cue(ba, tag)
    wait(1s)
    if is_signaled { host.signal(:term) } else { host.close_input() }
    wait(if is_signaled { 1.5s } else { 30s })
    read_on()
    expect host.wait_for_exit(1s) == if is_signaled { 143 } else { 0 }
    expect notices(host)[2..] == ["{tag} job 1", "retract job 1 tag_printer"]
  })
}

test "a program's deadlines are kept while output waits" with scenarios {
  with_stalled_panel(Timing {}, host => {
    Cast.afflict(ba, :hoards)
    host.type_text("cancel\n")
    wait(4.9s)
    expect running(ba)?.has_data == true
    wait(0.6s)
    expect running(ba) is none
  })
}

test "a panel is lost only once it has taken nothing for a minute" with scenarios {
  with_stalled_panel(Timing { idle: 1h }, host => {
    wait(70s)  // No output is waiting yet.
    cue(ba, "print 1 tag_printer {"x".repeat(5 * page)}")
    for _ in 0..3 {
      wait(59s)
      Pipe.make_room(page)
    }

    expect host.wait_for_exit(59.9s) is none
    expect host.wait_for_exit(2s) == 1 and living().is_empty()
    expect host.stderr().contains("can't write to the panel")
  })
}

test "the time that the host is held up doesn't count against the panel" with scenarios {
  with_stalled_panel(Timing {}, host => {
    host.type_text("cancel\n")
    wait(1s)
    host.signal(:stop)
    wait(2m)
    host.signal(:cont)
    wait(1s)
    read_on()
    expect host.wait_for_exit(5s) is none and notices(host).last() == "ended 1 canceled"
  })
}

test "after a signal, the panel has two seconds to take what's waiting" with scenarios {
  does_read = each(false, true)
  with_stalled_panel(Timing {}, host => {
    cue(ba, "print 1 tag_printer LHR")
    wait(1s)
    host.signal(:term)
    wait(1.5s)
    if does_read { read_on() }
    expect host.wait_for_exit(1s) == 143 and living().is_empty()
    expect printed(host).has("LHR") == does_read
  })
}
