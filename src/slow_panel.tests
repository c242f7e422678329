// These tests run the whole host behind a panel that only reads when the test lets it.
import json
import system
import tasks
import server/scenarios { HostProcess, wait }
import ./cast { Actors, Cast, cue, living, running }
import ./host { with_cast_of }
import ./config { Timing }
import ./main as command
import ./samples { ba }

// A pipe takes a page at a time.
const page = 4096

const has_read = tasks.Notify.new()

shared port Pipe = Room { make_room, fill }

data Room { bytes: Int = Int.max_value() }

fn Room.make_room(edit self, bytes: Int) {
  @bytes = bytes
  has_read.wake_all()
}

fn Room.fill(edit self, bytes: Int) -> Bool {
  if bytes > @bytes { return false }
  @bytes -= bytes
  true
}

data PipedStdout {}

PipedStdout is Stdout {
  forward write, flush

  fn write_unbuffered(self, data: [u8], more_ms: Int) -> Stdout.write_unbuffered {
    var written = 0
    for piece in data.chunks(page) {
      if not has_read.wait_until(() => Pipe.fill(piece.size)) {
        return if written > 0 { :torn(written) } else { :canceled }
      }

      outcome = tasks.uncanceled(forever, () => Stdout.write_unbuffered(piece, more_ms))
      if outcome is not :done { return outcome }
      written += piece.size
    }

    :done
  }
}

with Cast = Actors {}, Pipe = Room {}

fn stop_reading() { Pipe.make_room(0) }

fn read_on() { Pipe.make_room(Int.max_value()) }

fn piped_main() -> u8 {
  with Stdout = PipedStdout {} { command.main() }
}

// The scene starts a second into BA's session, as the panel stops reading.
fn with_stalled_panel(seconds: Timing, scene: fn(HostProcess)) {
  with_cast_of(piped_main, seconds, host => {
    host.type_text("up tag_printer\nchoose BA\n")
    wait(1s)
    stop_reading()
    scene(host)
  })
}

fn heard() -> List<Text> { (running(ba) else panic("BA is running")).heard }

fn printed(host: HostProcess) -> List<Text> {
  output = host.stdout()
  output.lines().filter_map(line => json.parse(line).at("document").opt_text())
}

type Seconds = Int where 0 <= it <= 8

// The program prints and the passenger scans. The panel then reads this much, and waits.
data Round { tag_kb: u8, pages_read: u8, then: Seconds }

type Rounds = List<Round> where it.size <= 6

test "however the panel reads, the host carries on, and its lines arrive in order" (
  rounds: Rounds,
  ends_input_first: Bool,
) with scenarios {
  with_stalled_panel(Timing {}, host => {
    var tags = List<Text>(), orders = List<Text>()
    for number, round in rounds {
      tag = "{number}{"x".repeat(1000 * Int(round.tag_kb))}"
      tags.push(tag)
      cue(ba, "print 1 tag_printer {tag}")
      wait(0.5s)
      host.type_text("scan {number}\n")
      wait(0.5s)
      orders += ["accepted 1 tag_printer", "scan 1 {number}"]
      expect heard() == orders

      Pipe.make_room(page * round.pages_read)
      wait(1s * round.then)
    }

    if ends_input_first {
      host.close_input()
      wait(5s)
      expect living().is_empty()
    }

    read_on()
    wait(5s)
    expect printed(host) == tags and not host.stdout().contains("ended")
    expect host.exit_code() == if ends_input_first { 0 } else { none }
  })
}
