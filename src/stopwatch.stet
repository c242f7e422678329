// The time that deadlines go by. It leaves out the host's hold-ups, since nobody can be late with
// an answer while the host isn't listening.
import ./program { Uptime }

// How often deadlines are looked at while nothing is happening.
pub const tick = 250ms

// A round of the event loop that took longer than this was held up.
const longest_round = tick * 2

pub type Stopwatch { pub readonly uptime: Uptime = 0s, read_at: MonotonicTime }

pub fn Stopwatch.new(now: MonotonicTime) -> Stopwatch { Stopwatch { read_at: now } }

// Call this once in each round. Returns the time that was left out.
pub fn Stopwatch.count_round(edit self, now: MonotonicTime) -> Duration {
  took = now - replace(edit @read_at, now)
  counted = min(took, longest_round)
  @uptime += counted
  took - counted
}

test "a round counts in full up to half a second, and the rest is reported" {
  var now = Clock.monotonic(), stopwatch = Stopwatch(now)
  for (took, left_out, uptime) in [
    (250ms, 0s, 250ms),
    (1h, 1h - 500ms, 750ms),
    (500ms, 0s, 1.25s),
  ] {
    now += took
    expect stopwatch.count_round(now) == left_out and stopwatch.uptime == uptime
  }
}
