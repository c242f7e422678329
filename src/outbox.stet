// The notices that are waiting for the panel. A task of their own writes them, so the host carries
// on while the panel is slow to read.
import tasks
import ./kiosk { Timed }
import ./panel { Notice }
import ./stopwatch { tick }

// A panel is lost once it has taken nothing for this long, while output waits.
const patience = 60s

// How long the output gets after a signal.
const last_call = 2s

// A pipe makes room a page at a time, so a larger write could hide that the panel is reading.
const piece_bytes = 4096

const changed = tasks.Notify.new()

pub shared port Outbox = Notices {
  add,
  close,
  is_closed,
  bytes_waiting,
  is_waiting,
  next_piece,
  note_written,
}

pub type Notices {
  buffer: List<u8> = [],
  written: Size = 0,               // how much of the buffer the panel has taken
  ends: Map<Timed, Size> = Map(),  // where the latest of each of these notices ends
  has_last_notice: Bool = false,
} where written <= buffer.size

pub fn Notices.new() -> Notices { Notices {} }

spec fn Notices.waiting(self) -> [u8] { @buffer[@written..] }

// How many of the waiting bytes the panel has to take before it has the whole of this notice.
spec fn Notices.bytes_until(self, timed: Timed) -> Int {
  max((@ends.get(timed) else 0) - @written, 0)
}

fn Notices.bytes_waiting(self) -> Size {
  claim result == @waiting().size

  @buffer.size - @written
}

fn Notices.is_waiting(self, timed: Timed) -> Bool {
  claim result == (@bytes_until(timed) > 0)

  @ends.get(timed) is some(end) and @written < end
}

fn Notices.add(edit self, notice: Notice) {
  // A notice goes behind all that's waiting, and isn't written until all of that is.
  claim @waiting() == (old self).waiting() + notice.line().bytes
  claim every timed: Timed {
    is_added = match timed {
      :warning => notice is :warning(_)
      :ended => notice is :ended(_)
      :retract(job) => notice is :retract(sheet) and sheet.job == job
    }

    @bytes_until(timed) == if is_added { @waiting().size } else { (old self).bytes_until(timed) }
  }

  @buffer.extend(notice.line())
  if notice.timed() is some(timed) { @ends[timed] = @buffer.size }
  changed.wake_all()
}

// Says that no more notices will come.
fn Notices.close(edit self) {
  @has_last_notice = true
  changed.wake_all()
}

fn Notices.is_closed(self) -> Bool { @has_last_notice }

fn Notices.next_piece(self) -> List<u8> {
  claim @waiting().starts_with(result)

  @buffer[@written..].first_items(piece_bytes)
}

fn Notices.note_written(edit self, count: Size) {
  require count <= @bytes_waiting()

  // Only what the panel has taken is forgotten.
  claim @waiting() == (old self).waiting()[count..]
  claim every timed: Timed {
    @bytes_until(timed) == max((old self).bytes_until(timed) - count, 0)
  }

  @written += count

  // Moving the rest up after every piece would take quadratic time.
  if @written >= @bytes_waiting() {
    var ends = Map<Timed, Size>()
    for timed, end in @ends {
      if end > @written { ends[timed] = end - @written }
    }

    self = Notices { ..self, buffer: copy @buffer[@written..], written: 0, ends }
  }

  changed.wake_all()
}

// Waits up to `limit` for this notice to be written.
pub fn wait_for(timed: Timed, limit: Duration) {
  _ = changed.wait_until(limit, () => not Outbox.is_waiting(timed))
}

// Writes the notices while `work` runs, and then the rest of them. `work` has to close the Outbox.
// If the panel is lost, `work` is canceled, and what the panel didn't take is left in the Outbox.
pub fn write_during<R: Owned>(work: fn() -> R) -> R {
  tasks.cancel_when(
    () => {
      outcome = work()
      _ = changed.wait_until(() => Outbox.bytes_waiting() == 0)
      outcome
    },
    () => {
      while changed.wait_until(() => Outbox.bytes_waiting() > 0) and write_waiting() {}
      if not tasks.is_canceled() { return }

      // A signal cancels `work` too, which may have yet to add its last notices.
      _ = tasks.uncanceled(last_call, () => {
        changed.wait_until(() => Outbox.is_closed()) and write_waiting()
      })
    },
  )
}

// Writes until nothing is waiting. Returns false if the panel is lost or the task is canceled
// first.
fn write_waiting() -> Bool {
  // It only writes what's next, and that only counts as written once the panel has taken it.
  claim before Stdout.write_unbuffered(bytes, _) {
    last Outbox.next_piece returned piece and piece == bytes
  }

  claim before Outbox.note_written(count) {
    last Stdout.write_unbuffered(bytes, _) returned :done and count == bytes.size
  }

  // This counts tries and not the clock, so the panel isn't blamed when the host is held up.
  var stalled = 0s
  while Outbox.bytes_waiting() > 0 {
    piece = Outbox.next_piece()

    // A terminal may take part of a piece. The runtime counts the rest as lost if it's given up on.
    match tasks.limit_waits(tick, () => Stdout.write_unbuffered(piece, patience.ms())) {
      :done => {
        Outbox.note_written(piece.size)
        stalled = 0s
      }
      :timed_out | :canceled => {
        if stalled >= patience or tasks.is_canceled() { return false }
        stalled += tick
      }
      :torn(_) | :failed(_) | :malformed => return false
    }
  }

  true
}
