// Splits a stream into lines of text, for the panel and the programs alike.
import streams

// This is far more than a scan or a print job, and keeps a runaway program from filling our memory.
pub const max_line_bytes = 1 << 20

pub type Lines { reader: streams.LineReader }

pub fn Lines.new() -> Lines { Lines { reader: streams.LineReader.new(max_line_bytes) } }

// Returns the lines that this chunk completes, with none for each that's too long or isn't text.
// A line without its line break is never returned, since it may be half of a print job.
pub fn Lines.feed(edit self, take chunk: List<u8>) -> List<Text?> {
  // No line holds any of Unicode's line breaks, so a scan that's passed on can't become two orders.
  claim every line in result {
    if line is some(text) {
      text.bytes.all(byte => byte >= ' ')
        and not (text.contains("\u{85}") or text.contains("\u{2028}") or text.contains("\u{2029}"))
    }
  }

  // It goes on until there are no more lines, and returns each once, in order.
  claim last Lines.next returned none
  claim result.size == Lines.next.calls.size - 1
  claim every at, line in result { Lines.next.calls[at].result == some(some(line)) }

  var complete = List<Text?>()
  while take @next(edit chunk) is some(line) { complete.push(line) }
  complete
}

// Takes the next line out of the chunk, as `feed` gives it, if there's a whole one.
fn Lines.next(edit self, edit chunk: List<u8>) -> Text?? {
  has_line = @reader.next_from_buffer(edit chunk, false) catch streams.LineTooLong(_) {
    return some(none)
  }

  if has_line { some(as_text(@reader.line())) } else { none }
}

// Besides LF, some readers break a line at a lone CR, a form feed or one of these.
const line_breaks: List<Text> = ["\u{85}", "\u{2028}", "\u{2029}"]

// A line break of any kind in a barcode could forge an order.
fn as_text(line: [u8]) -> Text? {
  text = try line.utf8()
  has_break = text.bytes.any(byte => byte < ' ') or line_breaks.any(mark => text.contains(mark))
  if has_break { none } else { text }
}

test "a line may arrive in pieces" {
  var lines = Lines()
  expect lines.feed("rea".bytes).is_empty()
  expect lines.feed("dy\r\npong\npo".bytes) is [some("ready"), some("pong")]
}

test "a bad line is skipped whole" {
  var lines = Lines()
  bad = each(concat(["a\rb"]), List.filled(1, u8(255)), List.filled(max_line_bytes + 1, u8('x')))
  expect lines.feed(bad) + lines.feed("pong\nready\n".bytes) is [none, some("ready")]
}

test "a scan that some readers would take for two lines is skipped" {
  var lines = Lines()
  expect lines.feed("scan DOE\u{2028}services 1 bag_tags\n".bytes) is [none]
  expect lines.feed("scan ÅSTRÖM…\n".bytes) is [some("scan ÅSTRÖM…")]
}
