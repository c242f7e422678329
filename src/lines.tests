// One line, or many of the same.
type Run =
  | order
  | order_with_cr_lf
  | accented
  | empty(count: Count)
  | touches(count: Count)
  | blank
  | not_utf8
  | broken
  | longest
  | too_long

// A flood is more lines than one read of the panel can hold.
table Count | lines: Size {
  one       | 1
  few       | 3
  many      | 1000
  flood     | 70_000
}

type Runs = List<Run> where it.size <= 8

// Returns what's written for one of the run's lines, and what has to be read for it.
fn Run.line(self, number: Int) -> (List<u8>, Text?) {
  text = match self {
    :order => "scan {number}"
    :order_with_cr_lf => return (concat(["scan {number}\r\n"]), "scan {number}")
    :accented => "scan ÅSTRÖM… {number}"
    :empty(_) => ""
    :touches(_) => "touch"
    :blank => "  "
    :not_utf8 => return ([0xc3, '\n'], none)
    :broken => return (concat(["scan a\rcancel\n"]), none)
    :longest => "x".repeat(1_048_575)
    :too_long => return (concat(["x".repeat(1_048_576), "\n"]), none)
  }

  (concat([text, "\n"]), text)
}

test "every line is read once and in order, as soon as it's whole, however it's split" (
  runs: Runs,
  read_sizes: List<u16>,
) {
  var stream = List<u8>(), expected = List<Text?>()
  for number, run in runs + [Run.order] {
    (written, line) = run.line(number)
    for _ in 0..if run is :empty(count) | :touches(count) { count.lines } else { 1 } {
      stream.extend(written)
      expected.push(line)
    }
  }

  stream.extend("half a li")

  var lines = Lines(), found = List<Text?>(), rest = stream[..]
  for size in read_sizes.map(size => Int(size)) + [stream.size] {
    chunk = rest.first_items(size)
    rest = rest[chunk.size..]
    complete = lines.feed(chunk)
    expect complete.size == chunk.count(byte => byte == '\n')
    found.append(complete)
  }

  expect found == expected
}

test "no two places to split the input lose a line" {
  stream = "up\n\n\r\nÅ\r\na\rb\ndown\n".bytes
  for first in 0..=stream.size {
    for second in first..=stream.size {
      var lines = Lines()
      found = [stream[..first], stream[first..second], stream[second..]].flat_map(
        chunk => lines.feed(chunk)
      )
      expect found is [some("up"), some(""), some(""), some("Å"), none, some("down")]
    }
  }
}
