// Stand-ins for the airlines' programs, for scenes that only look at the host's output and log.
import io
import tasks

// Writes a line as an airline's program.
pub fn say(line: Str) {
  io.write_stdout("{line}\n") catch _ {}
}

// Prints a bag tag for each scan, apart from a few scans that tell it how to behave.
pub fn scan_driven_program() -> u8 {
  var input = io.stdin(), wipes = true
  say("ready")
  while (input.read_line() catch _ { return 1 }) is some(line) {
    match line.utf8_lossy().words().list() {
      ["ping"] => say("pong")
      ["scan", _, "crash"] => return 3
      ["scan", _, "freeze"] => _ = tasks.sleep(24h)
      ["scan", _, "hoard"] => wipes = false
      ["scan", id, "finish"] => say("done {id}")
      ["scan", id, document] => say("print {id} tag_printer {document}")
      ["wipe", id] => if wipes { say("wiped {id}") }
      else => Log.line("heard {line.utf8_lossy()}")
    }
  }

  0
}

// It's never ready.
pub fn silent_program() -> u8 {
  _ = tasks.sleep(24h)
  0
}
