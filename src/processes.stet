// The processes of the airlines' programs.
import children
import cli
import exec
import system
import tasks
import ./config { Slot }
import ./kiosk { Event }
import ./lines { Lines, max_line_bytes }
import ./logbook
import ./orphans { Orphans }
import ./protocol { Order }

// How long a program has between SIGTERM and SIGKILL.
const grace = 2s

// How long the helpers of a program that exits by itself have to pass on its last lines.
const time_to_relay = 1s

// An orphan that's still alive this long after its program's exit is worth a line in the log.
const wait_before_logging = 1s

pub type Processes {
  launcher: cli.Setting,
  running: children.Children<Slot>,
  orphans: Orphans,
  outputs: Map<Slot, Output> = Map(),
  unswept_exits: Map<Slot, Exit> = Map(),  // held back until their orphans are gone
  suspects: Map<Int, List<Slot>> = Map(),  // the programs that may have left each orphan
  early_events: List<Event> = [],          // what a flush came across
}
  claim every method { @launcher.text() == (old @launcher).text() }

type Output { code: Text, lines: Lines, has_sent_bad_line: Bool = false }

type Exit { code: Text, at: MonotonicTime, is_wait_logged: Bool = false }

pub fn Processes.new(take launcher: cli.Setting) -> Processes {
  claim result.launcher.text() == launcher.text()

  Processes {
    launcher,
    running: children.Children<Slot>.new(16 * max_line_bytes),
    orphans: Orphans(),
  }
}

// A start that fails shows up later, as an exit.
pub fn Processes.start(edit self, slot: Slot, code: Str) {
  // It runs nothing but the launcher. A command that std has rejected has no words, and never runs.
  claim before exec.start(command, _) {
    command.words() == ["/usr/bin/nice", "-n", "0", "--", (old @launcher).text(), code]
      or command.words() == []
  }

  // The next session waits for an exit, so that's the whole tree's, and is never assumed after a
  // time.
  claim before exec.start(_, options) { options.group is :tree(_) }
  claim before children.Children<Slot>.add(_, key, _, timeout, stop) {
    key == slot and timeout == forever and stop.after_kill == forever
  }

  options = exec.Start {
    input: :pipe,
    output: :pipe,
    error: :inherit,
    // A helper may hold a passenger's data too, so an exit only counts once the whole tree is gone.
    group: :tree(time_to_relay),
    input_permit: exec.any_input(),
  }

  // `exec.start` waits until the program's file has opened. A task of its own wouldn't do, since a
  // start that's given up on blocks every task for a second, and its process can't be killed. So
  // `nice`, which changes nothing here, opens the launcher in a process that can be stopped like
  // any other. `env` would misread a path that has an `=`.
  command = exec.any_command(["/usr/bin/nice", "-n", "0", "--", @launcher.text(), code])
  started = exec.start(command, options)

  // With a limit on `after_kill`, a process that outlived it would be reported as having exited.
  if not @running.add(slot, started, stop: exec.StopOptions { grace, after_kill: forever }) {
    panic("a program is only started when it has no process")
  }

  @outputs[slot] = Output { code, lines: Lines() }
}

pub fn Processes.stop(edit self, slot: Slot) {
  claim children.Children<Slot>.stop(key: slot) called
  claim before children.Children<Slot>.stop(_, key) { key == slot }

  @flush()  // A child with input still queued would be killed at once, with no SIGTERM.
  @running.stop(slot)
}

pub fn Processes.stop_all(edit self) {
  @flush()
  @running.stop_all()
  tasks.uncanceled(grace, () => {
    while @orphans.sweep() is not some([]) and tasks.sleep(10ms) is :woke {}
  })
}

pub fn Processes.send(edit self, slot: Slot, order: Order) {
  // An order goes to its own program alone.
  claim children.Children<Slot>.send called
  claim before children.Children<Slot>.send(_, key, bytes) {
    key == slot and bytes == order.line().bytes
  }

  match @running.send(slot, order.line()) {
    :queued => {}
    // It has exited, or else it will miss its next ping.
    :closed => {}
    // It mustn't carry on as if it had heard everything. With no more pings, it's soon frozen.
    :full => {
      log(@outputs[slot].code, "closing its input, which it isn't reading")
      @running.close(slot)
    }
  }
}

// Writes the orders that are queued, as far as it can without waiting.
pub fn Processes.flush(edit self) {
  tasks.limit_waits(0s, () => @running.wait())

  // Until these are taken out, the next `wait` wouldn't read the answers to those orders.
  @early_events = @take_events()
}

// Waits until there may be events. Canceling this loses nothing.
pub fn Processes.wait(edit self) {
  if @early_events.is_empty() { @running.wait() } else { @flush() }
}

pub fn Processes.take_events(edit self) -> List<Event> {
  // What's read is put down to the program that wrote it, and only a real exit is reported.
  claim before Output.reports(_, sender, _) {
    last children.Children<Slot>.next returned some(:output(writer, _)) and writer == sender
  }

  claim every slot: Slot {
    if result.has(:exited(slot)) or @unswept_exits.has(slot) {
      (old @early_events).has(:exited(slot))
        or (old @unswept_exits).has(slot)
        or any children.Children<Slot>.next returned news {
          news is some(:exited(dead, _)) and dead == slot
        }
    }
  }

  // No exit is reported without a look at the orphans.
  claim every slot: Slot {
    not result.has(:exited(slot))
      or (old @early_events).has(:exited(slot))
      or (last Processes.take_dead returned dead and dead.has(slot))
  }

  var events = replace(edit @early_events, [])
  while @running.next() is some(news) {
    match take news {
      :output(slot, chunk) => events.append(@outputs[slot].reports(slot, chunk))
      :exited(slot, ending) => {
        log(@outputs[slot].code, describe(ending.status))
        @unswept_exits[slot] = Exit { code: @outputs[slot].code, at: Clock.monotonic() }
        _ = @outputs.swap_remove(slot)
      }
      :error(_, _) | :writable(_) => {}
    }
  }

  for slot in @take_dead() { events.push(:exited(slot)) }

  events
}

// Returns the programs that have exited, and that no living orphan can have come from.
fn Processes.take_dead(edit self) -> List<Slot> {
  claim every slot: Slot {
    (old @unswept_exits).has(slot) == (result.has(slot) or @unswept_exits.has(slot))
  }

  claim result.is_empty()
    or (last Orphans.sweep returned some(left) and every pid in left {
      @suspects.get(pid) is some(slots) and every slot in result { not slots.has(slot) }
    })

  if @unswept_exits.is_empty() { return [] }
  left = @orphans.sweep() else {
    for _, edit exit in @unswept_exits { exit.log_wait(none) }
    return []
  }

  // A program's watcher holds its orphans until it ends. So a new one may be from any program that
  // has ended by now, even if that hasn't been reported yet, and from no other.
  var ended = @unswept_exits.keys()
  for slot, _ in @outputs {
    if not (@running.child(slot) is some(child) and not Exec.has_ended(child)) { ended.push(slot) }
  }

  @suspects = Map.of(left, pid => (pid, @suspects.get(pid) else ended))

  var dead = List<Slot>()
  for slot, edit exit in @unswept_exits {
    own = left.filter(pid => @suspects[pid].has(slot))
    if own.is_empty() { dead.push(slot) } else { exit.log_wait(own) }
  }

  @unswept_exits.retain((slot, _) => not dead.has(slot))
  dead
}

fn Exit.log_wait(edit self, pids: List<Int>?) {
  if @is_wait_logged or Clock.monotonic() - @at < wait_before_logging { return }
  @is_wait_logged = true
  log(@code, match pids {
    some(left) => "waiting for processes that it may have left, and that can't be killed: {left}"
    none => "waiting for the system to say whether it left any processes"
  })
}

// A bad line isn't logged itself, since it may hold a passenger's data.
fn Output.reports(edit self, slot: Slot, take chunk: List<u8>) -> List<Event> {
  // A program can only speak for itself, and never for another, the panel or the host.
  claim every event in result { event is :reported(sender, _) and sender == slot }

  var events = List<Event>()
  for line in @lines.feed(chunk) {
    if line is some(text) and protocol.parse_report(text) is some(report) {
      events.push(:reported(slot, report))
    } else if not @has_sent_bad_line {
      @has_sent_bad_line = true
      log(@code, "ignoring lines that aren't understood")
    }
  }

  events
}

fn describe(status: exec.ExitStatus) -> LogLine {
  match status {
    :exited(code) => "exited with code {code}"
    :killed(signal) => "killed by signal {signal}"
    :not_runnable => "/usr/bin/nice isn't a program"
    :failed(cause) => "can't run the launcher through /usr/bin/nice: {cause}"
    :needs_terminal => "needed the terminal"
    :canceled | :timed_out | :too_large => "stopped"
  }
}

// Logs a line about an airline. Its code is only letters and digits, so it needs no quotes.
pub fn log(code: Str, message: LogLine) { logbook.add("{system.unquoted_line(code)}: {message}") }
