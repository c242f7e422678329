// The event loop. It waits for the panel, the programs, the board and the clock at once, passes
// what happens to the Kiosk, and carries out what that decides.
import cli
import queue
import tasks
import ./board { Flight }
import ./board_watcher
import ./config { Config, Slot }
import ./kiosk { Event, Kiosk, Reply, Step }
import ./lines { Lines }
import ./logbook
import ./menu
import ./outbox { Outbox }
import ./panel { Notice }
import ./paper { Job }
import ./processes { Processes, log }
import ./program { Uptime }
import ./protocol { Order }
import ./session { EndReason, Refusal, Session }
import ./stopwatch { Stopwatch, tick }

pub table PanelLost | message: LogLine {
  unreadable        | "can't read from the panel"
  unwritable        | "can't write to the panel"
}

type Host {
  setup: Config,
  kiosk: Kiosk,
  processes: Processes,
  stopwatch: Stopwatch,
  panel_lines: Lines,
  flights: List<Flight> = [],
  ranked_at: Uptime = 0s,
  published_menu: List<menu.Entry>? = none,
}

// Runs the kiosk until the panel's input ends or the task is canceled. However that happens, the
// programs are stopped, so no passenger's session outlives the host.
pub fn run(setup: Config, board_file: Path, launcher: cli.Setting) {
  // `Log` blocks every task while standard error is full, and no deadline would be kept.
  claim never uses Log

  var host = Host {
    setup,
    kiosk: Kiosk(setup),
    processes: Processes(launcher),
    stopwatch: Stopwatch(Clock.monotonic()),
    panel_lines: Lines(),
  }

  with Outbox = outbox.Notices() {
    // The programs are stopped first, however long the panel then takes over the last notices.
    was_readable = outbox.write_during(() => {
      host.serve_with_board(board_file) catch _ {
        host.processes.stop_all()
        return false
      }

      host.processes.stop_all()
      true
    })

    if not was_readable { fail PanelLost.unreadable }
    if Outbox.bytes_waiting() > 0 and not tasks.is_canceled() { fail PanelLost.unwritable }
  }
}

fn Host.serve_with_board(edit self, board_file: Path) {
  // While it serves, the host neither starts its Kiosk afresh nor stops programs behind its back.
  claim never uses Kiosk.new
  claim never uses Processes.stop_all

  poll = @setup.seconds.board_poll
  queue.Queue<List<Flight>>.new(1).with_handle(boards => {
    tasks.cancel_when(
      () => @serve(() => queue.pop(boards)),
      () => board_watcher.watch(board_file, poll, flights => { _ = queue.put(boards, flights) }),
    )
  })
}

fn Host.serve(edit self, next_board: concurrent fn() -> tasks.Next<List<Flight>>) {
  // A write waits for the panel, and meanwhile nobody would be heard and no deadline kept.
  claim never uses Stdout

  // However it ends, the open jobs are retracted.
  claim Host.handle(event: :shutting_down) called

  while not tasks.is_canceled() {
    @take_due_steps()
    @publish()
    unwritten = @kiosk.unwritten()
    (_, input, news, _) = tasks.race(
      () => @processes.wait(),
      () => Stdin.read(1 << 16),
      () => next_board(),
      () => if unwritten.first() is some(timed) {
        outbox.wait_for(timed, tick)
      } else {
        _ = tasks.sleep(tick)
      },
    )

    left_out = @stopwatch.count_round(Clock.monotonic())
    if left_out > 0s { @handle(:held_up(left_out)) }

    // Nothing may wait between reading the clock and this, or a notice would be dated too early.
    for timed in unwritten {
      if not Outbox.is_waiting(timed) { @handle(:written(timed)) }
    }

    // A print job can't be taken back. So it, and whatever follows it, comes after the panel's
    // lines, which may say that its printer has failed or its passenger has gone.
    var events = @processes.take_events()
    first_print = events.find_where(event => event is :reported(_, :print(_, _, _)))
    later_events = events.split_off(first_print else events.size)

    for event in events { @handle(event) }
    if news is :ok(flights) { @flights = flights }
    if news is :ok(_) or @now() - @ranked_at >= @setup.seconds.board_poll { @rank_airlines() }
    if input is :ok(chunk) { @read_panel(@panel_lines.feed(chunk)) }
    for event in later_events { @handle(event) }

    match input {
      :ok(_) | :timed_out | :canceled => {}
      :closed => {
        @publish()
        break
      }
      :failed(_) | :malformed => {
        @sign_off()
        fail PanelLost.unreadable
      }
    }
  }

  @sign_off()
}

// The last retracts don't wait for the programs to stop, which may take all the time that's left.
fn Host.sign_off(edit self) {
  @handle(:shutting_down)
  Outbox.close()
}

// Flights open and close as time passes, so this is needed even when no new board arrives.
fn Host.rank_airlines(edit self) {
  @handle(:ranked(board.rank(@flights, @setup, Clock.now())))
  @ranked_at = @now()
}

fn Host.read_panel(edit self, lines: [Text?]) {
  // Every line of text is parsed, and each that's understood is acted on.
  claim panel.parse_event.calls.size == lines.count(line => line is not none)
  claim after panel.parse_event returned some(event) { Host.handle(event: event) called }

  for line in lines {
    if line is some(text) and panel.parse_event(text, @setup) is some(event) {
      @handle(event)

      // A scan that's right behind the line that lets a session begin has to find it begun. After
      // any other the steps wait, since a `continue` or a report may be further on in this chunk.
      may_begin = @kiosk.choice is not none and @kiosk.paper.open.is_empty()
      if may_begin and event is :chosen(_) | :sensed(_, _) { @take_due_steps() }
    } else {
      // The line isn't logged itself, since it may hold a passenger's data.
      logbook.add("panel: ignoring a line that isn't understood")
    }
  }
}

fn Host.now(self) -> Uptime { @stopwatch.uptime }

fn Host.code(self, slot: Slot) -> Text { @setup.airlines[slot].code }

fn Host.handle(edit self, event: Event) {
  // The Kiosk hears the event as it came, and its reply is carried out.
  claim Kiosk.handle(event: event) called and Kiosk.handle.calls.size == 1
  claim after Kiosk.handle returned some(reply) { Host.send_reply(reply: reply) called }
  claim before Host.send_reply(_, reply) { last Kiosk.handle returned some(reply) }
  claim before Kiosk.handle(output_waiting: bytes) { last Outbox.bytes_waiting returned bytes }

  if @kiosk.handle(event, @now(), Outbox.bytes_waiting()) is some(reply) { @send_reply(reply) }
}

fn Host.send_reply(edit self, reply: Reply) {
  // The program and the panel are each told what the reply calls for, and nothing else.
  claim Processes.send.calls.size <= 1
  claim Host.notify.calls.size <= match reply {
    :end(_, _, retracts) => 1 + retracts.size
    :retract(jobs) => jobs.size
    else => 1
  }

  claim match reply {
    :wait(slot) => only_notifies(:waiting(panel.Waiting { airline: @code(slot) }))
    :refuse(slot, reason) => only_notifies(:refused(panel.Refused { airline: @code(slot), reason }))
    :resume(live) => only_notifies(:resumed(panel.Resumed { session: live.id }))
    :update_services(live) => only_orders(live.slot, :services(live.id, @kiosk.offered(live.slot)))
    :pass_scan(live, document) => only_orders(live.slot, :scan(live.id, document))
    :pass_report(live, job, word) => only_orders(live.slot, :paper(live.id, job, word))
    :print(live, printer, document, job) => orders(live.slot, :accepted(live.id, printer, job))
      and notifies(:print(panel.Print { session: live.id, printer, document, job }))
    :refuse_print(slot, id, printer) => only_orders(slot, :refused(id, printer))
    :end(live, reason, retracts) => has_ended(@setup, live, reason, retracts)
    :retract(jobs) => Host.retract(jobs: jobs) called and Processes.send never called
  }

  match reply {
    :wait(slot) => @notify(:waiting(panel.Waiting { airline: @code(slot) }))
    :refuse(slot, reason) => @refuse(slot, reason)
    :resume(live) => @notify(:resumed(panel.Resumed { session: live.id }))
    :update_services(live) =>
      @processes.send(live.slot, :services(live.id, @kiosk.offered(live.slot)))
    :pass_scan(live, document) => @processes.send(live.slot, :scan(live.id, document))
    :pass_report(live, job, word) => @processes.send(live.slot, :paper(live.id, job, word))
    :print(live, printer, document, job) => {
      @notify(:print(panel.Print { session: live.id, printer, document, job }))
      @processes.send(live.slot, :accepted(live.id, printer, job))
    }
    :refuse_print(slot, id, printer) => @processes.send(slot, :refused(id, printer))
    :end(live, reason, retracts) => @end_session(live, reason, retracts)
    :retract(jobs) => @retract(jobs)
  }
}

fn Host.take_due_steps(edit self) {
  // Every step is carried out, as the Kiosk gave it, until there are no more.
  claim after Kiosk.advance returned some(step) { Host.take_step(step: step) called }
  claim before Host.take_step(_, step) { last Kiosk.advance returned some(step) }
  claim last Kiosk.advance returned none

  now = @now()
  while @kiosk.advance(now) is some(step) { @take_step(step) }
}

fn Host.take_step(edit self, step: Step) {
  // A process is started or stopped just when the step says so, whatever the reason.
  claim before Processes.start(_, slot, code) {
    step == :start(slot) and code == (old self).code(slot)
  }

  claim before Processes.stop(_, slot) { step is :stop(stopped, _) and stopped == slot }

  // The program and the panel are each told what the step calls for, and nothing else.
  claim Processes.send.calls.size <= 1
  claim Host.notify.calls.size <= match step {
    :end(_, _, retracts) => 1 + retracts.size
    :retract(jobs) => jobs.size
    else => 1
  }

  claim match step {
    :start(_) => Processes.start called and is_silent()
    :stop(_, _) => Processes.stop called and is_silent()
    :ping(slot) => only_orders(slot, :ping)
    :end_rest(_) => is_silent()
    :refuse(slot, reason) => only_notifies(:refused(panel.Refused { airline: @code(slot), reason }))
    :begin(live) => orders(live.slot, :begin(live.id, @kiosk.offered(live.slot)))
      and notifies(:began(panel.Began { session: live.id, airline: @code(live.slot) }))
    :warn(live) => only_notifies(:warning(panel.Warning {
      session: live.id,
      seconds_left: @setup.seconds.warning,
    }))
    :end(live, reason, retracts) => has_ended(@setup, live, reason, retracts)
    :retract(jobs) => Host.retract(jobs: jobs) called and Processes.send never called
    :call_staff(job) => only_notifies(:stuck(panel.Sheet { job: job.id, printer: job.printer }))
  }

  match step {
    :start(slot) => {
      log(@code(slot), "starting")
      @processes.start(slot, @code(slot))
    }
    :ping(slot) => @processes.send(slot, :ping)
    :stop(slot, reason) => {
      log(@code(slot), "stopping, since {reason.message}")
      @processes.stop(slot)
    }
    :end_rest(_) => {}
    :refuse(slot, reason) => @refuse(slot, reason)
    :begin(live) => {
      log(@code(live.slot), "session {live.id} began")
      @processes.send(live.slot, :begin(live.id, @kiosk.offered(live.slot)))
      @notify(:began(panel.Began { session: live.id, airline: @code(live.slot) }))
    }
    :warn(live) =>
      @notify(:warning(panel.Warning { session: live.id, seconds_left: @setup.seconds.warning }))
    :end(live, reason, retracts) => @end_session(live, reason, retracts)
    :retract(jobs) => @retract(jobs)
    :call_staff(job) => {
      logbook.add("{job.printer}: job {job.id} is stuck")
      @notify(:stuck(panel.Sheet(job)))
    }
  }
}

fn Host.refuse(edit self, slot: Slot, reason: Refusal) {
  @notify(:refused(panel.Refused { airline: @code(slot), reason }))
}

fn Host.end_session(edit self, ended: Session, reason: EndReason, retracts: [Job]) {
  claim before Host.retract { notifies(:ended(panel.Ended { session: ended.id, reason })) }

  log(@code(ended.slot), "session {ended.id} ended: {reason.name}")
  if not @setup.airlines[ended.slot].single_use { @processes.send(ended.slot, :wipe(ended.id)) }
  @notify(:ended(panel.Ended { session: ended.id, reason }))
  @retract(retracts)
}

fn Host.retract(self, jobs: [Job]) {
  // Each job gets one retract, in order.
  claim Host.notify.calls.size == jobs.size and Outbox.add.calls.size == jobs.size
  claim every at, job in jobs {
    Outbox.add.calls[at].args.notice == :retract(panel.Sheet { job: job.id, printer: job.printer })
  }

  for job in jobs { @notify(:retract(panel.Sheet(job))) }
}

fn Host.notify(self, notice: Notice) {
  claim Outbox.add(notice) called and Outbox.add.calls.size == 1

  Outbox.add(notice)
}

// Sends the panel the menu if it has changed, behind this round's other notices.
fn Host.publish(edit self) {
  // The only menu that's sent is the Kiosk's as it is now, and it's sent whenever it has changed.
  claim before Host.notify(_, notice) {
    notice == :menu(panel.Menu { airlines: menu.entries(old @kiosk) })
  }

  claim @published_menu == menu.entries(@kiosk)
  claim @published_menu == old @published_menu or Host.notify called

  airlines = menu.entries(@kiosk)
  if @published_menu != airlines {
    @notify(:menu(panel.Menu { airlines }))
    @published_menu = airlines
  }
}

spec fn orders(slot: Slot, order: Order) -> Bool { Processes.send(slot: slot, order: order) called }

spec fn notifies(notice: Notice) -> Bool { Host.notify(notice: notice) called }

spec fn only_orders(slot: Slot, order: Order) -> Bool {
  orders(slot, order) and Host.notify never called
}

spec fn only_notifies(notice: Notice) -> Bool { notifies(notice) and Processes.send never called }

spec fn is_silent() -> Bool { Processes.send never called and Host.notify never called }

// However a session ended, its retracts are sent. Its program is told to wipe it, unless that's
// single use, and then it's told nothing.
spec fn has_ended(setup: Config, ended: Session, reason: EndReason, retracts: [Job]) -> Bool {
  notifies(:ended(panel.Ended { session: ended.id, reason }))
    and Host.retract(jobs: retracts) called
    and setup.airlines.get(ended.slot) is some(airline)
    and if airline.single_use {
      Processes.send never called
    } else {
      orders(ended.slot, :wipe(ended.id))
    }
}
