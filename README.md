# Shared kiosk host
Keeps the right airlines' check-in programs running on a shared kiosk. It follows the departure
board, lends the scanner and the printers to the airline that a passenger chooses, clears up after
those who walk away, and restarts programs that freeze.

## Try it
    stet build
    demo/departures > tmp/board.json
    tmp/main --config demo/kiosk.json --board tmp/board.json --launcher demo/airline

You're now the *panel*, which on a real kiosk is the software that runs the screen and the devices.
Type these lines, one at a time. Qantas is loaded in place of another airline, and prints a bag tag.
The last two say that the tag is in the slot, and then that the passenger has taken it.

    up tag_printer
    choose QF
    scan DOE/JO
    printed 1
    taken 1

If you leave the tag for 20 seconds, the host asks you to retract it. No session begins until it's gone.

Then type `choose BA` and wait. You're warned after 20 seconds, and the session ends 10 later unless you
type `continue`.

The host stops its programs and exits with 0 when its input ends (Ctrl-D), or with 1 if it loses the
panel. A signal stops them too. Bad options or a bad config exit with 2. The log is on standard error.

## The config
[demo/kiosk.json](demo/kiosk.json) gives the kiosk's memory, and each airline's code, name, memory
and services. `check_in` needs no device, `passport_check` needs the `scanner`, `boarding_pass` the
`pass_printer`, and `bag_tags` the `tag_printer`. `watched_printers` lists, once each, any printers
that can sense paper and pull it back. An airline may be [single use](#single-use-programs). Any of
these may be set under `seconds`:

| Name | Default | The time |
|-|-:|-|
| `idle` | 45 | from a passenger's last touch or scan to the warning |
| `warning` | 15 | from writing the warning to the end of the session |
| `wipe` | 5 | for a program to confirm a wipe, before it's stopped |
| `collect` | 20 | for a passenger who has finished to take their paper, from writing `ended` |
| `retract` | 10 | from writing a retract until its job is stuck |
| `start` | 30 | for a program to become ready |
| `wait` | 60 | for a choice to become a session, before it's refused |
| `ping`, `pong` | 5, 10 | between pings, and for a program to answer one |
| `gap` | 60 | without a passenger, before routine restarts and unloading |
| `routine_restart` | 14400 | that a program runs before it's due for a restart |
| `check_in_opens`, `check_in_closes` | 10800, 1800 | before a departure |
| `board_poll` | 5 | between reads of the board |

## The board
This is a JSON file that something else keeps up to date. A delay is a later `departs`.

    [{"airline": "BA", "departs": "2027-01-07T14:05:00Z", "canceled": false}]

`canceled` may be null or missing, which counts as false. A row that isn't a valid flight is skipped,
and the log gives the number of those each time that it changes. A board is damaged only if it isn't
a JSON list, or has rows and none is valid.

The airlines with the most flights open for check-in are kept loaded, as far as they fit. Any other
is loaded when it's chosen.

## The panel
It writes these lines to the host's standard input: `choose CODE`, `touch`, `continue`, `cancel`,
`scan DATA`, `up DEVICE`, `down DEVICE`, and the reports under [Paper](#paper). A device is down until
it's reported up. The host answers on standard output, with a JSON object on each line:

| `event` | Other fields |
|-|-|
| `menu`, at the start and at each change | `airlines`, each with `code`, `name`, `services` and a `status` of `ready`, `on_request` or `unavailable` |
| `waiting`, when a choice is accepted | `airline` |
| `refused` | `airline`, and a `reason` of `busy`, `unavailable`, `canceled` or `timed_out` |
| `began` | `session`, `airline` |
| `warning` | `session`, `seconds_left` |
| `resumed` | `session` |
| `print` | `session`, `printer`, `document`, and `job` if the printer is watched |
| `ended` | `session`, and a `reason` of `finished`, `canceled`, `abandoned` or `program_failed` |
| `retract`, `stuck` | `job`, `printer` |

Only `continue` resumes a warned session, and the panel sends it when the passenger confirms that the
session is theirs. **The host can't tell who confirmed,** so a stranger who does so gets the session.
During a warning, `touch` does nothing, a scan is dropped and a choice is refused as `busy`. At any
other time, `continue` is just a `touch`.

While the panel is slow to read, the host carries on and its lines wait. They arrive whole and in
order, even if the host's input has ended meanwhile. A warning's time starts when it's written to the
panel's pipe. The panel is lost once it has taken nothing for 60 seconds while output waits. A pipe
makes room a page at a time, usually 4 KiB, so the host can't see a panel take less than that.
A print job is `refused` if 4 MiB or more of output is already waiting in the host.

## Paper
Accepted jobs on watched printers are numbered in one series, from 1 in each run. The panel reports on
each with `printed JOB` (it's in the slot), `taken JOB`, `failed JOB` (nothing came out) or
`retracted JOB` (it's pulled in, or dropped unprinted). A job is *open* until one of the last three,
and nothing else closes it. A report on a job that isn't open, or a second `printed`, doesn't count.
While 20 jobs are open, another for a watched printer is `refused`.

- **During the session,** even a warning, its program gets each report that counts. A `taken` that
  counts is also a `touch`.
- **After it,** no program does, and the host sends a `retract` for each open job, in order of number.
  A passenger who finished first has `collect` seconds, which start again at each `printed` or `taken`
  that counts. After any other ending, the retracts come right behind `ended`.
- **No session begins while a job is open.** Choices wait and time out, as during a wipe. Wiping,
  loading, eviction and routine restarts carry on.
- **A job is stuck** if it's still open `retract` seconds after its retract was written. The host sends
  `stuck` once, so that the panel can call staff, and logs it. Until the last stuck job closes, every
  airline is `unavailable` and choices are refused, though the board's programs stay loaded.
- **When the host shuts down,** it sends a retract for each open job that has had none, and awaits no
  answer. **A new run knows nothing of old paper,** so the panel has to clear that itself.

**The panel's reports are trusted.** If it says that a pass has gone, the next session can begin.

## An airline's program
The host runs `LAUNCHER CODE`, and talks to it on its standard input and output.
[demo/airline](demo/airline) is a whole one. N is the session's number.

| The host says | The program says |
|-|-|
| | `ready`, once it has loaded |
| `ping` | `pong` |
| `begin N SERVICE…`, and `services N SERVICE…` when a device fails or returns | |
| `scan N DATA` | |
| `accepted N PRINTER`, with `JOB` after it if the printer is watched, or `refused N PRINTER`, in answer | `print N PRINTER DATA` |
| `paper N JOB WORD`, where WORD is `printed`, `taken`, `failed` or `retracted` | |
| | `done N`, when the passenger has finished |
| `wipe N` | `wiped N`, only in answer, and once the passenger's data is gone |

The host runs the launcher through `/usr/bin/nice -n 0`, and never opens it itself. So if it's slow to
open, as on a stalled network share, everything else carries on. The delay counts against `start`, and
the program's memory is counted meanwhile. **The host's own file and /usr/bin/nice have to be on a disk
that answers,** since the host does wait for those at each start.

A line from the panel or a program is UTF-8 of up to 1 MiB with its ending. It has no character below
a space and no other line break (U+0085, U+2028 or U+2029). So encode DATA that's binary or has
several lines, in base64 for example.

When a program exits by itself, its helpers have **1 second** to pass on its lines, as when its output
goes through `tee`. Those count as said before the exit, and then whatever is left is killed. A program
that leaves no helper causes no delay.

A program is dead only when the processes that it started are gone too, even one that the host has no
right to kill, as under sudo. Until then its memory stays counted, and behind its unwiped session,
choices wait and time out as usual. Once it has been stopping for 5 seconds, a choice no longer waits
for its memory, and room is made among the other programs. If the choice can't fit beside it, nothing
is evicted for it, and it waits.

The log says once what the host is waiting for, and service returns by itself. If the host can't tell
whose a process is, it waits. So an orphan holds up every program that had exited by the time the host
first saw it. There are limits:
- It only sees processes below it, and only on Linux with /proc. It doesn't see one that a daemon
  starts for a program. On another system, one that can't be killed is given up on within 10 seconds.
- It can still shut down, within 15 seconds. It leaves such a process running, and the next host to
  start knows nothing of it.

## Single-use programs
If an airline's program can't wipe, give that airline `"single_use": true` in the config, and each
passenger gets a fresh one. The default is false, and any value but true or false is a bad config.

- **When its session ends,** for any reason, the host sends no `wipe`. It stops the program at once,
  and logs that it's single use. The next session waits until it's dead.
- **That isn't a failure,** so the program doesn't rest. Nor is an exit of its own behind its `done`,
  with any status. A session that ends as `program_failed` still counts as one failure, and so does a
  failure outside a session.
- **A `finished` session clears its count of failures,** so its next rest is the shortest. One that's
  `canceled` or `abandoned` doesn't.
- **The airline stays on the menu** as `on_request` until a fresh program is ready. That's loaded as
  the last passenger's program, without waiting for a gap.
- A choice that's canceled or times out doesn't use a program up.

## What's proved
**The decisions,** in src/kiosk.stet, src/paper.stet and src/menu.stet, whatever events come in
whatever order. A program *rests* after a failure, and its airline is unavailable meanwhile. A *gap* is
a time with no session or choice, at least `gap` seconds after a passenger was last seen.
- A program isn't stopped during its session. Until that's wiped, it's only stopped for being frozen,
  failing to wipe or being single use, and never to load another. Nor is one evicted while a passenger
  waits for it.
- A session begins only after the last one's program has confirmed that session's wipe, or has been
  reported dead. Each session has a new number, so an earlier wipe can't count for it.
- A single-use program never gets a second session. Once its session has ended it's stopped, unless it
  has exited, and no session begins until it's reported dead. No other is stopped as single use.
- If that session was finished, canceled or abandoned, the program doesn't rest and its count of
  failures doesn't rise, however it exits. If it ended as `program_failed`, the program does rest.
- An airline's count of failures rises by one with each rest. It's cleared just by a run of 5 minutes
  or, for a single-use airline, by a finished session.
- No session begins while a job is open. Each accepted job on a watched printer is opened with
  the next number, and closes just when the panel reports it taken, failed or retracted.
- A report is passed on just when it counts and the session that printed the job is live, and only to
  that session's program.
- No job is retracted during its session, or before a passenger who finished has had the full time to
  collect since `ended` was reported written, unless the host shuts down. Only a `printed` or a
  `taken` that counts starts that time again. Each open job gets one retract, in order of number, when
  that time runs out, with any other ending, or at a shutdown.
- A job is stuck just when it has stayed open for the full time since its retract was reported written.
  While one is, no airline is offered, and no choice is accepted or left waiting.
- The menu never has bag tags, or any other service, unless its device was last reported up. It has
  all of an airline's other services, unless that program is resting after a failure or paper is stuck.
- Only the program of a live session gets scans or can print, and only on a printer that's up. It
  hears of each change in the devices, and gets each scan except during a warning, when it gets none.
- Its print jobs are accepted just when their printer is up and under 4 MiB of output is waiting, and
  on a watched printer, under 20 jobs are open.
- A warned session resumes just when the panel says `continue`. No touch, scan or choice moves its end.
- A session ends just when its passenger cancels, its own program finishes, dies or freezes, or a
  warning has gone unanswered for its full time since it was reported written. The reason that's
  given is the true one. Unless its program is frozen, a quiet session is warned.
- A program is stopped as frozen, late to start or unwiped only once it has missed that deadline,
  and none that has missed one is left alone.
- A choice is accepted unless the kiosk is busy or the airline can offer nothing. The session begins
  once the last is wiped or dead, the program is ready and no job is open, unless the passenger
  cancels, the airline becomes unavailable or the wait runs out.
- Once the last session is wiped or dead, room is made for a choice whose program isn't loaded. That
  only waits for programs that have been stopping for under 5 seconds. If it can't fit beside those that
  have been stopping for longer, nothing is evicted.
- The declared memory of the programs that have started and not yet exited fits in the kiosk's.
- A program is evicted only while another lacks room, and that one is chosen, on the board or the last
  passenger's. It isn't proved that the eviction helps.
- In a gap, the board's airlines are loaded from the top for as long as they fit, apart from any that
  are resting. Those are never unloaded as not needed, and are only evicted if there's a passenger or
  has been one since the last gap.
- Routine restarts happen only in a gap, and one at a time. In a gap, they do happen, once those
  airlines are loaded and no program is starting. Each also waits until the last one's airline has been
  ready again, or was stopped `routine_restart` seconds ago. Loading, unloading and sessions don't wait
  for that. The loads and the restarts may both have to wait for a program that's being stopped.
- A program doesn't rest after a routine restart, an eviction or an unloading.

**Carrying them out,** in src/host.stet, src/processes.stet and the modules that they use:
- Each decision is passed on to the right program and to the panel's queue. So a session that ends
  is sent a `wipe` just when its airline isn't single use, and every stop is asked of the process.
- While it serves, src/host.stet gives no other order or notice, and asks for no other start or
  stop. Each menu that it queues is the current one.
- The only command that the host runs is `/usr/bin/nice -n 0 -- LAUNCHER CODE`, with the launcher that
  its command line names.
- src/processes.stet has std start, stop or write to a program only when it's asked to.
- Where it collects exits, it finds a program dead only after std has reported the exit. If it can
  adopt orphans, it also waits until the system lists none that it has put down to that program.
- The panel's queue keeps its bytes in order, and drops them only after a write has succeeded. It
  says that a warning, an `ended` or a job's retract is waiting until the whole of the latest one is
  written.
- However the loop ends, it first queues a retract for each open job that has had none.
- src/lines.stet returns every line that it finds, in order. Once the loop has passed on the panel's
  lines, each that's understood is acted on.
- As it's read, a program's line is put down to that program, and a line from the panel to no program.
  No line that's read holds a line break or a character below a space.

**Where the proofs stop.** They start from the events and the times that the Kiosk is given, and end
where a line is queued or std is asked to start or stop a process. They're about calls that return,
so they don't rule out a panic, which would end the host and its programs. Two jobs that the rules
above rely on are only tested:
- **Getting the programs' lines and exits to the Kiosk,** in order, with none lost or made up. So it's
  only tested that a program that's reported dead has really exited, and that a single-use program's
  `done` is heard before its exit.
- **Sending a new menu whenever it changes,** as when the tag printer fails.

## What's only tested
- Ranking the board, which program is evicted first, loading a smaller airline when a larger one
  doesn't fit, keeping the last passenger's program or loading a fresh one in its place, and how long
  a failed program rests.
- The wording of each line, reading the config, the board and the clock, and that the loop passes on
  every event and keeps up with its deadlines, even behind a slow panel or a stalled log.
- That the host's hold-ups are left out of the time that deadlines go by, and that the panel is heard
  before a print job that came with it.
- Finding the lines, however they're split between reads, and acting on each just once and in order.
- That the loop reports a warning, an `ended` or a retract as written when the queue says so, when a
  slow panel is lost, and that the last retracts are written before the host exits.
- That a launcher that hangs holds up nothing else, and that helpers get their second after an exit.
- That lines arrive, that a stopped process and its helpers really die, even if they're orphaned, and
  that the log holds no passenger's data.
- Which programs an orphan is put down to. One that can't be killed is only simulated.

src/runs.tests checks the rules in NOTES.md on generated runs of the whole host, on a simulated
machine whose programs crash, freeze, hoard data and ignore SIGTERM, and whose launcher hangs.
src/rules.tests does the like for the decisions alone. src/main.tests and src/host.tests have fixed
scenes, src/slow_panel.tests has a slow panel, src/paper.tests has watched printers,
src/single_use.tests has single-use programs, and src/orphans.tests has processes that can't be killed.
The scripts in test/ use real processes, and so does the one in slow/, which is run by hand.

## What's checked at run time, or trusted
The config is checked when the host starts. That a program has no process is checked at each start.
A program's memory, its `pong` and its `wiped`, and what the panel says about the devices and the
paper, are taken on trust. The programs run as the host's user, and nothing shields them from each
other.
