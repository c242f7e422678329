# Shared kiosk host
An airport kiosk serves many airlines, but has memory for only a few of their check-in programs. This
command, the *host*, keeps the right ones running. It lends the scanner and the printers to the airline
that a passenger chooses, clears up after passengers who walk away, and restarts programs that freeze.

The host works with three things that you supply:
- **The panel** is the software that runs the kiosk's screen and devices. It tells the host what happens
  there, in lines of text on the host's standard input, and reads the answers from its standard output.
- **The board** is a JSON file that lists the departures. Something else keeps it up to date, and the
  host reads it to decide which programs to keep loaded.
- **The launcher** is a command that takes an airline's code, such as `BA`, and runs that airline's
  program.

A *session* is one passenger's turn with one airline's program. When it ends, the program has to *wipe*
it, which means forgetting the passenger's data.

## What the machine needs
- The host is meant for Linux with /proc. On another system it can lose track of a process that a
  program leaves behind.
- It starts each program through /usr/bin/nice. That file and the host's own have to be on a disk that
  answers, since the host waits for both at each start. The launcher needn't be.
- You need `stet` to build it. The demo needs `sh` and GNU `date`, and the scripts in test/ also need
  `bash`, `setsid` and `python3`.

## Try it
demo/ has a config, a launcher and a script that prints a board. Run these commands from the top of the
project. The loop plays the panel, and `grep` leaves out the menus, which are long.

    stet build
    demo/departures > tmp/board.json
    for line in 'up tag_printer' 'choose QF' 'scan DOE/JO' 'printed 1' 'taken 1'; do
      sleep 1; echo "$line"
    done |
      tmp/main --config demo/kiosk.json --board tmp/board.json --launcher demo/airline 2> tmp/log |
      grep -v '"menu"'

The host answers:

    {"event":"waiting","airline":"QF"}
    {"event":"began","session":1,"airline":"QF"}
    {"event":"print","session":1,"printer":"tag_printer","document":"QF tag for DOE/JO","job":1}
    {"event":"ended","session":1,"reason":"finished"}

The panel said that the tag printer works, and a passenger chose Qantas. Its program wasn't loaded, so
the host stopped Lufthansa's to make room, as tmp/log shows. The passenger scanned a document, and Qantas
printed a bag tag and finished. The panel's last two lines said that the tag was in the slot, and then
that it had been taken.

To play the panel yourself, run the `tmp/main` command alone, and type `choose BA`. If you then wait,
you're warned after 20 seconds, and the session ends 10 seconds later unless you type `continue`.

The host stops its programs and exits with 0 when its input ends (Ctrl-D), or with 1 if it loses the
panel. A signal stops them too. With bad options or a bad config, it exits with 2. Its log is on
standard error.

The next sections say how to use the host on a real kiosk. After them come its
[known limits](#known-limits), [what's proved](#whats-proved) and [what's only tested](#whats-only-tested).

## The config
[demo/kiosk.json](demo/kiosk.json) gives the kiosk's memory, and each airline's code, name, memory
and services. `check_in` needs no device, `passport_check` needs the `scanner`, `boarding_pass` the
`pass_printer`, and `bag_tags` the `tag_printer`. `watched_printers` lists, once each, any printers
that can sense paper and pull it back. An airline may be [single use](#single-use-programs). Any of
these may be set under `seconds`:

| Name | Default | The time |
|-|-:|-|
| `idle` | 45 | from a passenger's last touch or scan to the warning |
| `warning` | 15 | from writing the warning to the end of the session |
| `wipe` | 5 | for a program to confirm a wipe, before it's stopped |
| `collect` | 20 | for a passenger who has finished to take their paper, from writing `ended` |
| `retract` | 10 | from writing a retract until its job is stuck |
| `start` | 30 | for a program to become ready |
| `wait` | 60 | for a choice to become a session, before it's refused |
| `ping`, `pong` | 5, 10 | between pings, and for a program to answer one |
| `gap` | 60 | without a passenger, before routine restarts and unloading |
| `routine_restart` | 14400 | that a program runs before it's due for a restart |
| `check_in_opens`, `check_in_closes` | 10800, 1800 | before a departure |
| `board_poll` | 5 | between reads of the board |

## The board
The board is a JSON list of flights. A delay is a later `departs`.

    [{"airline": "BA", "departs": "2027-01-07T14:05:00Z", "canceled": false}]

`canceled` may be null or missing, which counts as false. A row that isn't a valid flight is skipped,
and the log gives the number of those each time that it changes. A board is damaged only if it isn't
a JSON list, or has rows and none is valid.

## Which programs are running
The airlines with the most flights open for check-in are kept loaded, as far as they fit. Any other
stays on the menu, and is loaded when it's chosen. To make room, the host *evicts* an idle program,
which means that it stops it.

Routine work waits for a *gap*. That's a time with no session or choice, at least `gap` seconds after a
passenger was last seen, and it needn't be a gap in the departures. The host then unloads the programs
that the board doesn't call for, and restarts old ones, one at a time.

A program *fails* if it exits unasked, isn't ready in time, misses a ping or doesn't confirm a wipe. One
that misses a ping is *frozen*, and is stopped even if a passenger is using it, though the session is
ended first. After a failure, a program *rests* before it's tried again, and its airline is unavailable
meanwhile. The rests grow with the count of failures in a row, which a run of 5 minutes clears.

## The panel
The panel writes these lines to the host's standard input: `choose CODE`, `touch`, `continue`, `cancel`,
`scan DATA`, `up DEVICE`, `down DEVICE`, and the reports under [Paper](#paper). A device is down until
it's reported up. The host answers on standard output, with a JSON object on each line:

| `event` | Other fields |
|-|-|
| `menu`, at the start and at each change | `airlines`, each with `code`, `name`, `services` and a `status` of `ready`, `on_request` or `unavailable` |
| `waiting`, when a choice is accepted | `airline` |
| `refused` | `airline`, and a `reason` of `busy`, `unavailable`, `canceled` or `timed_out` |
| `began` | `session`, `airline` |
| `warning` | `session`, `seconds_left` |
| `resumed` | `session` |
| `print` | `session`, `printer`, `document`, and `job` if the printer is watched |
| `ended` | `session`, and a `reason` of `finished`, `canceled`, `abandoned` or `program_failed` |
| `retract`, `stuck` | `job`, `printer` |

Only `continue` resumes a warned session, and the panel sends it when the passenger confirms that the
session is theirs. **The host can't tell who confirmed,** so a stranger who does so gets the session.
During a warning, `touch` does nothing, a scan is dropped and a choice is refused as `busy`. At any
other time, `continue` is just a `touch`.

While the panel is slow to read, the host carries on and its lines wait. They arrive whole and in
order, even if the host's input has ended meanwhile. A warning's time starts when it's written to the
panel's pipe. The panel is lost once it has taken nothing for 60 seconds while output waits. A pipe
makes room a page at a time, usually 4 KiB, so the host can't see a panel take less than that.
A print job is `refused` if 4 MiB or more of output is already waiting in the host.

## Paper
Accepted jobs on watched printers are numbered in one series, from 1 in each run. The panel reports on
each with `printed JOB` (it's in the slot), `taken JOB`, `failed JOB` (nothing came out) or
`retracted JOB` (it's pulled in, or dropped unprinted). A job is *open* until one of the last three,
and nothing else closes it. A report on a job that isn't open, or a second `printed`, doesn't count.
While 20 jobs are open, another for a watched printer is `refused`.

- **During the session,** even a warning, its program gets each report that counts. A `taken` that
  counts is also a `touch`.
- **After it,** no program does, and the host sends a `retract` for each open job, in order of number.
  A passenger who finished first has `collect` seconds, which start again at each `printed` or `taken`
  that counts. After any other ending, the retracts come right behind `ended`.
- **No session begins while a job is open.** Choices wait and time out, as during a wipe. Wiping,
  loading, eviction and routine restarts carry on.
- **A job is stuck** if it's still open `retract` seconds after its retract was written. The host sends
  `stuck` once, so that the panel can call staff, and logs it. Until the last stuck job closes, every
  airline is `unavailable` and choices are refused, though the board's programs stay loaded.
- **When the host shuts down,** it sends a retract for each open job that has had none, and awaits no
  answer. **A new run knows nothing of old paper,** so the panel has to clear that itself.

**The panel's reports are trusted.** If it says that a pass has gone, the next session can begin.

## An airline's program
The host runs `LAUNCHER CODE`, and talks to it on its standard input and output.
[demo/airline](demo/airline) is a whole one. N is the session's number.

| The host says | The program says |
|-|-|
| | `ready`, once it has loaded |
| `ping` | `pong` |
| `begin N SERVICE…`, and `services N SERVICE…` when a device fails or returns | |
| `scan N DATA` | |
| `accepted N PRINTER`, with `JOB` after it if the printer is watched, or `refused N PRINTER`, in answer | `print N PRINTER DATA` |
| `paper N JOB WORD`, where WORD is `printed`, `taken`, `failed` or `retracted` | |
| | `done N`, when the passenger has finished |
| `wipe N` | `wiped N`, only in answer, and once the passenger's data is gone |

The host runs the launcher through `/usr/bin/nice -n 0`, and never opens it itself. So if it's slow to
open, as on a stalled network share, everything else carries on. The delay counts against `start`, and
the program's memory is counted meanwhile.

A line from the panel or a program is UTF-8 of up to 1 MiB with its ending. It has no character below
a space and no other line break (U+0085, U+2028 or U+2029). So encode DATA that's binary or has
several lines, in base64 for example.

A program's *helpers* are the other processes that it starts. When it exits by itself, they have
**1 second** to pass on its lines, as when its output goes through `tee`. Those count as said before the
exit, and then whatever is left is killed. A program that leaves no helper causes no delay.

A program is dead only when the processes that it started are gone too, even one that the host has no
right to kill, as under sudo. Until then its memory stays counted, and behind its unwiped session,
choices wait and time out as usual. Once it has been stopping for 5 seconds, a choice no longer waits
for its memory, and room is made among the other programs. If the choice can't fit beside it, nothing
is evicted for it, and it waits.

The log says once what the host is waiting for, and service returns by itself. If the host can't tell
whose a process is, it waits. So an *orphan*, a process that has outlived its parent, holds up every
program that had exited by the time the host first saw it.

## Single-use programs
If an airline's program can't wipe, give that airline `"single_use": true` in the config, and each
passenger gets a fresh one. The default is false, and any value but true or false is a bad config.

- **When its session ends,** for any reason, the host sends no `wipe`. It stops the program at once,
  and logs that it's single use. The next session, with any airline, waits until it's dead, even if it
  says `wiped`.
- **That isn't a failure,** so the program doesn't rest. Nor is a missed ping or an exit of its own, with
  any status, once the session is `finished`, `canceled` or `abandoned`. A session that ends as
  `program_failed` still counts as one failure, and so does a failure outside a session.
- **A `finished` session clears its count of failures,** so its next rest is the shortest. One that's
  `canceled` or `abandoned` doesn't, though a run of 5 minutes still does.
- **The airline stays on the menu** as `on_request` until a fresh program is ready. That's loaded as
  the last passenger's program, without waiting for a gap.
- A choice that's canceled or times out doesn't use a program up.

## Known limits
- **Start the panel apart from the host.** If the host's own script starts it, the host takes the panel's
  detached processes for orphans, and kills them when a program exits. Frequent background commands can
  then also stop a dead program from counting as dead.
- A program that crashes and leaves a process that can't be killed can be given a session until it
  misses a ping. All later choices then wait for that process.
- The host can shut down despite such a process, within 15 seconds. It leaves the process running, and
  the next host knows nothing of it.
- The host starts a *watcher* process for each program, to clear up its helpers. SIGKILL to both the host
  and its watchers leaves the helpers alive, and the next host knows nothing of them.
- The host only sees processes below it, and only on Linux with /proc. It doesn't see one that a daemon
  starts for a program. On another system, one that can't be killed is given up on within 10 seconds.
- After a signal, a stalled panel on TCP or a terminal holds the host for 15 seconds, and not the usual 2.
- A choice that's refused as `busy` puts off the warning, as a touch does.
- A scan or a print job that isn't a valid line gets no answer.
- An eviction may be needless.
- A frozen single-use program isn't blamed if its passenger cancels first.
- The board's `cancelled`, with two Ls, is ignored, so such a flight still counts.

## What's proved
`stet prove` proves the claims in the code for every input. Those about the host's decisions hold
whatever events come, in whatever order.

### The three rules of SPEC.md
1. **A passenger's active program is never evicted to load another.** It isn't stopped at all during its
   session. Until that's wiped, it's only stopped for being frozen, failing to wipe or being single use.
   Nor is a program evicted while a passenger waits for it.
2. **The next session starts only after the last is confirmed wiped or its process is reported dead.**
   Each session has a new number, so an earlier wipe can't count for it. It's only tested that a process
   that's reported dead really is.
3. **Bag tags are never offered while their printer is unavailable.** No menu that the host queues has
   them, or any other service, unless its device was last reported up. It's only tested that a new menu
   is sent as soon as the printer fails.

### The other decisions
**Choices and sessions**
- A choice is accepted unless the kiosk is busy or the airline can offer nothing. The session begins
  once the last is wiped or dead, the program is ready and no job is open, unless the passenger
  cancels, the airline becomes unavailable or the wait runs out.
- A session ends just when its passenger cancels, its own program finishes, dies or freezes, or a
  warning has gone unanswered for its full time since it was reported written. The reason that's
  given is the true one. Unless its program is frozen, a quiet session is warned.
- A warned session resumes just when the panel says `continue`. No touch, scan or choice moves its end.

**Devices**
- The menu has each of an airline's services whose device is up, unless its program is resting or paper
  is stuck.
- Only the program of a live session gets scans or can print. It hears of each change in the devices,
  and gets each scan except during a warning, when it gets none.
- Its print jobs are accepted just when their printer is up and under 4 MiB of output is waiting, and
  on a watched printer, under 20 jobs are open.

**Paper**
- No session begins while a job is open. Each accepted job on a watched printer is opened with
  the next number, and closes just when the panel reports it taken, failed or retracted.
- A report is passed on just when it counts and the session that printed the job is live, and only to
  that session's program.
- No job is retracted during its session, or before a passenger who finished has had the full time to
  collect since `ended` was reported written, unless the host shuts down. Only a `printed` or a
  `taken` that counts starts that time again. Each open job gets one retract, in order of number, when
  that time runs out, with any other ending, or at a shutdown.
- A job is stuck just when it has stayed open for the full time since its retract was reported written.
  While one is, no airline is offered, and no choice is accepted or left waiting.

**Failures**
- A program is stopped as frozen, late to start or unwiped only once it has missed that deadline,
  and none that has missed one is left alone.
- A program doesn't rest after a routine restart, an eviction or an unloading.
- An airline's count of failures rises by one with each rest. It's cleared just by a run of 5 minutes
  or, for a single-use airline, by a finished session.

**Single use**
- A single-use program never gets a second session. Once its session has ended it's stopped, unless it
  has exited, and no session begins until it's reported dead. No other is stopped as single use.
- If that session was finished, canceled or abandoned, the program doesn't rest and its count of
  failures doesn't rise, however it exits. If it ended as `program_failed`, the program does rest.

**Loading and routine restarts**
- The declared memory of the programs that have started and not yet exited fits in the kiosk's.
- Once the last session is wiped or dead, room is made for a choice whose program isn't loaded. That
  only waits for programs that have been stopping for under 5 seconds. If it can't fit beside those that
  have been stopping for longer, nothing is evicted.
- A program is evicted only while another lacks room, and that one is chosen, on the board or the last
  passenger's. It isn't proved that the eviction helps.
- In a gap, the board's airlines are loaded from the top for as long as they fit, apart from any that
  are resting. Those are never unloaded as not needed, and are only evicted if there's a passenger or
  has been one since the last gap.
- Routine restarts happen only in a gap, and one at a time. In a gap, they do happen, once those
  airlines are loaded and no program is starting. Each also waits until the last one's airline has been
  ready again, or was stopped `routine_restart` seconds ago. Loading, unloading and sessions don't wait
  for that. The loads and the restarts may both have to wait for a program that's being stopped.

### Carrying out the decisions
- The only command that the host runs is `/usr/bin/nice -n 0 -- LAUNCHER CODE`, with the launcher that
  its command line names.
- Each decision is passed on to the right program and to the panel's queue. So a session that ends
  is sent a `wipe` just when its airline isn't single use, and every stop is asked of the process.
- While it serves, the host gives no other order or notice, and starts or stops no other program. Each
  menu that it queues is the current one.
- Where it collects exits, it finds a program dead only after Stet's library has reported the exit. If it
  can adopt orphans, it also waits until the system lists none that it has put down to that program.
- The panel's queue keeps its bytes in order, and drops them only after a write has succeeded. It
  says that a warning, an `ended` or a job's retract is waiting until the whole of the latest one is
  written.
- However the host's loop ends, it first queues a retract for each open job that has had none.
- The reader of lines returns every line that it finds, in order. Once the loop has passed on the
  panel's lines, each that's understood is acted on.
- As it's read, a program's line is put down to that program, and a line from the panel to no program.
  No line that's read holds a line break or a character below a space.

## What's only tested
The proofs start from the events and the times that the decisions are given, and end where a line is
queued or Stet's library is asked to start or stop a process. They're about calls that return, so they
don't rule out a panic, which would end the host and its programs.

The rules above rely on two things that are only tested:
- **The programs' lines and exits reach the decisions** in order, with none lost or made up. So a program
  that's reported dead has really exited, and a single-use program's `done` is heard before its exit.
- **A new menu is sent whenever it changes,** as when the tag printer fails.

These are only tested too:
- The board is ranked rightly, the least needed program is evicted first, and a smaller airline is
  loaded when a larger one doesn't fit. The last passenger's program is kept, or a fresh one is loaded
  in its place. A failed program rests for the right time.
- Each line is worded as above, and the config, the board and the clock are read rightly.
- The loop passes on every event and keeps up with its deadlines, even behind a slow panel or a stalled
  log. Time in which the host wasn't running is left out of those deadlines, and the panel is heard
  before a print job that came with it.
- Lines arrive, and each is acted on just once and in order, however they're split between reads.
- The loop reports a warning, an `ended` or a retract as written when the queue says so. A slow panel is
  lost at the right time, and the last retracts are written before the host exits.
- A launcher that hangs holds up nothing else, and helpers get their second after an exit.
- A stopped process and its helpers really die, even if they're orphaned, and an orphan is put down to
  the right programs. One that can't be killed is only simulated.
- The log holds no passenger's data.

## What's checked at run time, or trusted
The config is checked when the host starts. That a program has no process is checked at each start.
A program's memory, its `pong` and its `wiped`, and what the panel says about the devices and the
paper, are taken on trust. The programs run as the host's user, and nothing shields them from each
other.

## Working on the host
src/kiosk.stet makes the decisions, and src/host.stet carries them out. What's claimed of the decisions
is in src/rules/, by subject. NOTES.md has the rules that must always hold, and the finer points that
this page leaves out. A change has to pass `stet prove --thorough` and `stet test --thorough --scripts`.

| Tests in | What belongs there |
|-|-|
| src/NAME.tests | One module, or the decisions on one subject, without the whole host |
| src/rules.tests | The rules in NOTES.md, on generated runs of the decisions alone |
| src/main.tests | How the command starts and ends: its options, a bad config and shutting down |
| src/scenes/ | Any other test of the whole host on a simulated machine, in a file for each subject |
| src/scenes/runs.tests | The rules in NOTES.md, on generated runs of the whole host, whose programs crash, freeze, hoard data and ignore SIGTERM, and whose launcher hangs |
| src/rig/ | The helpers that those share, and no tests |
| test/ | Scripts that run the built host with real processes, and share test/helpers.sh |
| slow/ | A script that takes over a minute, and is run by hand |
