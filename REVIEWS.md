# Reviews
Bugs 1, 2 and 4 have since been fixed, and so has the first point for the owner in each review. The
other findings stand.

## 2027-01-08, at c0f1712
Three bugs. None breaks SPEC.md's three rules.

### Bugs, worst first
**1. A single-use program whose output goes through a helper can lose its last print and its `done`.**
BA is single use and on the board, with this launcher. The panel says `up tag_printer`, `choose BA`
and, after `began`, `scan x`.

    #!/bin/bash
    exec > >(tee -a out.log)
    echo ready
    while read -r order n _; do case $order in
      ping) echo pong ;;
      scan) echo "print $n tag_printer x"; echo "done $n"; exit 0 ;;
    esac; done

- *Right:* `print`, `ended` as `finished`, and no rest. README.md says that an exit behind `done` isn't
  a failure, and so does rule 12 in NOTES.md.
- *Seen:* `ended` as `program_failed`, and BA `unavailable`, in 116 of 200 runs on one core
  (`taskset -c 0`). In 93 of those the tag was lost too. Without the `tee` line, all 200 finished.
  It depends on timing: a like launcher failed 7 of 100 runs on two busy cores, and none on four idle
  ones. With a filter that takes 10 ms a line in place of `tee`, it failed 20 of 20. A launcher that
  waits for its helper, as `program | tee` does, never failed.

**2. No room is made for a choice while another airline's process can't be killed.** This was seen on
the simulated machine of src/orphans.tests, with the real main and the default times. The kiosk has
500 MB, BA (200) and LH (300) are loaded, and there has been no session. Do `Strays.add(7001)` and
`crash(lh)`, wait 30 s, and send `up tag_printer` and `choose AF` (200).

- *Right:* idle BA is evicted and AF's session begins, since AF fits beside LH. README.md says that
  once the last session is wiped or dead, room is made. Its limits only say that LH's memory stays
  counted, and that choices wait behind an unwiped session.
- *Seen:* `waiting`, and `refused` as `timed_out` 60 s later, three times in a row. BA stayed loaded,
  AF was never started, and the menu still had it as `on_request`.

**3. After a signal, a stalled panel on TCP or a terminal holds the host for 15 s.** Make the host's
standard input and output a raw pty, or a loopback TCP connection with a 10 KB send buffer. BA prints
three tags of 1 MB, and the panel reads nothing. Send SIGTERM 3 s later.

- *Right:* an exit in about 2 s, which NOTES.md gives the panel after a signal. On a pipe or a Unix
  socket, it takes 2.03 s.
- *Seen:* 15.04 s, and then "the grace period after a signal ran out" and a dump of stacks in the log.

### For the owner to decide
Each of these was seen, and may be deliberate.
- **A single-use airline's failures add up across good sessions.** With 20 good sessions before each of
  three crashes, it rested for 1, 5 and 30 s. By NOTES.md, which has the question, each later crash
  costs 5 minutes for as long as the queue lasts.
- **A dead program can be given a session, which closes the kiosk to everyone.** In bug 2's scene,
  `choose LH` 5 s after the crash got `began`, though the log already had LH's death. Every later
  `choose BA` timed out, and would for as long as the stray lives.
- **The busiest airline is evicted to reload one that's about to be evicted.** There's room for two,
  LH tops the board, and BA is single use. BA finishes, and QF is chosen at once. LH is evicted for a
  fresh BA. When QF's session begins, 1 s later, that BA is evicted to load LH again. LH is reloaded
  needlessly without `single_use` too, since the last passenger's program outranks the board.
- **A single-use program that freezes isn't blamed if its passenger cancels first.** One that froze in
  three sessions in a row stayed on the menu, and the log never called it frozen.
- **A scan with a control character is dropped, and the panel isn't told.** Some barcodes hold one,
  such as GS. It isn't a touch either, so a passenger who kept scanning one was warned and then ended
  as `abandoned`. README.md does tell the panel to encode such data.

### What else was tried, and held
- 3,000 sessions of random panel lines and boards, with real programs, single use and not, that crash,
  freeze, hoard, leave helpers and ignore SIGTERM. No session began beside the last one's unwiped
  processes, and no single-use program got a `wipe`, a second session or an undeserved rest.
- `done` followed by an exit, SIGKILL, SIGSTOP, a closed input or output, or a killed watcher, and
  behind a 1 MB print. Cleaning up after SIGTERM under a wrapper. Single use with stuck paper.
- `single_use` as null, a number, a string or misspelled. Times from a microsecond to 1e300 s.
- A board that's cut short, doubled, late, hung, renamed over, behind a swapped link or folder, or has
  a byte-order mark or far dates.
- A slow or lost panel on a pipe, TCP and a pty. A log that's full, closed or a stalled socket.
  SIGKILL to the host during a session.

### What README.md calls proved
In a scratch copy, all the claims still proved with these three slips, which the committed code
doesn't have. README.md now calls those jobs only tested.
- `Processes.stop` adds an exit to `early_events`, so a living program counts as dead.
- It adds another program's `wiped` there.
- `Host.serve` doesn't publish the menu in each round, so a printer's failure never reaches the screen.

The claims also make room for a choice only while no program is being stopped (bug 2), and allow an
eviction whenever any airline on the board lacks room, even if it doesn't help.

## 2027-01-08, a second review, at ea3df72
Two more bugs, both seen with the built host and real processes. The first breaks SPEC.md's rule on bag
tags. The code hasn't changed since the review above, and its bugs weren't tried again.

### Bugs, worst first
**4. While the launcher's file is slow to open, the whole host stops, and bag tags stay on offer.** Run
the demo, with a copy of demo/airline named `run` as the launcher, and send `up tag_printer` and
`choose BA`. Once the session has begun, make opening `run` hang. A file lease stands in for a stalled
disk or network share:

    cp run new; mv new run
    python3 -c 'import fcntl as f, signal as s, time
    s.signal(s.SIGIO, s.SIG_IGN); x = open("run"); f.fcntl(x, f.F_SETLEASE, f.F_WRLCK); time.sleep(44)' &

Replace the board with one open QF flight. When the log says `QF: starting`, send `down tag_printer`.

- *Right:* a menu without bag tags at once, since they're "never offered while their printer is
  unavailable". BA's session carries on, as it does when the board's disk hangs. Without the lease,
  the menu came at once, and the warning 20 s into the session.
- *Seen:* no line for 30 s, so the menu kept its bag tags. The warning came 15 s late. In another run, a
  `cancel` waited 30 s too, so that passenger's session stayed open and unwiped, though `start` was 5.
  With two airlines to start, the host was silent for 39 s, until the lease ended.

**5. A panel that keeps starting background commands stops a dead program from counting as dead.** BA
is single use and alone on the board, with demo/airline and the default times. The host's script first
starts a child, as it might the panel, that runs a short command in the background ten times a second:

    timeout 100 bash -c 'while sleep 0.1; do (true &); done' > /dev/null &
    exec tmp/main --config kiosk.json --board board.json --launcher demo/airline

Send `choose BA`, and a second later `scan x`. A second after `ended`, send `choose BA` again.

- *Right:* session 2 begins at once, as it does with `/bin/true` in place of `(true &)`. BA and all that
  it started are gone, and no orphan lives for more than an instant, so there's nothing to wait for.
- *Seen:* `waiting`, and `refused` as `timed_out` 60 s later, in 6 of 6 runs. BA wasn't started again.
  The log says "waiting for the system to say whether it left any processes". With LH loaded too, each
  passenger waited 2 to 4 s. With one command a second, there was no delay to speak of.

### For the owner to decide
Each of these was seen, and may be deliberate.
- **Routine restarts carry on when the restarted programs don't come back.** Three healthy programs
  were due in a gap, and the launcher had begun to exit with 1, as after a bad update. The host stopped
  all three, one after another, within 20 ms. Every airline went from `ready` to `unavailable`.
- **A stranger's refused choice keeps my abandoned session open.** With `idle` at 2, a `choose LH` every
  1.5 s was refused as `busy`, and BA's session wasn't warned until they stopped, 15 s later. README.md
  has the idle time run from a touch or a scan, and doesn't mention a choice.
- **After `kill -9 $(pidof PATH-OF-HOST)`, a session begins beside the last one's living helper.** That
  command also kills the programs' watchers. A helper of BA's unwiped session lived on, and a new host
  began a session with LH. README.md only gives this limit for a process that can't be killed. SIGTERM
  to the same processes, or SIGKILL to the host alone, left nothing.
- **The panel's own background work is killed when any program exits,** if the host's script started
  the panel. NOTES.md names this gap. A detached `sleep` was killed as a single-use session finished, with
  nothing in the log. A panel that prints that way could lose the last tag of such a session.
- **A print job with a tab, a Latin-1 byte or a line over 1 MiB gets neither `accepted` nor `refused`.**
  README.md rules such lines out, but a program that awaits its answer would wait for good. Only the
  first of a process's bad lines is logged.
- **A flight with `"cancelled": true`, spelled with two Ls, counts as open,** with nothing in the log.

### What else was tried, and held
- A program that floods its output with empty lines, pongs or print jobs during another's session.
  Print lines of exactly 1 MiB and one byte more, with LF and CR LF. A 500 MB line took 8 MB of memory.
- Board rows with 100,000 levels of nesting, lone surrogates, repeated keys, a flight inside another,
  and eight ways to write a time. 100,000 rows with 201 airlines. A board that's a named pipe, that
  turns into a link, or whose folder comes late or is made again.
- A launcher that's missing, has spaces in its path or is behind a swapped link. Replacing the host's
  own file while it runs.
- SIGTERM with 12 programs that ignore it (2.1 s). A program that runs `kill 0`. A helper whose main
  thread has exited, with its watcher alive or killed. An output that an outside process holds open.
- A host with SIGCHLD ignored, under `nohup`, short of file descriptors, or with its input or output
  closed. README.md's demo on a terminal, with Ctrl-Z and `fg`, Ctrl-C and Ctrl-D.
