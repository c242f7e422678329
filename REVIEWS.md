# Reviews

## 2027-01-08, at c0f1712
Three bugs. None breaks SPEC.md's three rules.

### Bugs, worst first
**1. A single-use program whose output goes through a helper can lose its last print and its `done`.**
BA is single use and on the board, with this launcher. The panel says `up tag_printer`, `choose BA`
and, after `began`, `scan x`.

    #!/bin/bash
    exec > >(tee -a out.log)
    echo ready
    while read -r order n _; do case $order in
      ping) echo pong ;;
      scan) echo "print $n tag_printer x"; echo "done $n"; exit 0 ;;
    esac; done

- *Right:* `print`, `ended` as `finished`, and no rest. README.md says that an exit behind `done` isn't
  a failure, and so does rule 12 in NOTES.md.
- *Seen:* `ended` as `program_failed`, and BA `unavailable`, in 116 of 200 runs on one core
  (`taskset -c 0`). In 93 of those the tag was lost too. Without the `tee` line, all 200 finished.
  It depends on timing: a like launcher failed 7 of 100 runs on two busy cores, and none on four idle
  ones. With a filter that takes 10 ms a line in place of `tee`, it failed 20 of 20. A launcher that
  waits for its helper, as `program | tee` does, never failed.

**2. No room is made for a choice while another airline's process can't be killed.** This was seen on
the simulated machine of src/orphans.tests, with the real main and the default times. The kiosk has
500 MB, BA (200) and LH (300) are loaded, and there has been no session. Do `Strays.add(7001)` and
`crash(lh)`, wait 30 s, and send `up tag_printer` and `choose AF` (200).

- *Right:* idle BA is evicted and AF's session begins, since AF fits beside LH. README.md says that
  once the last session is wiped or dead, room is made. Its limits only say that LH's memory stays
  counted, and that choices wait behind an unwiped session.
- *Seen:* `waiting`, and `refused` as `timed_out` 60 s later, three times in a row. BA stayed loaded,
  AF was never started, and the menu still had it as `on_request`.

**3. After a signal, a stalled panel on TCP or a terminal holds the host for 15 s.** Make the host's
standard input and output a raw pty, or a loopback TCP connection with a 10 KB send buffer. BA prints
three tags of 1 MB, and the panel reads nothing. Send SIGTERM 3 s later.

- *Right:* an exit in about 2 s, which NOTES.md gives the panel after a signal. On a pipe or a Unix
  socket, it takes 2.03 s.
- *Seen:* 15.04 s, and then "the grace period after a signal ran out" and a dump of stacks in the log.

### For the owner to decide
Each of these was seen, and may be deliberate.
- **A single-use airline's failures add up across good sessions.** With 20 good sessions before each of
  three crashes, it rested for 1, 5 and 30 s. By NOTES.md, which has the question, each later crash
  costs 5 minutes for as long as the queue lasts.
- **A dead program can be given a session, which closes the kiosk to everyone.** In bug 2's scene,
  `choose LH` 5 s after the crash got `began`, though the log already had LH's death. Every later
  `choose BA` timed out, and would for as long as the stray lives.
- **The busiest airline is evicted to reload one that's about to be evicted.** There's room for two,
  LH tops the board, and BA is single use. BA finishes, and QF is chosen at once. LH is evicted for a
  fresh BA. When QF's session begins, 1 s later, that BA is evicted to load LH again. LH is reloaded
  needlessly without `single_use` too, since the last passenger's program outranks the board.
- **A single-use program that freezes isn't blamed if its passenger cancels first.** One that froze in
  three sessions in a row stayed on the menu, and the log never called it frozen.
- **A scan with a control character is dropped, and the panel isn't told.** Some barcodes hold one,
  such as GS. It isn't a touch either, so a passenger who kept scanning one was warned and then ended
  as `abandoned`. README.md does tell the panel to encode such data.

### What else was tried, and held
- 3,000 sessions of random panel lines and boards, with real programs, single use and not, that crash,
  freeze, hoard, leave helpers and ignore SIGTERM. No session began beside the last one's unwiped
  processes, and no single-use program got a `wipe`, a second session or an undeserved rest.
- `done` followed by an exit, SIGKILL, SIGSTOP, a closed input or output, or a killed watcher, and
  behind a 1 MB print. Cleaning up after SIGTERM under a wrapper. Single use with stuck paper.
- `single_use` as null, a number, a string or misspelled. Times from a microsecond to 1e300 s.
- A board that's cut short, doubled, late, hung, renamed over, behind a swapped link or folder, or has
  a byte-order mark or far dates.
- A slow or lost panel on a pipe, TCP and a pty. A log that's full, closed or a stalled socket.
  SIGKILL to the host during a session.

### What README.md calls proved
In a scratch copy, all the claims still proved with these three slips, which the committed code
doesn't have. README.md now calls those jobs only tested.
- `Processes.stop` adds an exit to `early_events`, so a living program counts as dead.
- It adds another program's `wiped` there.
- `Host.serve` doesn't publish the menu in each round, so a printer's failure never reaches the screen.

The claims also make room for a choice only while no program is being stopped (bug 2), and allow an
eviction whenever any airline on the board lacks room, even if it doesn't help.
