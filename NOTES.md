# Notes

## Open questions about the spec
- **How does the host reach the screen, the devices and the airlines' programs?** The spec names no
  interface, so it uses lines of text on standard streams, and reads the board from a file.
- **Which airlines are "the right" ones?** Those with the most flights open for check-in. The others
  stay on the menu, and are loaded when a passenger chooses them.
- **What is a "gap"?** A time with no passenger at the kiosk. It needn't be a gap in the departures,
  since a busy airline may never have one.
- **May a frozen program be stopped while a passenger is using it?** Yes, since that isn't done to
  load another. Its session is ended first.
- **Should an airline that can offer nothing stay loaded?** It does, as when it only has bag tags and
  their printer is down. The alternative is to lend its room to the next on the board.

## Rules that must always hold
1. The program that I'm using is never taken away to load another, or for a routine restart.
2. Nobody's session starts until mine is confirmed wiped, or its processes are really dead, and each
   of my jobs on a watched printer is reported taken, failed or retracted. Neither stands in for the
   other.
3. I'm never offered bag tags while their printer is unavailable, nor any service without its device.
4. Only the airline that I chose gets my scans or can print, and only during my session.
5. If I walk away, my session is ended, but never without a warning and time to answer it.
6. The programs that are starting, running or not yet dead never need more memory than the kiosk has.
7. Once I'm warned, nothing but `continue` keeps my session open, and my airline gets no scan until
   then.
8. However slow the panel is, a warning has its full time after it's written.
9. If I finish, I have my full time to collect my paper, however slow the panel is, unless the host
   shuts down.
10. Only my airline hears about my paper, and only during my session.
11. A single-use program never gets a second session.
12. My finishing, canceling or walking away never makes a single-use airline's program rest.
13. A slow start never holds up the menu or another airline's session.

## Other rules
- Between airlines with as many open flights, the one that leaves first wins. One that doesn't fit
  is passed over for a smaller one. Flights of airlines that aren't in the config are ignored.
- While the board is missing, damaged or hung, the last good one is used, and its flights still open
  and close. With none at all, programs are only loaded when they're chosen.
- A byte of the board that isn't UTF-8 is read as U+FFFD. A damaged board leaves the count of
  skipped rows as it was.
- The last passenger's program stays loaded until the next gap, unless a passenger needs its room.
- In a gap, programs that the board doesn't call for are unloaded, and old ones are restarted, one at
  a time. A touch on the menu ends a gap. A scan or a choice during a warning puts off the next
  gap, but a touch then doesn't.
- An airline that leaves the board during its routine restart still holds up the next one, until it has
  been ready again or `routine_restart` has passed.
- A program that fails makes its airline unavailable for 1 s, then 5 s, 30 s and 5 minutes for each
  failure in a row. From the third, another airline may have its room meanwhile. Running for
  5 minutes clears the count, even if a single-use program's session is then canceled or abandoned.
- A single-use program's `wiped` is ignored. So the next session, with any airline, waits until that
  program is dead.
- How its session ended decides whether a single-use program has failed. After `finished`,
  `canceled` or `abandoned`, neither a crash nor a missed ping counts.
- If a gap has begun by the time a single-use program is dead, as it has after an abandoned session
  with the default times, a fresh one is only loaded if the board or a passenger calls for it.
- A launcher that can't be run shows in the log as a line from `nice`, and an exit with 126 or 127.
  One with no `#!` line is run by `sh`.
- To stop a program, the host sends SIGTERM, and SIGKILL 2 s later. One that has let its input pipe
  fill up gets SIGKILL at once. It counts as dead once the processes that it started are gone too,
  even those that the host has no right to kill.
- The host only learns of an exit, or a crash, once the helpers have had their second. Until then the
  airline may be `ready` and be given a session. If the host stops it meanwhile, as it does behind a
  single-use program's `done`, the helpers get SIGTERM and the usual 2 s.
- On Linux, the host adopts the orphans of every process below it, and kills them when a program
  exits. Children that it was started with are spared, but not their orphans.
- A program that crashes and leaves a process that can't be killed is treated as frozen, once it has
  missed a ping, and a choice's 5 s run from then. Routine restarts and unloading wait until that process
  is gone. So does a load for the board that needs its memory, even of an airline that a choice evicted.
- A choice is refused as busy during a session or another choice. During a wipe, or while a job is
  open, it waits, and its program is loaded meanwhile.
- A scan outside a session is dropped, even while a passenger is waiting for one.
- Only the panel can show that a passenger is still there. Nothing that a program does counts.
- When the host is held up, as by SIGSTOP, only half a second of that counts against a warning, the
  times to collect and to retract, a program's deadline or a slow panel. So an answer that comes in
  meanwhile still counts. The time until a passenger is warned runs on regardless.
- A session counts as warned from when the warning is queued, even if it isn't written yet.
- `accepted` means that a print job was queued for the panel, and not that paper came out. It's
  still sent if its session ends or its printer fails meanwhile.
- Only print jobs are refused when output is waiting. The other notices are kept, however many.
- No waiting line is taken back. So a panel that's behind reads an old menu, perhaps with bag tags,
  before the one without, and may read a retract for a job that it has already reported closed.
- A `printed` or a `taken` that comes before `ended` is written doesn't start the time to collect.
- A report that's read just as the time to collect or to retract runs out is in time. So one that's a
  fraction of a second late may start the time to collect again. No retract is ever taken back.
- A `taken` after the session is still a `touch`, so it puts off the next gap.
- A line that isn't understood is ignored. The host logs that, but never a line, a scan or a print
  job. What a program writes to standard error goes to the log as it is.
- While the log isn't being read, the host keeps up to 10,000 lines for it, drops the rest, and
  carries on. A program that writes to it may block, and is then treated as frozen. If the system
  won't let the host open standard error a second time, the host blocks on it too.
- A print job that comes in with the panel's `down` or `cancel` is taken to have come after it.
- A program that leaves 16 MiB of orders unread gets no more, and so is soon treated as frozen.
- When its input ends, the host stops the programs without waiting for the panel to read. After a
  signal, the panel has 2 s to take what's waiting, which includes the last retracts. A panel that's
  lost doesn't get them.
- Nothing is saved. Sessions are numbered from 1 in each run.
