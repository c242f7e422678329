# Notes

## Rules that must always hold
These are in a passenger's words.
1. The program that I'm using is never taken away to load another, or for a routine restart.
2. Nobody's session starts until two things are true of mine. It's confirmed wiped, or its processes
   are really dead. And each of my jobs on a watched printer is reported taken, failed or retracted.
3. I'm never offered bag tags while their printer is unavailable, nor any service without its device.
4. Only the airline that I chose gets my scans, can print or hears about my paper, and only during my
   session.
5. If I walk away, my session is ended, but never without a warning. However slow the panel is, that
   has its full time after it's written.
6. The programs that are starting, running or not yet dead never need more memory than the kiosk has.
7. Once I'm warned, nothing but `continue` keeps my session open, and my airline gets no scan until
   then.
8. If I finish, I have my full time to collect my paper, however slow the panel is, unless the host
   shuts down.
9. A single-use program never gets a second session.
10. My finishing, canceling or walking away never makes a single-use airline's program rest, even if
    it then crashes or misses a ping.
11. A slow start never holds up the menu or another airline's session.

## Other rules
### The board and loading
- Between airlines with as many open flights, the one that leaves first wins. One that doesn't fit
  is passed over for a smaller one. Flights of airlines that aren't in the config are ignored.
- An airline stays loaded even while it can offer nothing, as when it only has bag tags and their
  printer is down.
- While the board is missing, damaged or hung, the last good one is used, along with its count of
  skipped rows, and its flights still open and close. With none at all, programs are only loaded when
  they're chosen.
- A byte of the board that isn't UTF-8 is read as U+FFFD.
- The last passenger's program stays loaded until the next gap, unless a passenger needs its room.

### Gaps and routine restarts
- A touch on the menu, or a `taken` after its session, ends a gap or puts off the next. So does a scan
  or a choice during a warning, but a touch then doesn't.
- An airline that leaves the board during its routine restart still holds up the next one, until it has
  been ready again or `routine_restart` has passed.

### Choices and sessions
- A choice is refused as busy during a session or another choice. During a wipe, or while a job is
  open, it waits, and its program is loaded meanwhile.
- A scan outside a session is dropped, even while a passenger is waiting for one.
- Only the panel can show that a passenger is still there. Nothing that a program does counts.
- A session counts as warned from when the warning is queued, even if it isn't written yet.
- Nothing is saved. Sessions are numbered from 1 in each run.

### Printing and paper
- `accepted` means that a print job was queued for the panel, and not that paper came out. It's
  still sent if its session ends or its printer fails meanwhile.
- A print job that comes in with the panel's `down` or `cancel` is taken to have come after it.
- A `printed` or a `taken` that comes before `ended` is written doesn't start the time to collect.
- A report that's read just as the time to collect or to retract runs out is in time. So one that's a
  fraction of a second late may start the time to collect again.

### Programs that fail
- A program that fails makes its airline unavailable for 1 s, then 5 s, 30 s and 5 minutes for each
  failure in a row. From the third, another airline may have its room meanwhile.
- A launcher that can't be run shows in the log as a line from `nice`, and an exit with 126 or 127.
  One with no `#!` line is run by `sh`.
- A program that leaves 16 MiB of orders unread gets no more, and so is soon treated as frozen.

### Stopping a program and its helpers
- To stop a program, the host sends SIGTERM, and SIGKILL 2 s later. One that has let its input pipe
  fill up gets SIGKILL at once.
- The host only learns of an exit, or a crash, once the helpers have had their second. Until then the
  airline may be `ready` and be given a session. If the host stops it meanwhile, as it does behind a
  single-use program's `done`, the helpers get SIGTERM and the usual 2 s.
- On Linux, the host adopts the orphans of every process below it, and kills them when a program
  exits. Children that it was started with are spared, but not their orphans.
- A program that crashes and leaves a process that can't be killed is treated as frozen, once it has
  missed a ping, and a choice's 5 s run from then. Routine restarts and unloading wait until that process
  is gone. So does a load for the board that needs its memory, even of an airline that a choice evicted.

### A slow panel, or a host that's held up
- No line that's waiting for the panel is dropped or taken back, however many there are. So a panel
  that's behind reads an old menu, perhaps with bag tags, before the one without, and may read a retract
  for a job that it has already reported closed.
- When the host is held up, as by SIGSTOP, only half a second of that counts against a warning, the
  times to collect and to retract, a program's deadline or a slow panel. So an answer that comes in
  meanwhile still counts. The time until a passenger is warned runs on regardless.
- When its input ends, the host stops the programs without waiting for the panel to read. After a
  signal, the panel has 2 s to take what's waiting, which includes the last retracts. A panel that's
  lost doesn't get them.

### The log
- A line that isn't understood is ignored. The host logs that, but never a line, a scan or a print
  job. What a program writes to standard error goes to the log as it is.
- While the log isn't being read, the host keeps up to 10,000 lines for it, drops the rest, and
  carries on. A program that writes to it may block, and is then treated as frozen. If the system
  won't let the host open standard error a second time, the host blocks on it too.
