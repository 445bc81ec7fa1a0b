# Reviews

## 2027-01-06, at ef53bf3
One bug, in the log. No wrong command, wrong record or panic was seen, beyond the known gaps below.

### Bug: after SIGTERM, a slow reader of the log loses lines, with no warning
- **Input.** The line has cutters `c` and `c2`, a furnace `f` with `panes_per_load` 2, a washer,
  `remakes` 0 and `breakages_in_a_row` 1. There's one order, A, of two panes. Standard error is a
  pipe that isn't being read yet.
  1. After the first two `start` commands, send `{"type":"ready","machine":"c"}` 1,300 times. Each
     is logged as ignored, which fills the pipe.
  2. Send SIGTERM, and then `{"type":"broke","pane":"A/1#1"}`.
  3. Wait 7 seconds, and read standard error to its end.
- **Right answer.** All 1,300 `ignored` lines, and then the lines that say that it's stopping, that
  `c` goes offline and why, `abandoned order A`, what `f` was fired with, and the summary. NOTES.md
  says "The log loses no line", and README.md adds that a full pipe "halts the line, and even a
  stop".
- **What it did.** It went on while the pipe was full, and sent `offline`, the scraps, `abandon` and
  `end`. The log had 1,066 `ignored` lines and the summary. It didn't name the abandoned order or
  the offline machine, and didn't say that lines were missing. The exit code was 1, which is right.
  The same happens if SIGTERM comes before the pipe fills. Nothing is lost with a wait of 3 seconds,
  or with a `stop` report in place of the signal and a wait of 20.

### For the owner to decide
README.md or NOTES.md names each of these gaps. Each was tried, and could hurt a user.
1. **A stage's only machine can ruin the whole day.** With the default settings, a lone washer that
   broke every pane stayed online, with warnings in the log. All 60 orders were abandoned and 390
   panes scrapped, and the next run wouldn't make them under those ids. Should the line pause?
2. **A kill loses the run's progress.** After SIGKILL, the record listed an assembled order as
   waiting, and the next run refused to start. Should progress be saved as it goes?
3. **A driver that quits costs the record,** even if `end` is all that it missed. The record said
   `commands_lost`, which means clearing the line. Should a lost `end` be forgiven?
4. **Commands that are never read count as done.** With the driver hung, two signals gave exit 0 and
   a `stopped` record, which put a pane in the furnace though its `unload` and `start` were unread.
   Should the driver have to confirm `end`?
5. **A breakage that crosses with its unit's `assemble` gets no replacement,** though SPEC.md gives
   each breakage one. The unit was recorded as damaged, with exit 1. Should it be remade?
6. **A rare glass waits all day.** With `smallest_load` 4, the first of 300 orders had the only
   satin pane, and was assembled 298th. This is the open question in NOTES.md.
7. **Cut panes can wait for a cutter that has nothing left to cut.** With `remakes` 0, the only
   cutter cut order A, fell silent on B and went offline, and B was abandoned. With `smallest_load`
   1, A was made and the run ended. With 4, A stayed on the cut rack and the run didn't end. Should
   a short load go when no pane needs the offline stage?
8. **A late repeat of `ready` brings back a machine that has failed again.** A silent cutter got a
   third attempt at the same pane that way. Should `ready` name the `offline` that it answers?
9. **A new order with a closed order's id, size and glass isn't made.** The log names it, but the
   summary says "1 assembled" and the exit code is 0. Should the summary count those apart?

### What was tried
- 3,000 random days (6,626 runs) through the built program, against a separate model of the rules.
  They had small racks, smallest loads, bad machines, repeated and late reports, breakages on racks
  and after assembly, stops, hang-ups, and load settings that changed between runs. Ids held `/`,
  `#`, quotes, newlines, NUL and emoji. The moves, records and exit codes all matched.
- The edges of the line's settings, and wrong values of `smallest_load` on each kind of machine.
- Reports with bad UTF-8, huge labels, a repeated key, a million brackets or 50 MB on one line, and
  the program's own commands fed back to it.
- A record that was empty, cut short, doubled or reached through a link, a state folder that was
  removed during a run, and a second run through a link to the same folder.
- Each stop signal during a job, and readers of the commands and of the log that paused for 20 s.
- 100,000 orders with waiting furnaces took 63 s, driver included, and a restart on that record took
  1 s. With unlimited racks and 3,000 kinds of glass, 3,000 orders took 28 s.

## 2027-01-07, at 5d3e433
No new bug. This review looked where the last one didn't: at timeouts, at the disk, and at how the
program is started and connected. The code hasn't changed since, so that one's bug and gaps stand.

### For the owner to decide
Each of these was seen, and could hurt a user. README.md or NOTES.md allows each, except that only
a test allows the failed sync in 11. The numbers go on from the list above.

10. **A furnace that breaks 11 panes of every 12 stays online,** since one `done` excuses its load.
    With the default limits and a sound furnace beside it, 6 of 60 orders were abandoned and 132
    panes scrapped. It got no warning in the log, and only went offline at its 13th load, which had
    no good pane. Should the share that breaks count too?
11. **A run that moves no glass can still spoil a good record.** After a clean stop, the next run's
    output was piped to a misspelled driver, so not one byte was written. The run after that said
    "clear the line and remove record.json". So it did after a start that exited with 2 because the
    state folder's sync failed (an injected EIO). Should the record stay `stopped` in those cases?
12. **A breakage that crosses with `end` leaves no trace.** A pane of the day's last unit was
    reported broken 5 ms after the last `done`. The summary said "1 assembled, 0 abandoned, 0
    damaged", with exit 0. The driver is meant to keep that report, but a next run on the same
    orders had ended the same way before it was sent again, 100 ms in. Should the driver say when
    it has sent all that it has, at the start and at the end?
13. **A started order can't be canceled.** With one pane cut, order A was taken out of the file. The
    next run made it, and the log didn't name it. Should the log say so, or the order be scrapped?
14. **A `smallest_load` that the cut rack can't hold is accepted with no warning.** With two furnaces
    of 12 and a cut rack of 10, a `smallest_load` of 12 left the second furnace unused. 60 orders
    took 2.1 simulated hours, against 0.9 with 10, for the same 12 firings. Should it be refused?
15. **A `ready` that's kept for the next run gives `offline` and then `start`** for that machine, with
    no `ready` between them. The log's last word on it was "offline until it's ready". A driver that
    locks a machine at `offline` would refuse the job. Should that `offline` be left out?
16. **One stop that comes by two routes skips the wait.** A `stop` report and then a first SIGTERM,
    10 ms apart, ended the run with the cutter still working. The log didn't say that the wait was
    skipped, and the exit code was 0. Should it take two signals?
17. **An unread log halts the line, and a `stop` report too.** With the log's pipe full, one repeated
    report held up every command until the pipe was read, 15 s later. Should it drop lines instead,
    and say how many?

### What was tried
- 2,000 random days (3,528 runs) through the built program in real time, with silent machines, lost
  reports, reports on either side of the deadline, stops and kept reports. They had 21,309 retries
  and 9,477 panes lost to silence. A driver followed the glass by the commands alone. Capacities,
  retries, remakes, records and exit codes were right, and every order ended.
- A stop by SIGTERM that waited 11 minutes for a silent machine, a signal every 2 ms while a record
  of 200,000 orders was saved, and a run under `timeout`.
- Reports through a FIFO, a Unix socket, TCP and a terminal. In 1,200 runs that were suspended past
  a deadline, the report that was waiting always counted. Also closed streams, and a full device.
- Up to 20,000 repeated reports a second, which held a move up by 3 s at worst, and floods of them
  as the run ended. Three million stray reports left the memory at 4 MB.
- A failure of each disk sync in turn, and a limit on file size. A record of 370 KB that couldn't be
  saved was printed to its end, even after SIGTERM and with a reader that paused for 8 s.
- 16 ways to name the state folder, files from pipes, the largest timeout, and 17 odd orders files.
  One nuisance: "two orders have the same id" doesn't say which id.
