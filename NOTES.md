# Notes

## Open questions
- **Should an order that's all cut wait for a cutter that only other orders need?** The ticket says
  that having no online cutter holds back a short load while any order is waiting or any pane is
  queued. It also says that an order ends while each stage that it needs has an online machine. They
  clash for an order whose panes are all cut, but are too few for a load. I kept the first, which is
  the more exact, so that order waits for a cutter's `ready` (rules 5 and 11).

## Rules that must always hold
1. No rack ever holds more than its capacity. A furnace holds one load at a time: all of one glass,
   within its limit, and nothing joins it once it's fired. Every other machine holds one pane at
   most.
2. Panes that wait for their partners never fill the assembly rack, whatever breaks.
3. A breakage gets exactly one replacement, however often or late it's reported, unless it's the
   one at which the order is abandoned.
4. A unit is assembled once, from its own panes, each of them cut, tempered, washed and unbroken.
5. Breakages take a stage's last online machine offline only at twice the limit or more, and every
   order ends while each stage that it needs has an online machine that answers, whatever the mix of
   glass and however small the racks. One that waits for a fuller load needs a cutter for as long as
   anything is left to cut.
6. After a stop, the record says where every pane is, and the next run goes on from there.
7. An offline machine gets no job until it reports `ready`, even in a later run.
8. Each breakage counts at most once, and only against the machine that was working on the pane.
9. A load with a pane reported done in this run never takes its furnace offline for breakages, in
   whatever order the reports come.
10. Except during a stop, an empty, online furnace never waits while the cut rack holds its smallest
    load of one glass.
11. A load is only below its furnace's `smallest_load` if the line has stalled: no job is running,
    no other move can be made, and each stage has an online machine. Cutting only needs one while an
    order is waiting or a pane is queued.
12. Where every `smallest_load` is 1, a load is the cut rack's oldest pane and then the others of
    its glass, by oldest unit and position, up to the furnace's limit.
13. The log loses no line, however the run is told to stop.
14. A run only starts from a record that accounts for every command that may have been written.
15. A run that ends having accepted no `done`, `broke` or `ready`, and having written no byte of any
    command, leaves the record as it found it, if the disk allows.

## Other rules
- A stop finishes the running jobs only, and not their orders.
- A breakage that's reported after assembly marks the unit as damaged, and gets no remake.
- The handling equipment obeys every command, in order, and a machine never puts a pane on a rack
  unasked. A command counts as carried out once it's in the pipe. A driver that quits before `end`
  costs the record, even if `end` is all that it missed, unless rule 15 applies.
- For now, progress isn't saved during a run.
- After a kill, a power cut or commands that couldn't be written, nobody knows which moves were
  made, so the next run refuses to start, unless rule 15 applies. The supervisor clears the line,
  takes the orders that were made out of the orders file, and removes record.json.
- A run that accepted a report costs the record if its commands are lost, even if it wrote no byte.
  A breakage that marks a unit as damaged counts as accepted.
- The summary of a run that had no effect is that of the record that it found.
- Commands count as lost if a batch of them can't be written within a minute. A job's time runs
  from when its command has been written.
- Reports that have already come are handled before any move is made or any job is timed out. Only
  a backlog of more than 65,536 is handled in parts. A run listens for 20 ms before its first move,
  for the reports that were kept for it.
- If standard input closes, the run ends without waiting. The next run asks about the running jobs.
  That's lost contact (code 3), unless the day is done, or a stop was asked for and no job is left.
- If a record can't be saved at the end, or put back, it's printed on standard error.
- A new order needs a new id. One that the record lists as closed is never made again, even if it
  was abandoned, and its id can't be used for a different order.
- An order that has been started is finished even if it's no longer in the orders file. One that
  hasn't been started is only made if it's still there.
- The summary and the exit code count the orders in the file, those that were carried over
  unfinished, and any earlier unit that's first reported damaged during the run.
- A run refuses to start if an order has more panes than the assembly rack holds, if the recorded
  panes don't fit the line's racks and machines, if a furnace holds mixed glass, if the record lists
  an order twice, lacks a field or has an unknown one, or if another run is using the state folder.
  The record is left as it is. A furnace's finished panes count as part of its load.
- A pane that's lost to a silent machine uses up one of its remakes, as a broken one does.
- If every machine of a stage that's needed is offline, the line waits for a `ready` or a stop, and
  no short load is fired meanwhile.
- A stalled line gets one short load, unless it's stopping. The first online furnace in the file
  makes it up as if its `smallest_load` were 1, and the others go on waiting for theirs.
- An offline machine that's taken out of the line file stays in the record as offline, so it's still
  offline if it's put back.
- A `ready` for a machine that's online is ignored, so it doesn't clear that machine's breakages.
- Any `ready` that's read after the breakage or the timeout brings the machine back, even if the
  `offline` command hasn't been written yet.
- A stage's last online machine that's kept goes on counting its breakages. Once another is ready,
  its next one takes it offline, even below twice the limit, unless a `done` comes first. In a load,
  it has to leave no pane unreported.
- Only a `done` that's accepted stops a load's breakages from counting. A repeat of one from the last
  run doesn't, and nor does one for a pane that has been scrapped.
- A pane that's scrapped with its order has left its load, so it's no longer an unreported pane.
  If a counted breakage abandons its order and so leaves none, the furnace is judged then, and any
  `offline` comes before the scraps. It isn't judged if the order is abandoned for any other loss.
- A load's panes share one deadline, which a report on one of them doesn't move. They're retried,
  and scrapped for silence, in the order that they were loaded.
- A furnace with a limit above 1 is named in the log even if it was never fired. A load that was
  taken over from the last run isn't counted.
