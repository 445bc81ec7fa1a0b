# Notes

## Rules that must always hold
1. **Capacity.** No rack ever holds more than its capacity. A furnace holds one load at a time: all
   of one glass, within its limit, and nothing joins it once it's fired. Every other machine holds
   one pane at most.
2. **No clogging.** Panes that wait for their partners never fill the assembly rack, whatever
   breaks.
3. **Remakes.** A breakage gets exactly one replacement, however often or late it's reported, unless
   it's the one at which the order is abandoned.
4. **Units.** A unit is assembled once, from its own panes, each of them cut, tempered, washed and
   unbroken.
5. **Loads never keep an order from ending,** whatever the mix of glass and however small the racks,
   while each stage that it needs has an online machine that answers.
   - Except during a stop, an empty, online furnace never waits while the cut rack holds its
     `smallest_load` of one glass. Where that's 1, its load is the rack's oldest pane and then the
     others of that glass, by oldest unit and position, up to its limit.
   - A load is only below that if the line has stalled: no job is running, no other move can be
     made, and each stage has an online machine.
   - Cutting only needs one while an order is waiting or a pane is queued. So an order that's all
     cut, but too small for a load, waits for a cutter's `ready` while anything is left to cut.
6. **Blame.** Each breakage counts at most once, and only against the machine that was working on
   the pane. Breakages take a stage's last online machine offline only at twice the limit or more. A
   load with a pane reported done in this run never takes its furnace offline for them, in whatever
   order the reports come.
7. **An offline machine** gets no job until it reports `ready`, even in a later run.
8. **The record.** A run only starts from a record that accounts for every command that may have
   been written. After a stop, the record says where every pane is, and the next run goes on from
   there. A run that ends having accepted no `done`, `broke` or `ready`, and having written no byte
   of any command, leaves the record as it found it, if the disk allows.
9. **The log** loses no line, however the run is told to stop.

## Other rules
These are the ones that neither SPEC.md nor README.md gives.

**Reports and commands**
- Reports that have already come are handled before any move is made or any job is timed out. Only
  a backlog of more than 65,536 is handled in parts. A run listens for 20 ms before its first move,
  for the reports that were kept for it.
- A command counts as carried out once it's in the pipe, and a job's time runs from then. Commands
  count as lost if a batch of them can't be written within a minute.
- If standard input closes, the run ends without waiting. The next run asks about the running jobs.
  That's lost contact (code 3), unless the day is done, or a stop was asked for and no job is left.
- A load's panes share one deadline, which a report on one of them doesn't move. They're retried,
  and scrapped for silence, in the order that they were loaded.

**Offline machines**
- A `ready` for a machine that's online is ignored. Any that's read after the breakage or the
  timeout brings the machine back, even if the `offline` command hasn't been written yet.
- A stage's last online machine that's kept goes on counting its breakages. Once another is ready,
  its next one takes it offline, even below twice the limit, unless a `done` comes first. In a load,
  it has to leave no pane unreported.
- A `done` doesn't excuse a load if it repeats one from the last run, or is for a scrapped pane.
- A pane that's scrapped with its order has left its load, so it's no longer an unreported pane.
- When a breakage takes a machine offline, `offline` comes before the scraps.
- An offline machine that's taken out of the line file stays in the record as offline, so it's still
  offline if it's put back.

**The record**
- A run refuses to start if an order has more panes than the assembly rack holds, if the recorded
  panes don't fit the line's racks and machines, if the record lists an order twice, lacks a field
  or has an unknown one, or if another run is using the state folder. The record is left as it is.
  A furnace's finished panes count as part of its load.
- A run that accepted a report costs the record if its commands are lost, even if it wrote no byte.
  A breakage that marks a unit as damaged counts as accepted.
- If the record can't be saved at the end of a run, it's printed on standard error.

**The summary**
- The summary and the exit code count the orders in the file, those that were carried over
  unfinished, and any earlier unit that's first reported damaged during the run.
- The summary of a run that had no effect is that of the record that it found.
- A furnace with a limit above 1 is named in the log even if it was never fired. A load that was
  taken over from the last run isn't counted.
