# Sealed unit line sequencer
This program runs a factory line that makes sealed units, which are windows of two or three glass
panes. A supervisor starts it with the day's orders. It tells the machines which pane to cut, temper
or wash next, and has each unit assembled when its panes are ready.

    cutters → cut rack → furnaces → tempered rack → washers → assembly rack → sealed unit

It remakes broken panes, retries silent machines, and takes a machine that keeps breaking glass
offline. It never overfills a rack, or lets incomplete sets clog the assembly rack. When it's told
to stop, it records where every pane is, so that the next run can go on from there.

## Running it
The sequencer needs a file that describes the line, a file of orders, and a state folder, where it
keeps its record. It writes commands for the machines to standard output, reads their reports from
standard input, and logs to standard error. In a factory, the program that controls the machines is
at the other end of those pipes. This page calls that program the driver.

To try it, run `stet build`, which writes the program to tmp/main. Then describe a line with one
machine for each stage, and order one unit of two panes:

```sh
mkdir -p tmp/example && cd tmp/example

cat > line.json <<'EOF'
{
  "machines": [
    {"name": "c1", "stage": "cutting"},
    {"name": "f1", "stage": "tempering"},
    {"name": "w1", "stage": "washing"}
  ],
  "racks": {"cut": 2, "tempered": 2, "assembly": 2}
}
EOF

cat > orders.json <<'EOF'
{"orders": [{"id": "A", "width_mm": 600, "height_mm": 900, "glass": ["clear", "low-e"]}]}
EOF
```

A shell loop can stand in for the driver. This one sends a report each second, and shows it after a
`>`. The second pane breaks while it's being cut.

```sh
cat > reports.jsonl <<'EOF'
{"type":"done","machine":"c1","pane":"A/1#1"}
{"type":"broke","pane":"A/2#1"}
{"type":"done","machine":"f1","pane":"A/1#1"}
{"type":"done","machine":"c1","pane":"A/2#2"}
{"type":"done","machine":"w1","pane":"A/1#1"}
{"type":"done","machine":"f1","pane":"A/2#2"}
{"type":"done","machine":"w1","pane":"A/2#2"}
EOF

while read -r report; do sleep 1; echo "> $report" >&2; echo "$report"; done < reports.jsonl |
  ../main --line line.json --state state orders.json
```

It prints this conversation, and ends with a summary. The label `A/2#1` means order A, second pane,
first attempt, so `A/2#2` is the remake.

```text
{"type":"start","machine":"c1","stage":"cutting","pane":"A/1#1","glass":"clear","width_mm":600,"height_mm":900}
> {"type":"done","machine":"c1","pane":"A/1#1"}
{"type":"unload","machine":"c1","pane":"A/1#1","rack":"cut"}
{"type":"start","machine":"c1","stage":"cutting","pane":"A/2#1","glass":"low-e","width_mm":600,"height_mm":900}
{"type":"start","machine":"f1","stage":"tempering","pane":"A/1#1","glass":"clear","width_mm":600,"height_mm":900}
> {"type":"broke","pane":"A/2#1"}
{"type":"scrap","pane":"A/2#1"}
{"type":"start","machine":"c1","stage":"cutting","pane":"A/2#2","glass":"low-e","width_mm":600,"height_mm":900}
> {"type":"done","machine":"f1","pane":"A/1#1"}
{"type":"unload","machine":"f1","pane":"A/1#1","rack":"tempered"}
{"type":"start","machine":"w1","stage":"washing","pane":"A/1#1","glass":"clear","width_mm":600,"height_mm":900}
> {"type":"done","machine":"c1","pane":"A/2#2"}
{"type":"unload","machine":"c1","pane":"A/2#2","rack":"cut"}
{"type":"start","machine":"f1","stage":"tempering","pane":"A/2#2","glass":"low-e","width_mm":600,"height_mm":900}
> {"type":"done","machine":"w1","pane":"A/1#1"}
{"type":"unload","machine":"w1","pane":"A/1#1","rack":"assembly"}
> {"type":"done","machine":"f1","pane":"A/2#2"}
{"type":"unload","machine":"f1","pane":"A/2#2","rack":"tempered"}
{"type":"start","machine":"w1","stage":"washing","pane":"A/2#2","glass":"low-e","width_mm":600,"height_mm":900}
> {"type":"done","machine":"w1","pane":"A/2#2"}
{"type":"unload","machine":"w1","pane":"A/2#2","rack":"assembly"}
{"type":"assemble","order":"A","panes":["A/1#1","A/2#2"]}
{"type":"end"}
1 assembled, 0 abandoned, 0 damaged, 0 unfinished
```

Now state/record.json lists order A as assembled, so another run won't make it again. Remove the
state folder to start over.

For a busier day, run this from the project's top folder. The script plays six unreliable machines
and shows the conversation, which differs each time. Ctrl-C stops it cleanly.

    python3 demo/machines.py tmp/main --line demo/line.json --state tmp/state demo/orders.json

The exit code says how a run ended.

| Exit code | Meaning |
|-|-|
| 0 | It finished or was stopped, and no order was lost |
| 1 | The same, but an order was abandoned or damaged |
| 2 | It couldn't start, and no glass was moved |
| 3 | It lost contact with the machines, or couldn't save the record |

## The rules
### The line file
It lists the machines and each rack's capacity, and may have these settings. A load is a group of
panes that are tempered together.

| Setting | Where | Default | Meaning |
|-|-|-|-|
| `timeout_seconds` | the line | 600 | How long a machine has to report on a job |
| `retries` | the line | 2 | How often a late job is sent again |
| `remakes` | the line | 3 | How often one pane may be remade |
| `breakages_in_a_row` | the line | 3 | How many breakages take a machine offline |
| `panes_per_load` | a furnace | 1 | The most panes in a load. A cutter or a washer can't have more than 1 |
| `smallest_load` | a furnace | 1 | How many panes of one glass it waits for, up to `panes_per_load` |

### Orders
Each order is for one unit. Orders are admitted to the line in the file's order, and only if the
assembly rack would have a free slot with every admitted unit one pane short. At each stage the
oldest unit goes first. An order is closed once it has been assembled or abandoned.

Before any glass moves, the log names each order that won't be made. That's one that was waiting
and has left the file, or one in the file that's already closed, which is given with its outcome.

### Broken panes and silent machines
A broken pane is scrapped, and remade from cutting. A late job is sent again until its `retries` run
out. Then its machine goes offline, and its pane is scrapped and remade too. Either loss uses up one
of the pane's `remakes`, and when none is left, the next loss abandons its order.

A machine that breaks `breakages_in_a_row` panes goes offline too, even during a stop, and the log
says why. A breakage counts if the pane was in the machine, with its job not yet reported done. The
count is zero at the start of a run, and after each `done` or `ready` that's accepted for the
machine.

A stage's last online machine is kept, with a warning in the log, until it reaches twice the limit.
Then it goes offline too. Each breakage still uses up a remake, so a machine that may break more
than `remakes` panes can cost orders. If every machine of a stage that's needed is offline, the line
waits for a `ready` or a stop.

### Loads
A furnace with `panes_per_load` above 1 is given loads.
- When it's empty and online, it takes the cut rack's oldest pane, and then the others there with
  exactly the same `glass`, by oldest unit and position, up to its limit. Furnaces choose in the
  file's order. Each pane gets a `start`, and one `fire` follows.
- It passes over each glass that has fewer panes than its `smallest_load` on the cut rack. If that
  leaves none, it waits, and the next furnace chooses.
- So that every order ends, a stalled line gets one short load. That's when no job is running, no
  other move can be made and each stage has an online machine, though no cutter is needed if no
  order is waiting and no pane is queued for cutting. The first online furnace then chooses as if
  its `smallest_load` were 1. A stop starts no load, and a recorded load goes on whatever its
  `smallest_load` now is.
- Its panes are reported one by one, and unloaded as the tempered rack has room.
- Its breakages don't count once a pane of that load has been reported done in this run. It only
  goes offline for them, or is warned about, when the load's last unreported pane breaks, or when
  a counted breakage abandons its order and so leaves no pane unreported.
- If it's silent, each unreported pane is retried. When the retries run out, it goes offline, and
  those panes are scrapped and remade. Its finished panes are kept.
- Before the summary, the log says how many loads and panes it was fired with in this run.

### Stopping and the record
To stop the sequencer, send SIGTERM, SIGINT, SIGHUP or a `stop` report. It starts no more jobs,
waits for the running ones, and writes where everything is to record.json in the state folder. Only
a run's second signal skips the wait, however the stop began, and the log then names the machines
that are still working.

The next run with that folder goes on from the record. It refuses to start if a furnace holds mixed
glass, or more than its `panes_per_load` now allows.

A run that has no effect leaves the record as it found it, or leaves none if there was none. That's
one that ends having accepted no `done`, `broke` or `ready` and written no byte of any command, as
when its driver didn't start. If the disk won't take the record back, it's printed.

## Messages
Each message is a line of JSON, with its name in `type`. Commands go to standard output, and have to
be carried out in order. A line may come in pieces, so the driver has to wait for its end.

| Command | Fields | Meaning |
|-|-|-|
| `start` | machine, stage, pane, glass, width_mm, height_mm | Cut the pane, or take it from the rack before this stage, and work on it. A furnace that takes loads waits for `fire`. Keep it when done |
| `fire` | machine, panes | The load is complete, so begin. It follows the load's `start` commands, only for a furnace with `panes_per_load` above 1, and is never repeated |
| `retry` | those of `start` | No report has come. Do the job if it never began, or repeat its report |
| `unload` | machine, pane, rack | Move the finished pane to the rack |
| `scrap` | pane | Discard the pane wherever it is, and end any job on it |
| `assemble` | order, panes | Take these panes off the assembly rack, and join them |
| `abandon` | order | The order won't be made. Its glass has been scrapped |
| `offline` | machine | The machine gets no work until it reports `ready` |
| `end` | | The run is over. Keep any unanswered reports for the next one |

Reports come on standard input. Repeated, late and malformed ones are logged and skipped.

| Report | Fields | Meaning |
|-|-|-|
| `done` | machine, pane | The job succeeded |
| `broke` | pane | The pane broke, in a machine or on a rack |
| `ready` | machine | An offline machine works again |
| `stop` | | Stop, as at SIGTERM |

## Limits
- **Small racks make small loads.** A load only comes from what's on the cut rack, which all the
  kinds of glass share, and the assembly rack limits how many units are on the line at once. A small
  tempered rack keeps finished panes in the furnace, which delays its next load.
- **Waiting has no time limit.** A rare glass stays on the cut rack until more of it is cut, a
  furnace with a lower `smallest_load` takes it, or the line stalls, which may be at the day's end.
  So if you have rare glass, leave one furnace at a `smallest_load` of 1. If the racks seldom gather
  a `smallest_load`, the line stalls before most loads, and so runs with one furnace that takes
  turns with the washers.
- **One `done` excuses a whole load,** so a furnace that breaks most of each load may stay online.
- **A `ready` doesn't say which `offline` it answers.** A late repeat of an earlier one brings a
  machine back, even if it has gone offline again since and hasn't been repaired.
- **A `ready` that's kept for the next run** can give `offline` and then `start` for that machine,
  with no new `ready` between them.
- **A started order can't be canceled.** It's finished even if it's taken out of the orders file.
- **A stop only finishes the running jobs,** so it may leave panes on the racks and in the machines.
- **A unit whose pane is reported broken after assembly isn't remade.** It's recorded as damaged.
- **A breakage that crosses with `end` isn't in that run's summary.** The driver has to keep the
  report for the next run.
- **The handling equipment has to obey every command, in order.** Nothing checks that it did, so the
  record is wrong if a command is skipped or never read. The driver has to keep reading until `end`,
  even after Ctrl-C. Once a byte has been written, quitting sooner costs the record, and the next
  run refuses to start.
- **A new order needs a new id.** With the id, size and glass of a closed order, it's counted as
  that order and isn't made. With a recorded id and another size or glass, the run refuses to start.
- **The log has to be read.** It loses no line, so a full pipe on standard error halts the line, and
  even a stop, for as long as it's unread. The same signal sent twice meanwhile only counts once.
- **Progress isn't saved during a run.** After a kill or a power cut, the record doesn't say which
  units were made in that run, and the next one refuses to start. Clear the line, take the orders
  that were made out of the orders file, and remove record.json. That forgets the earlier days too,
  and labels start again at #1, so the driver has to drop any reports that it kept.

## What's proved and what's only tested
In short, it's proved that the commands never overfill a rack or a machine, that incomplete sets
never clog the assembly rack, that a breakage is never replaced twice, and that a unit is only
assembled from its own panes. It's only tested that every order gets finished, and so are the
timing, the log, and reading and writing the files. `stet prove` checks the proofs, and
`stet test --scripts` runs the tests.

### Proved
**The commands** keep these rules, whatever is reported and whatever the scheduler chooses. The
proof follows them on a model of the real line (src/plant.stet). It assumes that the line starts as
the record says, or empty if there's none, and that glass moves just as it's commanded to.
- After each command, no rack is over its capacity, and no machine holds more than its
  `panes_per_load`.
- A load only goes into an empty machine. On a furnace that takes more than one pane, its `start`
  commands are followed at once by one `fire`, which names just those panes, in order. Nothing joins
  the load after that, and no other machine is fired.
- Each command finds its pane where it expects to. After each batch of commands, all the glass is
  where the sequencer's own account of the line says.
- Each job has the size and the glass that were ordered. A unit never has two pieces of glass for
  one position.
- A unit is assembled at most once, from one pane for each of its own positions, all of which are on
  the assembly rack. An order is only abandoned once all its glass has been scrapped.
- Each batch is handed over for writing once, whole and in order, and only after the record has been
  saved as `running`. Once a write is seen to fail, no batch follows, and no new record is saved as
  `stopped`. The writing itself, and noticing that it failed, are only tested.
- The record that a run found is only put back if no `done`, `broke` or `ready` was accepted, and no
  write was tried but one of a single byte, which failed. That it's then put back, unchanged, is
  only tested.

**The sequencer's account** of the line keeps these rules (src/floor.stet).
- The assembly rack is only ever full when there's a complete set on it, which can be assembled.
- The panes in a machine were all ordered in the same glass, even those that came from a record.
- A pane starts uncut, and goes through cutting, tempering and washing in that order, skipping none.
  It only goes on from a machine once its job is marked done, and a `done` report can only mark the
  pane that it names, in the machine that it names. A move leaves the other panes alone.
- A pane that's reported broken leaves the line. Its first loss queues one replacement for cutting,
  or abandons the order if its remakes are used up. No later report of it queues another, and
  nothing but a loss does.
- A closed order stays as it was recorded, except that it's marked damaged if one of the panes that
  went into it is lost.
- The record is made from that account, and the next run starts from exactly the recorded units and
  closed orders. With the same racks and machines, they always fit. Each order in the file starts
  that run as waiting, unless the record has it with the same id, size and glass.

**Taking machines offline** keeps these rules (src/sequencer.stet and src/health.stet).
- A report only takes a stage's last online machine offline at twice the limit or more, though
  silence can at any time.
- Once a machine's `done` is accepted, no breakage counts against it and no report takes it offline,
  until it's loaded again or the run ends.
- Otherwise, a pane that breaks during a job counts once, and only against that job's machine.
  Nothing else changes a count during a run, except that an accepted `done` or `ready` clears it.
- A report only takes a machine offline for a counted breakage of its own, at or above the limit,
  and when every other pane in the machine has been reported done, or goes with the order that this
  breakage abandons. At twice the limit or more, such a breakage always does.
- No `start` is chosen for an offline machine. It stays offline, in the record and in the next run,
  until it reports `ready`, which counts during a stop too.

**Waiting for a load** keeps these rules (src/loads.stet and src/sequencer.stet).
- A load is only below its furnace's `smallest_load` if the sequencer awaits no report, a furnace
  and a washer are online, and either a cutter is too, or no order is waiting and no pane is queued.
- If the cut rack holds a furnace's `smallest_load` of one glass, the search for a load finds one.
  That every empty, online furnace searches, and is given what it finds, is only tested.

**No `start` is chosen while the run is marked as stopping,** though a `retry` may be
(src/sequencer.stet). That a signal or a `stop` report marks it so, for the rest of the run, is only
tested.

### Checked as it runs
- The line file, the orders and the record are checked when they're read.
- Each start, retry and assembly is checked against the account's rules. One that broke them would
  be a bug, and would end the run as a crash does.

### Only tested
- Every order ends. The proofs say that no move does harm, and not that one is made.
- Every report reaches the account, and does so before the next move is chosen.
- The scheduler marks a job done only for a `done` report, and counts a pane as lost only for a
  `broke` report or a timeout, with the line's limit on remakes.
- A run does start when its files are sound.
- A machine does go offline for silence, or at the limit if it isn't the last, and `offline` comes
  before the `scrap`. Each count starts a run at zero, and a `done` excuses no breakage in the next
  load or the next run.
- A load is made of the panes that the rules name. A silent furnace goes offline once, and loses
  only its unreported panes.
- A short load waits until no other move is left. The sequencer awaits a report for each running
  job, and no others.
- The priorities, defaults, timeouts, pause before the first move, wait at a stop, log, summary and
  exit codes are as described.
- JSON is read and written correctly, a record that lacks a field is refused, and the record is
  saved. The proofs stop at the values on either side, and don't say that the last record is made
  from the account as it stands at the end of the run.
- Two machines with the same name are refused. The proof takes that for granted, since it tells
  machines apart by name and stage.

Those tests use a fake factory that follows the glass by the commands alone, simulated crashes, disk
faults, and slow or stalled readers. The built program is tried on a day of 20,000 orders, held up
while reports wait in its pipe, and stopped in each way while its log is full.

## Finding your way in the code
| To change | Start in src/ with |
|-|-|
| Starting and ending a run | main.stet, record.stet and summary.stet |
| The pipes and the signals | worker.stet and messages.stet |
| Which move comes next | sequencer.stet and loads.stet |
| Timeouts and retries | jobs.stet |
| When breakages take a machine offline | health.stet |
| Which moves are safe, and their commands | floor.stet and dispatcher.stet |

The terms that claims use are mostly in src/specs/ and src/plant.stet, and the lemmas are in
src/proofs/. The tests in src/end_to_end/ run the whole program on a simulated machine, with a file
for each subject. The scripts in test/ run the built one.
