// Connects the sequencer to the machines. One task listens to them all the time, so their reports
// are still read while commands are being written. Another listens for signals, and a third owns
// the sequencer.
import io
import json
import queue
import sockets
import tasks
import ./messages { Command, Report }
import ./sequencer { Receipt, Sequencer }

const inbox_size = 4096
const max_backlog = 65_536  // A pipe of 1 MiB holds no more reports than this.
const opening_pause = 20ms  // For the machines to send the reports that they kept for this run.
const write_time_limit = 1m

// Standard input can't be asked whether it's empty, and on a busy computer its listener may pass a
// turn with reports still to read. So it counts as empty after this many turns that bring nothing.
const turns_to_listen = 4

type Event = line(List<u8>) | input_closed | signal

// What has happened in this run.
data SoFar {
  is_input_closed: Bool = false,
  signals: Int = 0,
  has_effect: Bool = false,  // A byte has been written, or a report has changed something.
}

// The first signal asks for a stop, and the second says not to wait for the running jobs.
fn SoFar.skips_wait(self) -> Bool { @signals >= 2 }

pub type Ending =
  | orderly
  | input_closed
  | output_lost
  | no_effect  // The output was lost before its first byte, and no report had changed anything.

pub fn run(edit sequencer: Sequencer, signals: sockets.SignalQueue) -> Ending {
  claim last direct returned ending and ending == result

  queue.Queue<Event>.new(inbox_size).with_handle(inbox => {
    tasks.cancel_when(
      () => direct(edit sequencer, inbox),
      () => {
        _ = tasks.all(
          () => listen(inbox),
          () => while signals.next() is not none { _ = queue.put(inbox, :signal) },
        )
      },
    )
  })
}

fn listen(inbox: fn(take queue.Request<Event>) -> queue.Response<Event>) {
  io.each_stdin_line(line => { _ = queue.put(inbox, :line(line)) }) catch e {
    if e.reason is not :canceled { Log.line("can't read reports: {e}") }
  }

  _ = queue.put(inbox, :input_closed)
}

fn direct(
  edit sequencer: Sequencer,
  inbox: fn(take queue.Request<Event>) -> queue.Response<Event>,
) -> Ending {
  // Each batch of commands is sent once, whole and in its turn. Nothing follows a lost one.
  claim before send(commands, _) {
    Sequencer.advance.calls.size == send.calls.size + 1
      and last Sequencer.advance returned due
      and (commands == due or commands == due + [:end])
  }

  claim before Sequencer.advance(_, _) { send never failed }
  claim Sequencer.advance.calls.size == send.calls.size
  claim (result is :output_lost | :no_effect) == (send failed _)

  // A run has only had no effect if the last record still accounts for everything.
  claim if result is :no_effect { has_written_nothing() and has_accepted_nothing() }

  _ = tasks.sleep(opening_pause)
  var so_far = SoFar {}
  loop {
    invariant so_far.has_effect or (has_written_nothing() and has_accepted_nothing())

    // The time is read first, so a job is only late if its report hadn't come by then.
    now = Clock.monotonic()
    catch_up(edit sequencer, edit so_far, inbox)

    is_stop_asked = sequencer.is_stopping
    if so_far.is_input_closed { sequencer.stop() }
    var commands = sequencer.advance(now)
    is_finished = if is_stop_asked { sequencer.is_over() } else { sequencer.is_day_done() }
    ending = ending_for(is_finished, so_far.is_input_closed, so_far.skips_wait())
    if ending is not none { commands.push(:end) }
    if so_far.skips_wait() { log_skipped_wait(sequencer.working_machines()) }
    send(commands, edit so_far) catch e {
      Log.line("can't send commands: {e}")
      return if so_far.has_effect { :output_lost } else { :no_effect }
    }

    log_sent(commands)
    if ending is some(reason) { return reason }
    sequencer.start_timers(Clock.monotonic())

    time_left = sequencer.next_deadline().map(deadline => deadline - Clock.monotonic()) else forever
    _ = tasks.limit_waits(time_left, () => queue.wait_for_item(inbox))
  }
}

// A longer write may have been partly made, even though it failed.
spec fn has_written_nothing() -> Bool {
  io.write_stdout never returned _ and every io.write_stdout(data) failed { data.size == 1 }
}

spec fn has_accepted_nothing() -> Bool {
  every Sequencer.receive(_, report) returned receipt { report is :stop or receipt is :ignored }
}

// The run goes on if this is none.
table ending_for(is_finished: Bool, is_input_closed: Bool, skips_wait: Bool) -> Ending? {
  true  | _     | _     => :orderly
  false | true  | _     => :input_closed
  false | false | true  => :orderly
  false | false | false => none
}

// Handles everything that has come so far, including reports that are still in the pipe. It gives
// up on a machine that never pauses, so that the line goes on.
fn catch_up(
  edit sequencer: Sequencer,
  edit so_far: SoFar,
  inbox: fn(take queue.Request<Event>) -> queue.Response<Event>,
) {
  claim so_far.has_effect or (not (old so_far).has_effect and has_accepted_nothing())

  var handled = 0, quiet_turns = 0
  while handled < max_backlog and quiet_turns < turns_to_listen {
    // The listeners only get new input during a real wait, which a sleep of 0s isn't.
    _ = tasks.sleep(1us)
    events = queue.drain(inbox)
    quiet_turns = if events.is_empty() { quiet_turns + 1 } else { 0 }
    for event in events { handle(edit sequencer, edit so_far, event) }
    handled += events.size
  }
}

fn handle(edit sequencer: Sequencer, edit so_far: SoFar, event: Event) {
  match event {
    :line(line) => receive(edit sequencer, edit so_far, line)
    :input_closed => so_far.is_input_closed = true
    :signal => {
      so_far.signals += 1
      if so_far.signals == 1 {
        sequencer.stop()
        Log.line("stopping when the running jobs end, or at another signal")
      }
    }
  }
}

fn receive(edit sequencer: Sequencer, edit so_far: SoFar, line: [u8]) {
  if line.trim().is_empty() { return }
  report = json.decode<Report>(line) catch e {
    Log.line("skipped a report that can't be read: {e}")
    return
  }

  receipt = sequencer.receive(report)
  if report is not :stop and receipt is not :ignored { so_far.has_effect = true }
  log_receipt(report, receipt)
}

fn send(commands: [Command], edit so_far: SoFar) {
  claim never uses Stdout except [io.write_stdout]

  if commands.is_empty() { return }
  var lines = ""
  for command in commands { lines.add("{json.encode(command)}\n") }
  tasks.limit_waits(write_time_limit, () => write(lines, edit so_far))
}

// A write that fails doesn't say how much of it was made. So while that could decide whether the
// run has had any effect, the first byte goes by itself.
fn write(data: [u8], edit so_far: SoFar) {
  if so_far.has_effect { return io.write_stdout(data) }
  io.write_stdout(data[..1])
  so_far.has_effect = true
  io.write_stdout(data[1..])
}

fn log_receipt(report: Report, receipt: Receipt) {
  match receipt {
    :accepted => {}
    :ignored => Log.line("ignored a repeated, late or unknown report: {report}")
    :damaged => Log.line("{report}, but its unit is already assembled")
    :judged(:taken_offline(streak)) => Log.line("{streak}, so it goes offline")
    :judged(:kept_online(streak)) => {
      Log.line("warning: {streak}, but it's the last one online for {streak.machine_id.stage.name}")
    }
  }
}

fn log_sent(commands: [Command]) {
  for command in commands {
    if command is :abandon(abandon) { Log.line("abandoned order {abandon.order}") }
    if command is :offline(offline) { Log.line("{offline.machine} is offline until it's ready") }
  }
}

fn log_skipped_wait(names: [Text]) {
  [first, ..] = names else return

  // The names are added one by one, since a log line cuts any long text short.
  var line: LogLine = "skipped the wait at a second signal, with jobs still running on {first}"
  for name in names[1..] { line.add(", {name}") }
  Log.line(line)
}
