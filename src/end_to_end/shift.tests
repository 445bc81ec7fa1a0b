// For tests that talk to the program while it runs.
import json
import server/scenarios { HostProcess, start_command, wait }
import ../factory { Factory }
import ../line { Line }
import ../main { arguments, read_json }
import ../messages { Command, Report }
import ../orders { Orders }
import ../samples { pane }

// A running program, with the fake factory at the other end of its pipes.
pub data Shift { process: HostProcess, factory: Factory, lines_read: Int = 0 }

pub fn Shift.new() -> Shift {
  Orders { orders } = read_json<Orders>("orders.json")
  factory = Factory { line: read_json<Line>("line.json"), orders }
  var shift = Shift { process: start_command(arguments), factory }
  shift.pass(100ms)
  shift
}

pub fn Shift.restart(edit self) {
  @process = start_command(arguments)
  @lines_read = 0
  @pass(100ms)
}

pub fn Shift.pass(edit self, time: Duration) {
  wait(time)
  output = @process.stdout()
  lines = output.lines()
  for line in lines[@lines_read..] { @factory.obey(json.decode<Command>(line)) }
  @lines_read = lines.size
}

// Sends the reports together, as if their machines had spoken at the same moment.
pub fn Shift.tell(edit self, reports: [Report]) {
  for report in reports { @process.type_text("{json.encode(report)}\n") }
  @pass(10ms)
}

pub fn Shift.finish_jobs(edit self) {
  var reports = List<Report>()
  while not @factory.jobs.is_empty() { reports.push(@factory.finish(0)) }
  @tell(reports)
}

pub fn Shift.repair_all(edit self) {
  for machine in copy @factory.offline { @tell([@factory.repair(machine)]) }
}

// Breaks the order's first pane until the line's three remakes are used up.
pub fn Shift.keep_breaking(edit self, order_id: Str) {
  for attempt in 1..=4 {
    @tell([@factory.break_pane(pane(order_id, 0, attempt))])
    @repair_all()
  }
}

pub fn Shift.summary(self) -> Text {
  @process.stderr().lines().last() else panic("nothing was logged")
}

// Lets every job succeed until the program ends, and returns its exit code.
pub fn Shift.run_out(edit self) -> Int? {
  while not @factory.jobs.is_empty() { @finish_jobs() }
  @process.wait_for_exit(1s)
}
