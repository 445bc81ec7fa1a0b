// Runs the real main on a simulated machine, for the tests in end_to_end/, which has a file for
// each subject.
import json
import tasks
import server/scenarios { read_file, run_command, write_file }
import ./floor { Unit }
import ./messages { Command, Report }
import ./samples { empty_record }

pub const plain_line: Str = embed "plain_line.json"  // Each of its machines takes one pane.
pub const demo_line: Str = embed "../demo/line.json"
pub const demo_orders: Str = embed "../demo/orders.json"
pub const no_orders = `{"orders":[]}`
pub const arguments = "--line line.json --state state orders.json"

// How the driver reads the program's commands.
pub type Driver =
  | prompt
  | slow(delay: Duration)
  | stalled(takes_a_byte: Bool)
  | quits(after_bytes: Int)

// Standard output, when nobody reads it, and its pipe is full or has room for one byte.
type StalledOutput { takes_a_byte: Bool }

StalledOutput is Stdout {
  fn write_unbuffered(self, data: [u8], _more_ms: Int) -> Stdout.write_unbuffered {
    if @takes_a_byte and data.size == 1 { return :done }
    _ = tasks.sleep(forever)
    :timed_out
  }

  forward write, flush
}

// Standard output, when its pipe is full and each batch has to wait for the reader.
type SlowOutput { delay: Duration }

SlowOutput is Stdout {
  fn write_unbuffered(self, data: [u8], more_ms: Int) -> Stdout.write_unbuffered {
    if data.starts_with(`{`) { _ = tasks.sleep(@delay) }  // Not for the rest of a batch.
    Stdout.write_unbuffered(data, more_ms)
  }

  forward write, flush
}

// Standard output, when its reader quits after this many bytes. As with a real pipe, a write that
// fails doesn't say how much of it was written.
shared type ShortOutput { room: Int }

ShortOutput is Stdout {
  fn write_unbuffered(edit self, data: [u8], _more_ms: Int) -> Stdout.write_unbuffered {
    @room -= data.size
    if @room >= 0 { :done } else { :failed(:closed) }
  }

  forward write, flush
}

fn main_with(driver: Driver) -> u8 {
  match driver {
    :prompt => main()
    :slow(delay) => with Stdout = SlowOutput { delay } { main() }
    :stalled(takes_a_byte) => with Stdout = StalledOutput { takes_a_byte } { main() }
    :quits(room) => with Stdout = ShortOutput { room } { main() }
  }
}

pub fn with_files(line: Str, orders: Str, driver: Driver = :prompt, scene: fn()) {
  files: [(Str, [u8])] = [("line.json", line), ("orders.json", orders)]

  // Only `main` itself is given new default providers at each start.
  if driver is :prompt {
    return scenarios.run(main, autostart: false, files: files, scene)
  }

  scenarios.run(() => main_with(driver), autostart: false, files: files, scene)
}

pub fn with_plain_line(scene: fn()) { with_files(plain_line, demo_orders, scene) }

pub fn with_record(record: Record, line: Line, orders: [Order], scene: fn()) {
  with_files(json.encode(line), json.encode(Orders { orders }), () => {
    write_file("state/record.json", record.text())
    scene()
  })
}

// The last run stopped with these units open, and they're the only orders in the file.
pub fn with_units(line: Line, open: [Unit], offline_names: [Text] = [], scene: fn()) {
  record = Record { ..empty_record, open, offline: offline_names }
  with_record(record, line, open.map(each => each.order), scene)
}

pub data Run { exit_code: Int, commands: List<Command>, log: List<Text> }

// Runs the program with these reports waiting for it, and no more to come.
pub fn run_with(reports: [Report]) -> Run { run_with_input(as_lines(reports)) }

pub fn as_lines(reports: [Report]) -> Text {
  reports.map(report => "{json.encode(report)}\n").join("")
}

pub fn run_with_input(input: Str) -> Run {
  result = run_command(arguments, input: input)
  Run {
    exit_code: result.exit_code,
    commands: result.stdout.lines().map(line => json.decode<Command>(line)),
    log: result.stderr.lines().map(line => copy line),
  }
}

// A run doesn't start, says why, and leaves the record as it is.
pub fn expect_refused(reason: Str) {
  before = read_file("state/record.json")
  result = run_command(arguments)
  expect result.exit_code == 2 and result.stdout == "" and result.stderr.contains(reason)
  expect read_file("state/record.json") == before
}

pub fn read_json<T: json.Json + Owned>(file: Str) -> T {
  json.decode<T>(read_file(file) else panic("there's no {file}"))
}

pub fn saved_record() -> Record { read_json<Record>("state/record.json") }
