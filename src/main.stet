// sequencer --line FILE --state FOLDER ORDERS
//
// Writes commands for the machines to standard output, and reads their reports from standard input.
import cli
import error
import io
import settings
import sockets
import ./dispatcher { Dispatcher }
import ./floor { Floor }
import ./line { Line }
import ./log { WholeLog }
import ./orders { Order, Orders }
import ./record { Found, Record, lock_folder }
import ./sequencer { Sequencer }
import ./summary { Scope, Summary }
import ./worker { Ending }

// Directs the machines that make the day's sealed units.
data Options {
  orders: cli.File,
  line: cli.File,   // the machines and the racks
  state: cli.File,  // where to keep the record of where everything is
}

Options is cli.Cli {
  orders as "ORDERS", line as "--line FILE", state as "--state FOLDER"
}

// There's no other way to take commands from the sequencer, or to write to the machines. The
// cli module only prints help, before a run begins.
claim never uses Sequencer.advance except [worker.direct]
claim never uses Stdout except [worker.send, cli.read, cli.report]
claim never uses worker.send except [worker.direct]
claim never uses worker.direct except [worker.run]

// Nor is there a way around the claims that an offline machine gets no job.
claim never uses Dispatcher.start except [Sequencer.start_jobs, Sequencer.start_short_load]

// No glass moves until the record says that a run is under way.
claim before worker.run(_, _) {
  any Record.save(saved, _) returned _ { saved.status is :running } and Found.put_back never called
}

// The next run trusts a `stopped` record, so one is only saved once every command has been written.
claim before Record.save(saved, _) {
  saved.status is not :stopped
    or (last worker.run returned ending and ending is :orderly | :input_closed)
}

// It trusts the record that this run found too, so that's only put back if nothing has been done.
claim before Found.put_back(_, _) {
  worker.run never called or last worker.run returned :no_effect
}

claim never uses Sequencer.receive except [worker.direct]
claim never uses files except [files.read, io.make_folders, io.lock, Record.save, Found.put_back]

fn read_orders(path: Path, line: Line) -> List<Order> {
  Orders { orders } = settings.json_file<Orders>(path)
  if orders.first_where(order => order.glass.size > line.racks.assembly) is some(order) {
    fail error.other("order {order.id} has more panes than the assembly rack holds")
  }

  orders
}

// Names the orders that the supervisor may be expecting, but that this run won't make.
fn log_unmade_orders(floor: Floor, was_waiting: [Text], orders: [Order]) {
  in_file = Set.of(orders.map(order => order.id))
  for id in was_waiting {
    if not in_file.has(id) {
      Log.line("dropped waiting order {id}, which isn't in the orders file")
    }
  }

  for order in orders {
    closed = floor.closed.get(order.id) else continue
    Log.line("order {order.id} is already {closed.outcome.name}, and won't be made")
  }
}

// Logs the summary, and returns the exit code.
fn sum_up(summary: Summary, ending: Ending) -> u8 {
  summary.log()
  match ending {
    :orderly => if summary.has_lost_orders() { 1 } else { 0 }
    :input_closed => io.report(3, "sequencer: the machines' reports ended early")
    :output_lost => io.report(3, "sequencer: the machines may have missed commands")
    :no_effect => io.report(3, "sequencer: no command could be written, so no glass was moved")
  }
}

fn print_unsaved(record: Record, reason: io.Error) {
  _ = Stderr.write(record.text())  // This escapes nothing, so it's still JSON.
  Log.line("sequencer: the record is printed above, since it can't be saved: {reason}")
}

// Why a run had no effect, so that the record that it found is still true.
type NoEffect = not_begun(io.Error) | nothing_written

// Runs the line, saves where everything is, and returns the exit code.
fn run_and_save(
  edit sequencer: Sequencer,
  scope: Scope,
  folder: Path,
  signals: sockets.SignalQueue,
) -> u8 fails NoEffect {
  // This comes before any glass moves, so that a crash can't leave an old record looking current.
  Record.of(sequencer, :running).save(folder) catch e { fail NoEffect.not_begun(e) }

  ending = worker.run(edit sequencer, signals)
  record = Record.of(sequencer, match ending {
    :orderly | :input_closed => :stopped
    :output_lost => :commands_lost
    :no_effect => fail NoEffect.nothing_written
  })

  record.save(folder) catch e {
    print_unsaved(record, e)
    return 3
  }

  sum_up(Summary.of(sequencer, scope), ending)
}

// Also returns the ids of the orders that were waiting. The rest of the decoded record, which may
// be large, is dropped.
fn resume(found: Found, line: Line, orders: [Order]) -> (Sequencer, List<Text>) {
  record = found.record()
  (record.resume(line, orders), take record.waiting)
}

fn put_back(found: Found, folder: Path) {
  found.put_back(folder) catch e {
    print_unsaved(found.record() catch _ { panic("this run has decoded it before") }, e)
  }
}

fn run(options: Options) -> u8 {
  line = settings.json_file<Line>(options.line.path())
  orders = read_orders(options.orders.path(), line)
  folder = options.state.path()
  _lock = lock_folder(folder)
  found = Found.load(folder)
  var (sequencer, was_waiting) = resume(found, line, orders)
  scope = Scope(sequencer.floor(), orders)
  opening_summary = Summary.of(sequencer, scope)

  sockets.receive_signals([:int, :term, :hup], signals => {
    // This may wait for the log's reader, and a signal mustn't kill the program meanwhile.
    log_unmade_orders(sequencer.floor(), was_waiting, orders)

    run_and_save(edit sequencer, scope, folder, signals) catch no_effect {
      put_back(found, folder)  // Even a save that failed may have replaced the file.
      match no_effect {
        :not_begun(e) => io.report(2, "sequencer: {e}")
        // The moves that were chosen are left out, since none was made.
        :nothing_written => sum_up(opening_summary, :no_effect)
      }
    }
  })
}

fn main() -> u8 {
  options = cli.read<Options>("sequencer") catch e { return cli.report(e) }
  with Log = WholeLog {} {
    run(options) catch e { io.report(2, "sequencer: {e}") }
  }
}
