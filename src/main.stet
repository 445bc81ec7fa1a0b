// sequencer --line FILE ORDERS
import cli
import error
import io
import settings
import ./line { Line }
import ./orders { Order, Orders }

// Directs the machines that make the day's sealed units.
data Options {
  orders: cli.File,
  line: cli.File,  // the machines and the racks
}

Options is cli.Cli { orders as "ORDERS", line as "--line FILE" }

fn read_orders(path: Path, line: Line) -> List<Order> {
  Orders { orders } = settings.json_file<Orders>(path)
  if orders.first_where(order => order.glass.size > line.racks.assembly) is some(order) {
    fail error.other("order {order.id} has more panes than the assembly rack holds")
  }

  orders
}

fn run(options: Options) -> u8 {
  line = settings.json_file<Line>(options.line.path())
  orders = read_orders(options.orders.path(), line)
  Log.line("{orders.size} orders to make")
  0
}

fn main() -> u8 {
  options = cli.read<Options>("sequencer") catch e { return cli.report(e) }
  run(options) catch e { io.report(2, "sequencer: {e}") }
}
