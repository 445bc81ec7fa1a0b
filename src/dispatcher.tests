import ./line { Racks }
import ./samples { configured, cutter, furnace, order, pane }

test "a move that the floor refuses writes no command" {
  racks = Racks { cut: 1, tempered: 1, assembly: 2 }
  var dispatcher = Dispatcher(Floor(racks, configured([cutter, furnace])))
  (first, second) = (pane("A", 0), pane("A", 1))
  expect not dispatcher.start([first], cutter) and not dispatcher.retry(first)
  expect dispatcher.admit(order("A")) and dispatcher.start([first], cutter)
  expect dispatcher.take_commands() is [:start(_)]

  expect not dispatcher.start([second], cutter) and not dispatcher.start([first], furnace)
  expect not dispatcher.unload(first) and not dispatcher.unload(second)
  expect not dispatcher.retry(second) and not dispatcher.assemble("A")
  expect dispatcher.lose(second, remakes: 3) == :ignored
  expect dispatcher.finish(first, cutter) and not dispatcher.retry(first)
  expect dispatcher.take_commands().is_empty()
}
