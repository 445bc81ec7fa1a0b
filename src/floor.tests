import ./samples { cutter, furnace, order, pane, washer }

fn floor_with(orders: [Order], assembly: Int = 4) -> Floor {
  var floor = Floor(Racks { cut: 1, tempered: 1, assembly })
  for admitted in orders { expect floor.admit(admitted) }
  floor
}

fn Floor.run_through(edit self, id: PaneId, machines: [Machine] = [cutter, furnace, washer]) {
  for machine in machines {
    expect @start(id, machine) and @finish(id, machine) and @unload(id) is not none
  }
}

test "an order is admitted only if a slot stays free when every unit is one pane short" {
  var floor = floor_with([order("A", 3)])
  expect not floor.admit(order("B", 3))
  expect floor.admit(order("C"))
  expect not floor.admit(order("D"))

  // The worst case: three of the four slots hold unmatched panes, and the last ones still fit.
  for id in [pane("A", 0), pane("A", 1), pane("C", 0), pane("C", 1)] { floor.run_through(id) }
  expect floor.assemble("A") is none
  expect floor.assemble("C") == [pane("C", 0), pane("C", 1)]
  expect floor.admit(order("D"))
}

test "a finished pane stays in its machine while the next rack is full" {
  var floor = floor_with([order("A", 3)])
  floor.run_through(pane("A", 0), [cutter])
  expect floor.start(pane("A", 1), cutter) and floor.finish(pane("A", 1), cutter)
  expect floor.unload(pane("A", 1)) is none
  expect not floor.start(pane("A", 2), cutter)

  expect floor.start(pane("A", 0), furnace)
  expect floor.unload(pane("A", 1)) == :cut
}

test "a pane can't skip a stage, or leave a machine that hasn't finished" {
  var floor = floor_with([order("A")])
  expect not floor.start(pane("A", 0), furnace)
  expect floor.start(pane("A", 0), cutter)
  expect not floor.finish(pane("A", 0), washer) and not floor.finish(pane("A", 1), cutter)
  expect floor.unload(pane("A", 0)) is none
}

test "an order is made only once" {
  var floor = floor_with([order("A")])
  expect not floor.admit(order("A"))
  for index in 0..2 { floor.run_through(pane("A", index)) }
  expect floor.assemble("A") is not none
  expect floor.assemble("A") is none and not floor.admit(order("A"))
}
