import ./samples { configured, cutter, furnace, order, pane, washer }

const singles = configured([cutter, furnace, washer])

fn floor_with(orders: [Order], assembly: Int = 4) -> Floor {
  var floor = Floor(Racks { cut: 1, tempered: 1, assembly }, singles)
  for admitted in orders { expect floor.admit(admitted) }
  floor
}

fn Floor.run_through(edit self, id: PaneId, route: [MachineId] = [cutter, furnace, washer]) {
  for machine_id in route {
    expect @start([id], machine_id) and @finish(id, machine_id) and @unload(id) is not none
  }
}

test "an order is admitted only if a slot stays free when every unit is one pane short" {
  var floor = floor_with([order("A", 3)])
  expect not floor.admit(order("B", 3))
  expect floor.admit(order("C"))
  expect not floor.admit(order("D"))

  // The worst case: three of the four slots hold unmatched panes, and the last ones still fit.
  for id in [pane("A", 0), pane("A", 1), pane("C", 0), pane("C", 1)] { floor.run_through(id) }
  expect floor.assemble("A") is none
  expect floor.assemble("C") == [pane("C", 0), pane("C", 1)]
  expect floor.admit(order("D"))
}

test "a finished pane stays in its machine while the next rack is full" {
  var floor = floor_with([order("A", 3)])
  floor.run_through(pane("A", 0), [cutter])
  expect floor.start([pane("A", 1)], cutter) and floor.finish(pane("A", 1), cutter)
  expect floor.unload(pane("A", 1)) is none
  expect not floor.start([pane("A", 2)], cutter)

  expect floor.start([pane("A", 0)], furnace)
  expect floor.unload(pane("A", 1)) == :cut
}

test "a pane can't skip a stage, or leave a machine that hasn't finished" {
  var floor = floor_with([order("A")])
  expect not floor.start([pane("A", 0)], furnace)
  expect floor.start([pane("A", 0)], cutter)
  expect not floor.finish(pane("A", 0), washer) and not floor.finish(pane("A", 1), cutter)
  expect floor.unload(pane("A", 0)) is none
}

test "an order is made only once" {
  var floor = floor_with([order("A")])
  expect not floor.admit(order("A"))
  for index in 0..2 { floor.run_through(pane("A", index)) }
  expect floor.assemble("A") is not none
  expect floor.assemble("A") is none and not floor.admit(order("A"))
}

test "a breakage gets one replacement, however often and however late it's reported" {
  var floor = floor_with([order("A")])
  expect floor.start([pane("A", 0)], cutter)
  expect floor.lose(pane("A", 0), remakes: 3) == :remade
  expect floor.lose(pane("A", 0), remakes: 3) == :ignored

  // The replacement is in the same machine, and reports about the old pane don't reach it.
  expect floor.start([pane("A", 0, attempt: 2)], cutter)
  expect floor.lose(pane("A", 0), remakes: 3) == :ignored
  expect not floor.finish(pane("A", 0), cutter)
  expect floor.pane(pane("A", 0, attempt: 2))?.place == :machine(cutter)
}

test "a pane that hasn't been cut can't break" {
  var floor = floor_with([order("A")])
  for id in [pane("A", 0), pane("A", 0, attempt: 2), pane("A", 2), pane("B", 0)] {
    expect floor.lose(id, remakes: 3) == :ignored
  }
}

test "a pane that breaks on the assembly rack is replaced before its unit is assembled" {
  var floor = floor_with([order("A")], assembly: 2)
  for index in 0..2 { floor.run_through(pane("A", index)) }
  expect floor.lose(pane("A", 0), remakes: 3) == :remade
  expect floor.assemble("A") is none

  floor.run_through(pane("A", 0, attempt: 2))
  expect floor.assemble("A") == [pane("A", 0, attempt: 2), pane("A", 1)]

  // Only a pane that went into the unit can damage it.
  expect floor.lose(pane("A", 0), remakes: 3) == :ignored
  expect floor.lose(pane("A", 1), remakes: 3) == :damaged
  expect floor.lose(pane("A", 1), remakes: 3) == :ignored
}

test "abandoning an order scraps its glass and makes room for the next" {
  var floor = floor_with([order("A", 3)], assembly: 3)
  floor.run_through(pane("A", 0))
  expect floor.start([pane("A", 1)], cutter) and floor.lose(pane("A", 1), remakes: 1) == :remade
  expect not floor.admit(order("B"))

  second = pane("A", 1, attempt: 2)
  expect floor.start([second], cutter)
  expect floor.lose(second, remakes: 1) == :abandoned([pane("A", 0), second])
  expect floor.count_at(:rack(:assembly)) == 0 and floor.admit(order("B", 3))
}

test "a record that lists an order twice, or has two panes in one machine, is refused" {
  racks = Racks { cut: 1, tempered: 1, assembly: 4 }
  in_cutter = Pane { place: :machine(cutter) }
  a = Unit { order: order("A"), panes: [in_cutter, Pane {}] }
  b = Unit { order: order("B"), panes: [Pane {}, Pane {}] }
  closed = Closed { order: b.order, outcome: :abandoned, panes: [] }
  expect Floor.restore(racks, singles, [a], [closed]) is not none
  expect Floor.restore(racks, singles, [b, b], []) is none
  expect Floor.restore(racks, singles, [b], [closed]) is none
  expect Floor.restore(racks, singles, [], [closed, Closed { ..closed, outcome: :assembled }])
    is none
  expect Floor.restore(racks, singles, [a, Unit { ..b, panes: a.panes }], []) is none
  expect Floor.restore(racks, singles, [Unit { ..a, panes: [in_cutter, in_cutter] }], []) is none
}

const furnace_of_two = configured([cutter, furnace, washer], [("furnace", 2)])
const roomy = Racks { cut: 6, tempered: 1, assembly: 6 }
const mixed_order = Order { ..order("B"), glass: ["4 clear", "4 low-e"] }

// Every pane of A, B and C is on the cut rack. B/2 is the only one that isn't clear.
fn floor_to_load() -> Floor {
  var floor = Floor(roomy, furnace_of_two)
  for admitted in [order("A"), mixed_order, order("C")] {
    expect floor.admit(admitted)
    for index in 0..2 { floor.run_through(pane(admitted.id, index), [cutter]) }
  }

  floor
}

test "a load is of one glass and within the limit, or none of it moves" {
  var floor = floor_to_load()
  a1 = pane("A", 0)
  loads: List<List<PaneId>> = [
    [],
    [a1, a1],
    [a1, pane("B", 1)],
    [a1, pane("A", 1, attempt: 2)],
    [a1, pane("A", 1), pane("B", 0)],
  ]

  for load in loads { expect not floor.start(load, furnace) }
  expect floor.count_at(:rack(:cut)) == 6
  expect floor.start([a1, pane("B", 0)], furnace) and floor.count_at(:machine(furnace)) == 2
}

test "nothing joins a load, even when some of it has been unloaded" {
  var floor = floor_to_load()
  load = [pane("A", 0), pane("A", 1)]
  expect floor.start(load, furnace)
  for id in load { expect floor.finish(id, furnace) }
  expect floor.unload(load[0]) == :tempered and floor.unload(load[1]) is none
  expect not floor.start([pane("C", 0)], furnace)

  expect floor.lose(load[1], remakes: 3) == :remade and floor.start([pane("C", 0)], furnace)
  expect not floor.start([pane("C", 1)], furnace)
}

test "a recorded load is refused if it's mixed or over the limit, counting its finished panes" {
  inside = Pane { place: :machine(furnace), is_done: each(false, true) }
  a = Unit { order: order("A"), panes: [inside, Pane {}] }
  clear = Unit { order: mixed_order, panes: [inside, Pane {}] }
  low_e = Unit { order: mixed_order, panes: [Pane {}, inside] }
  expect Floor.restore(roomy, furnace_of_two, [a, clear], []) is not none
  expect Floor.restore(roomy, singles, [a, clear], []) is none

  refused: List<List<Unit>> = [
    [a, low_e],
    [Unit { ..low_e, panes: [inside, inside] }],
    [Unit { ..a, panes: [inside, inside] }, clear],
  ]

  for units in refused {
    expect Floor.restore(roomy, furnace_of_two, units, []) is none
  }
}
