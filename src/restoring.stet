// Rebuilds a floor from a record. This is the only way to get a pane anywhere without the moves.
part of floor

// Returns none if an order is listed twice, or if these units would break one of the floor's rules,
// as on racks that have shrunk.
pub fn Floor.restore(racks: Racks, machines: [Machine], open: [Unit], closed: [Closed]) -> Floor? {
  // The floor is the recorded one, and its units are in the same order of age.
  claim if result is some(floor) {
    floor.racks == racks
      and floor.machines == machines
      and floor.open.values() == open
      and floor.closed.values() == closed
  }

  claim if fits(racks, machines, open, closed) { result is not none }

  var floor = Floor(racks, machines)
  for entry in closed {
    if floor.knows(entry.order.id) { return none }
    floor.closed[entry.order.id] = entry
  }

  for at, unit in open {
    invariant floor.open.values() == open[..at]

    prove if fits(racks, machines, open, closed) { can_add(floor, unit) } by {
      next_unit_fits(floor, open, closed, at)
    }

    if not floor.restore_unit(unit) { return none }
  }

  floor
}

fn Floor.restore_unit(edit self, unit: Unit) -> Bool {
  claim if can_add(old self, unit) { result }
  claim if result { @open.values() == (old @open).values() + [unit] }
  claim identical(@closed, old @closed)

  if @knows(unit.order.id) or @could_clog_with(unit.order) { return false }
  if unit.panes.any(pane => pane.place is :machine(_)) {
    if unit.mixes_with(unit) or @open.any((_, other) => unit.mixes_with(other)) { return false }
  }

  for pane in unit.panes {
    if not @has_room_for(unit.panes.count(each => each.place == pane.place), pane.place) {
      return false
    }
  }

  @open[unit.order.id] = unit
  true
}

// Whether a machine holds panes of both units that differ in their glass.
fn Unit.mixes_with(self, other: Unit) -> Bool {
  claim result == not are_unmixed(self, other)

  for i, pane in @panes {
    if pane.place is not :machine(_) { continue }
    for j, neighbor in other.panes {
      if neighbor.place == pane.place and other.order.glass[j] != @order.glass[i] { return true }
    }
  }

  false
}
