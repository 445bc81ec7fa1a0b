// What follows from the floor's rules, and why a record that fits can be restored.
part of floor

// The assembly rack is only ever full if there's a complete set to take off it.
pub proof fn never_clogs(floor: Floor) {
  claim occupancy(floor.open, :rack(:assembly)) < floor.racks.assembly
    or any _, unit in floor.open { unit.is_complete() }
}

// No floor's own record is ever refused, on the same line.
pub proof fn own_record_fits(floor: Floor) {
  claim fits(floor.racks, floor.machines, floor.open.values(), floor.closed.values())
}

pub proof fn nothing_at(floor: Floor, place: Place) {
  require occupancy(floor.open, place) == 0
  claim every id: PaneId { floor.pane(id)?.place != place }

  prove every _, unit in floor.open { panes_at(unit, place) == 0 }
}

proof fn next_unit_fits(floor: Floor, open: [Unit], closed: [Closed], at: Int) {
  require 0 <= at < open.size, fits(floor.racks, floor.machines, open, closed)
  require floor.open.values() == open[..at], floor.closed.values() == closed
  claim can_add(floor, open[at])

  prove not floor.knows(open[at].order.id)
  prove most_unmatched(floor.open) + open[at].panes.size - 1
    <= open.sum(unit => unit.panes.size - 1)
  prove every place: Place {
    occupancy(floor.open, place) + panes_at(open[at], place)
      <= open.sum(unit => panes_at(unit, place))
  }
}

spec fn can_add(floor: Floor, unit: Unit) -> Bool {
  not floor.knows(unit.order.id)
    and are_unmixed(unit, unit)
    and every _, other in floor.open { are_unmixed(unit, other) }
    and most_unmatched(floor.open) + unit.panes.size - 1 < floor.racks.assembly
    and every place: Place {
      is_within(
        floor.racks,
        floor.machines,
        place,
        occupancy(floor.open, place) + panes_at(unit, place),
      )
    }
}
