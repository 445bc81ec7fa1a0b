// The terms that the floor's claims are written in. They check the code, so they're kept apart from
// it.
part of floor

// The route as the spec gives it. This doesn't use Stage's columns, so that it checks them.
spec fn steps_taken(pane: Pane) -> Int {
  reported = if pane.is_done { 1 } else { 0 }
  match pane.place {
    :queued => 0
    :machine(MachineId { stage: :cutting, .. }) => 1 + reported
    :rack(:cut) => 3
    :machine(MachineId { stage: :tempering, .. }) => 4 + reported
    :rack(:tempered) => 6
    :machine(MachineId { stage: :washing, .. }) => 7 + reported
    :rack(:assembly) => 9
  }
}

// Where the floor says that this piece of glass is. A queued pane hasn't been cut.
pub spec fn glass_at(floor: Floor, id: PaneId) -> Place? {
  if floor.pane(id) is some(pane) and pane.place is not :queued { pane.place } else { none }
}

pub spec fn has_left(floor: Floor, id: PaneId) -> Bool {
  floor.closed.has(id.order)
    or (floor.open.get(id.order) is some(unit)
      and id.index < unit.panes.size
      and unit.panes[id.index].attempt > id.attempt)
}

pub spec fn occupancy(open: Map<Text, Unit>, place: Place) -> Int {
  open.values().sum(unit => panes_at(unit, place))
}

pub spec fn panes_at(unit: Unit, place: Place) -> Int {
  unit.panes.count(pane => pane.place == place)
}

spec fn most_unmatched(open: Map<Text, Unit>) -> Int {
  open.values().sum(unit => unit.panes.size - 1)
}

pub spec fn is_within(racks: Racks, machines: [Machine], place: Place, panes: Int) -> Bool {
  match place {
    :queued => true
    :machine(machine_id) => panes <= limit_of(machines, machine_id)
    :rack(:cut) => panes <= racks.cut
    :rack(:tempered) => panes <= racks.tempered
    :rack(:assembly) => panes <= racks.assembly
  }
}

// Where panes of these units share a machine, they were ordered in the same glass.
spec fn are_unmixed(unit: Unit, other: Unit) -> Bool {
  every i, pane in unit.panes {
    every j, neighbor in other.panes {
      if pane.place is :machine(_) and pane.place == neighbor.place {
        unit.order.glass[i] == other.order.glass[j]
      }
    }
  }
}

// The only difference is that `pane` is at this id's position in its unit.
spec fn is_only_change(before: Floor, after: Floor, id: PaneId, pane: Pane) -> Bool {
  before.open.get(id.order) is some(was)
    and after.open.get(id.order) is some(now)
    and now.order == was.order
    and id.index < was.panes.size
    and now.panes == was.panes.with_item_at(id.index, pane)
    and keeps_other_orders(before, after, id.order)
    and identical(after.closed, before.closed)
}

pub spec fn keeps_other_orders(before: Floor, after: Floor, order_id: Str) -> Bool {
  every other: Text {
    other == order_id
      or (after.open.get(other) == before.open.get(other)
        and after.closed.get(other) == before.closed.get(other))
  }
}

pub spec fn is_load_for(floor: Floor, load: [PaneId], machine_id: MachineId) -> Bool {
  1 <= load.size <= limit_of(floor.machines, machine_id)
    and load.all_distinct(id => id)
    and every id in load {
      floor.pane(id)?.place == place_before(machine_id.stage)
        and floor.glass_for(id) == floor.glass_for(load[0])
    }
}

// The only difference is that these panes are in the machine, with their jobs begun.
pub spec fn is_loaded(before: Floor, after: Floor, load: [PaneId], machine_id: MachineId) -> Bool {
  identical(after.closed, before.closed) and every order: Text {
    if before.open.get(order) is some(was) {
      after.open.get(order) is some(now)
        and now.order == was.order
        and every index, pane in was.panes {
          now.panes.get(index)
            == if load.has(PaneId { order, index, attempt: pane.attempt }) {
              Pane { attempt: pane.attempt, place: :machine(machine_id), is_done: false }
            } else {
              pane
            }
        }
    } else {
      not after.open.has(order)
    }
  }
}

// A record lists each order once, and its panes keep the floor's rules on this line.
pub spec fn fits(racks: Racks, machines: [Machine], open: [Unit], closed: [Closed]) -> Bool {
  open.all_distinct(unit => unit.order.id)
    and closed.all_distinct(entry => entry.order.id)
    and every unit in open {
      every entry in closed { unit.order.id != entry.order.id }
    }
    and every unit in open {
      every other in open { are_unmixed(unit, other) }
    }
    and open.sum(unit => unit.panes.size - 1) < racks.assembly
    and every place: Place {
      is_within(racks, machines, place, open.sum(unit => panes_at(unit, place)))
    }
}
