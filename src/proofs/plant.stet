// Lists a floor's panes, to build its plant and to count the glass at each place.
part of plant

spec fn glass_of(floor: Floor, ids: [PaneId]) -> SpecMap<PaneId, Place> {
  claim every id: PaneId {
    result.get(id) == if ids.has(id) { glass_at(floor, id) } else { none }
  }

  last = ids.last() else return SpecMap()
  earlier = glass_of(floor, ids[..ids.size - 1])
  if glass_at(floor, last) is some(place) { earlier.with_entry(last, place) } else { earlier }
}

spec fn is_in(unit: Unit, id: PaneId) -> Bool {
  id.order == unit.order.id
    and id.index < unit.panes.size
    and unit.panes[id.index].attempt == id.attempt
}

spec fn id_at(unit: Unit, index: Size) -> PaneId {
  PaneId { order: unit.order.id, index, attempt: unit.panes.get(index)?.attempt else 1 }
}

// A unit has three panes at most (orders.Glazing), so positions 0, 1 and 2 cover them all. For a
// unit of two, the last id names no pane, and `glass_of` passes over it.
spec fn ids_of(units: [Unit]) -> [PaneId] {
  claim every unit in units {
    every id: PaneId {
      if is_in(unit, id) { result.has(id) }
    }
  }

  last = units.last() else return []
  ids_of(units[..units.size - 1]) + [id_at(last, 0), id_at(last, 1), id_at(last, 2)]
}

spec fn ids_at(units: [Unit], place: Place) -> [PaneId] {
  claim result.size == units.sum(unit => panes_at(unit, place))
  claim every unit in units {
    every id: PaneId {
      if is_in(unit, id) and unit.panes[id.index].place == place { result.has(id) }
    }
  }

  last = units.last() else return []
  ids_at(units[..units.size - 1], place) + unit_ids_at(last, place, last.panes.size)
}

spec fn unit_ids_at(unit: Unit, place: Place, count: Int) -> [PaneId] {
  require 0 <= count <= unit.panes.size
  claim result.size == unit.panes[..count].count(pane => pane.place == place)
  claim every id: PaneId {
    if is_in(unit, id) and id.index < count and unit.panes[id.index].place == place {
      result.has(id)
    }
  }

  if count == 0 { return [] }
  earlier = unit_ids_at(unit, place, count - 1)
  if unit.panes[count - 1].place == place { earlier + [id_at(unit, count - 1)] } else { earlier }
}

// A plant that has no more than a floor's glass is within its capacity, since the floor is.
pub proof fn part_is_within_capacity(plant: Plant, floor: Floor) {
  require plant.racks == floor.racks, plant.machines == floor.machines
  require every id: PaneId {
    if plant.glass.has(id) { plant.glass.get(id) == glass_at(floor, id) }
  }

  claim plant.is_within_capacity()

  prove every place: Place { has_no_more_at(plant, floor, place) } by {
    no_more_than_floor(plant, floor, place)
  }
}

pub spec fn has_no_more_at(plant: Plant, floor: Floor, place: Place) -> Bool {
  plant.glass.entry_list().count(entry => entry.value == place) <= occupancy(floor.open, place)
}

pub proof fn no_more_than_floor(plant: Plant, floor: Floor, place: Place) {
  require every id: PaneId {
    if plant.glass.get(id) == place { glass_at(floor, id) == place }
  }

  claim has_no_more_at(plant, floor, place)

  spec there = plant.glass.entry_list().filter(entry => entry.value == place)
  spec ids = ids_at(floor.open.values(), place)
  prove every entry in there { ids.has(entry.key) } by {
    prove plant.glass.get(entry.key) == place
    prove floor.open.get(entry.key.order) is some(unit)
      and floor.open.values().has(unit)
      and is_in(unit, entry.key)
  }

  pigeonhole(there, entry => entry.key, ids)
}
