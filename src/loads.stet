// Chooses the panes that a machine gets next.
import ./floor { Floor, Place, Unit, place_before }
import ./line { Machine }
import ./pane_id { PaneId }

// The oldest pane that waits for this machine, and then as many of the same glass as it takes. It
// passes over each glass that can't make its smallest load.
pub fn oldest_load(floor: Floor, machine: Machine) -> List<PaneId>? {
  // There's no load only if no glass has enough panes waiting.
  claim if result is none {
    every glass: Text {
      stock(floor, place_before(machine.stage), glass) < machine.smallest_load
    }
  }

  claim if result is some(load) { load.size >= machine.smallest_load }

  place = place_before(machine.stage)
  scarce = scarce_glass(floor, place, machine.smallest_load)
  var load = List<PaneId>()
  for order, unit in floor.open {
    invariant load.is_empty() or (floor.glass_for(load[0]) is some(glass) and not scarce.has(glass))
    invariant every glass: Text {
      if not scarce.has(glass) and could_join(floor, load, glass) {
        load.size + stock_in(_rest, place, glass) == stock(floor, place, glass)
      }
    }

    spec earlier = load
    for index, pane in unit.panes {
      invariant load.is_empty()
        or (floor.glass_for(load[0]) is some(glass) and not scarce.has(glass))
      invariant earlier.is_empty() or load.first() == earlier.first()
      invariant every glass: Text {
        if not scarce.has(glass) and could_join(floor, load, glass) {
          load.size == earlier.size + stock_among(unit, index, place, glass)
        }
      }

      if pane.place != place or scarce.has(unit.order.glass[index]) { continue }
      if load.first() is some(first) and floor.glass_for(first) != unit.order.glass[index] {
        continue
      }

      load.push(PaneId { order, index, attempt: pane.attempt })
      if load.size == machine.panes_per_load { return load }
    }
  }

  if load.is_empty() { none } else { load }
}

spec fn could_join(floor: Floor, load: [PaneId], glass: Str) -> Bool {
  load.is_empty() or floor.glass_for(load[0]) == glass
}

// The kinds of glass that have some panes at this place, but not enough.
fn scarce_glass(floor: Floor, place: Place, enough: Int) -> Set<Text> {
  claim every glass: Text {
    result.has(glass) == (0 < stock(floor, place, glass) < enough)
  }

  if enough == 1 { return Set() }
  var counts = Map<Text, Int>()
  for _, unit in floor.open {
    invariant every _, count in counts { count > 0 }
    invariant every glass: Text {
      (counts.get(glass) else 0) + stock_in(_rest, place, glass) == stock(floor, place, glass)
    }

    spec earlier = counts
    for index, pane in unit.panes {
      invariant every _, count in counts { count > 0 }
      invariant every glass: Text {
        (counts.get(glass) else 0)
          == (earlier.get(glass) else 0) + stock_among(unit, index, place, glass)
      }

      if pane.place == place { counts.increment(unit.order.glass[index]) }
    }
  }

  Set.of(counts.keys().filter(glass => counts[glass] < enough))
}

// How many panes of this glass are at this place.
spec fn stock(floor: Floor, place: Place, glass: Str) -> Int {
  stock_in(SpecMap.of(floor.open), place, glass)
}

spec fn stock_in(units: SpecMap<Text, Unit>, place: Place, glass: Str) -> Int {
  claim result >= 0

  units.entry_list().sum(entry => stock_among(entry.value, entry.value.panes.size, place, glass))
}

// The same, for a unit's first few panes.
spec fn stock_among(unit: Unit, panes: Int, place: Place, glass: Str) -> Int {
  range_list(0, panes).count(index => {
    unit.panes.get(index)?.place == place and unit.order.glass.get(index) == glass
  })
}
