// Where every pane is, and the only moves that can change that. The floor refuses a move that
// isn't safe, so the code that chooses the moves can't break its rules.
//
// The rules come first, and then the moves: admit, start, finish, unload, assemble and lose.
part proofs/floor, restoring, specs/floor

import ./line { Machine, MachineId, Name, Rack, Racks, Stage, limit_of, load_limit }
import ./orders { Order }
import ./pane_id { Attempt, PaneId }

// A queued pane hasn't been cut yet, so it takes up no room.
pub type Place = queued | machine(MachineId) | rack(Rack)

pub data Pane {
  attempt: Attempt = 1,
  place: Place = :queued,
  is_done: Bool = false,  // Its machine has finished with it, and it waits there to be unloaded.
}

pub data Unit { order: Order, panes: List<Pane> }
  where panes.size == order.glass.size, "must have a pane for each glass in the order"

// A damaged unit has a pane that was reported broken after it was assembled.
pub type Outcome = assembled | abandoned | damaged

// `panes` are the ones that went into the unit, so an abandoned order has none.
pub data Closed { order: Order, outcome: Outcome, panes: List<PaneId> }

// What came of a report that a pane is broken.
pub type Loss = remade | abandoned(scrapped: List<PaneId>) | damaged | ignored

pub type Floor {
  pub readonly racks: Racks,
  pub readonly machines: List<Machine>,
  pub readonly open: Map<Text, Unit> = Map(),  // In the order that they were admitted.
  pub readonly closed: Map<Text, Closed> = Map(),
}
  // No rack is over its capacity, and no machine is over its limit.
  claim occupancy(@open, :rack(:cut)) <= @racks.cut
  claim occupancy(@open, :rack(:tempered)) <= @racks.tempered
  claim occupancy(@open, :rack(:assembly)) <= @racks.assembly
  claim every machine_id: MachineId {
    occupancy(@open, :machine(machine_id)) <= limit_of(@machines, machine_id)
  }

  // What's in a machine is all of one glass.
  claim every _, unit in @open {
    every _, other in @open { are_unmixed(unit, other) }
  }

  // Nothing joins a load: a pane only goes into a machine that was empty.
  claim every pub method {
    every id: PaneId {
      if glass_at(self, id) is some(:machine(machine_id)) {
        glass_at(old self, id) == Place.machine(machine_id)
          or occupancy(old @open, :machine(machine_id)) == 0
      }
    }
  }

  // If every open unit were one pane short, the assembly rack would still have a free slot.
  claim most_unmatched(@open) < @racks.assembly

  // Each order is filed under its own id.
  claim every id, unit in @open { unit.order.id == id }
  claim every id, entry in @closed { entry.order.id == id }

  // An order that's closed is never opened again.
  claim every id, _ in @open { not @closed.has(id) }
  claim every method {
    every id, _ in old @closed { @closed.has(id) }
  }

  // What was recorded of it stands, except that an assembled unit may turn out to be damaged.
  claim every pub method {
    every id, was in old @closed {
      @closed.get(id) == was
        or (was.outcome is :assembled and @closed.get(id) == Closed { ..was, outcome: :damaged })
    }
  }

  // A pane that has left the line never comes back, so a later report of it can't remake it again.
  claim every method {
    every id: PaneId {
      if has_left(old self, id) { has_left(self, id) }
    }
  }

  // A pane joins the line uncut, and goes along its route one step at a time, skipping none.
  claim every pub method {
    every id: PaneId {
      if @pane(id) is some(now) {
        if (old self).pane(id) is some(was) {
          now == was or steps_taken(now) == steps_taken(was) + 1
        } else {
          steps_taken(now) == 0
        }
      }
    }
  }

  // Only a breakage queues another pane for an order that has been admitted.
  claim every pub method except [lose] {
    every id: PaneId {
      if @pane(id) is not none and (old self).knows(id.order) { (old self).pane(id) is not none }
    }
  }

  // Nothing but a breakage or an assembly takes a pane off the line.
  claim every pub method except [lose, assemble] {
    every id: PaneId {
      if (old self).pane(id) is not none { @pane(id) is not none }
    }
  }

  claim every method { @racks == old @racks and @machines == old @machines }

pub fn Floor.new(racks: Racks, machines: [Machine]) -> Floor { Floor { racks, machines: machines } }

// Queues the order's panes for cutting, unless they could clog the assembly rack. The unit keeps
// its share of that rack until it's closed, so a remake never needs to be admitted.
pub fn Floor.admit(edit self, order: Order) -> Bool {
  // A new order is held back only if it has to be.
  spec is_new = not (old @open).has(order.id) and not (old @closed).has(order.id)
  claim result == (is_new and most_unmatched(old @open) + order.glass.size <= @racks.assembly)

  claim if result {
    @open.get(order.id) is some(unit)
      and unit.order == order
      and every pane in unit.panes { pane == Pane {} }
  }

  claim keeps_other_orders(old self, self, order.id) and identical(@closed, old @closed)
  claim result or identical(self, old self)

  if @knows(order.id) or @could_clog_with(order) { return false }
  @open[order.id] = Unit { order, panes: List.filled(order.glass.size, Pane {}) }
  true
}

// Puts a whole load in the machine, if that's empty and does the panes' next stage. They have to be
// of one glass, and within the machine's limit.
pub fn Floor.start(edit self, load: [PaneId], machine_id: MachineId) -> Bool {
  claim result
    == (is_load_for(old self, load, machine_id) and occupancy(old @open, :machine(machine_id)) == 0)
  claim if result { is_loaded(old self, self, load, machine_id) } else { identical(self, old self) }

  if not @is_fit_load(load, machine_id) or @count_at(:machine(machine_id)) > 0 { return false }
  proof nothing_at(self, :machine(machine_id))
  for at, id in load {
    invariant occupancy(@open, :machine(machine_id)) == at
    invariant is_loaded(old self, self, load[..at], machine_id)

    @enter(id, machine_id)
  }

  true
}

// Notes a machine's success. Returns false if that machine isn't working on that pane.
pub fn Floor.finish(edit self, id: PaneId, machine_id: MachineId) -> Bool {
  spec started = Pane { attempt: id.attempt, place: :machine(machine_id), is_done: false }
  claim result == ((old self).pane(id) == started)

  spec done = Pane { ..started, is_done: true }
  claim if result { is_only_change(old self, self, id, done) } else { identical(self, old self) }

  pane = @pane(id) else return false
  if pane.place != :machine(machine_id) or pane.is_done { return false }
  put(edit @open, id, Pane { ..pane, is_done: true })
  true
}

// Moves a finished pane from its machine to the next rack, if there's room, and returns that rack.
pub fn Floor.unload(edit self, id: PaneId) -> Rack? {
  claim if result is some(rack) {
    (old self).pane(id) is some(was)
      and was.is_done
      and was.place is :machine(machine_id)
      and machine_id.stage.rack_after == rack
      and is_only_change(old self, self, id, Pane { attempt: id.attempt, place: :rack(rack) })
  } else {
    identical(self, old self)
  }

  // A finished pane is only kept in its machine by a full rack.
  claim if (old self).pane(id) is some(was) and was.is_done and was.place is :machine(machine_id) {
    (result is not none)
      == (occupancy(old @open, :rack(machine_id.stage.rack_after))
        < @racks.capacity(machine_id.stage.rack_after))
  }

  pane = try @pane(id)
  :machine(machine_id) = pane.place else return none
  rack = machine_id.stage.rack_after
  if not pane.is_done or not @has_room_for(1, :rack(rack)) { return none }
  put(edit @open, id, Pane { attempt: id.attempt, place: :rack(rack) })
  rack
}

// Takes a complete set off the assembly rack, and returns its panes.
pub fn Floor.assemble(edit self, order_id: Str) -> List<PaneId>? {
  // The set is the unit's own panes, one for each position, and all were on the assembly rack.
  claim if result is some(panes) {
    (old @open).get(order_id) is some(unit)
      and panes.size == unit.order.glass.size
      and every index, id in panes {
        id.order == order_id
          and id.index == index
          and (old self).pane(id)?.place == Place.rack(:assembly)
      }
  }

  claim (result is not none) == ((old @open).get(order_id) is some(unit) and unit.is_complete())

  // The order is closed with those panes, and nothing else changes.
  claim if result is some(panes) {
    @closed.get(order_id) is some(closed)
      and closed.order == (old @open).get(order_id)?.order
      and closed.outcome is :assembled
      and closed.panes == panes
      and keeps_other_orders(old self, self, order_id)
  } else {
    identical(self, old self)
  }

  unit = try @open.get(order_id)
  if not unit.is_complete() { return none }
  panes = pane_ids(order_id, unit)
  @close(order_id, Closed { order: unit.order, outcome: :assembled, panes })
  panes
}

// Takes a broken pane off the line, and queues its replacement. If it has already been remade
// `remakes` times, this abandons the order instead, which frees the room that its partners held.
pub fn Floor.lose(edit self, id: PaneId, remakes: Size) -> Loss {
  spec was_cut = (old self).pane(id) is some(was) and was.place is not :queued
  claim (result is :remade) == (was_cut and id.attempt <= remakes)
  claim (result is :abandoned(_)) == (was_cut and id.attempt > remakes)

  // A unit is marked as damaged just when the pane is one that went into it.
  claim (result is :damaged)
    == ((old @closed).get(id.order) is some(sealed)
      and sealed.outcome is :assembled
      and sealed.panes.has(id))
  claim if result is :damaged { @closed.get(id.order)?.outcome == Outcome.damaged }
  claim if result is :ignored { identical(self, old self) }

  // Only the first report counts.
  claim if was_cut { has_left(self, id) }
  claim if has_left(old self, id) { result is :ignored | :damaged }
  claim if result is :ignored | :damaged { identical(@open, old @open) }

  // There's one replacement, it starts from cutting, and no other pane is touched.
  claim if result is :remade {
    is_only_change(old self, self, id, Pane { attempt: id.attempt + 1, place: :queued })
  }

  claim keeps_other_orders(old self, self, id.order)

  // An abandoned order is recorded as such, and each piece of its glass is scrapped once.
  claim if result is :abandoned(scrapped) {
    scrapped.all_distinct(each => each) and every each: PaneId {
      scrapped.has(each) == (each.order == id.order and glass_at(old self, each) is not none)
    }
  }

  claim if result is :abandoned(_) { @closed.get(id.order)?.outcome == Outcome.abandoned }

  pane = @pane(id) else return @mark_damaged(id)
  if pane.place is :queued { return :ignored }
  if id.is_last_attempt(remakes) { return :abandoned(@abandon(id.order)) }
  put(edit @open, id, Pane { attempt: id.attempt + 1 })
  :remade
}

// Returns none for a pane that isn't on the line, as after it was replaced or assembled.
pub fn Floor.pane(self, id: PaneId) -> read Pane? {
  claim (result is not none) == (@open.get(id.order)?.panes.get(id.index)?.attempt == id.attempt)
  claim if result is some(pane) { pane == @open[id.order].panes[id.index] }

  unit = try @open.get(id.order)
  pane = try unit.panes.get(id.index)
  if pane.attempt == id.attempt { pane } else { none }
}

// The kind of glass that was ordered for this pane, if its order is open.
pub fn Floor.glass_for(self, id: PaneId) -> read Name? {
  @open.get(id.order)?.order.glass.get(id.index)
}

pub fn Floor.knows(self, order_id: Str) -> Bool { @open.has(order_id) or @closed.has(order_id) }

pub fn Floor.count_at(self, place: Place) -> Int {
  claim result == occupancy(@open, place)

  var count = 0
  for _, unit in @open { count += unit.panes.count(pane => pane.place == place) }
  count
}

pub fn Unit.is_complete(self) -> Bool {
  claim result == every pane in @panes { steps_taken(pane) == 9 }

  @panes.all(pane => pane.place == :rack(:assembly))
}

pub fn pane_ids(order_id: Str, unit: Unit) -> List<PaneId> {
  List.filled_by(unit.panes.size, index => {
    PaneId { order: order_id, index, attempt: unit.panes[index].attempt }
  })
}

// Where a pane waits for this stage.
pub fn place_before(stage: Stage) -> Place {
  if stage.rack_before is some(rack) { :rack(rack) } else { :queued }
}

// A unit's last pane completes it and frees its slots, so only the others can be left waiting.
fn Floor.could_clog_with(self, order: Order) -> Bool {
  claim result == (most_unmatched(@open) + order.glass.size - 1 >= @racks.assembly)

  var unmatched = order.glass.size - 1
  for _, unit in @open { unmatched += unit.panes.size - 1 }
  unmatched >= @racks.assembly
}

fn Floor.has_room_for(self, panes: Size, place: Place) -> Bool {
  match place {
    :queued => true
    :machine(machine_id) => @count_at(place) + panes <= load_limit(@machines, machine_id)
    :rack(rack) => @count_at(place) + panes <= @racks.capacity(rack)
  }
}

fn Floor.is_fit_load(self, load: [PaneId], machine_id: MachineId) -> Bool {
  claim result == is_load_for(self, load, machine_id)

  1 <= load.size <= load_limit(@machines, machine_id)
    and Set.of(load).size == load.size
    and load.all(id => {
      @pane(id)?.place == place_before(machine_id.stage) and @glass_for(id) == @glass_for(load[0])
    })
}

fn Floor.enter(edit self, id: PaneId, machine_id: MachineId) {
  proved require @pane(id)?.place == place_before(machine_id.stage)
  proved require occupancy(@open, :machine(machine_id)) < limit_of(@machines, machine_id)
  proved require every other: PaneId {
    if @pane(other)?.place == Place.machine(machine_id) { @glass_for(other) == @glass_for(id) }
  }

  claim is_only_change(old self, self, id, Pane {
    attempt: id.attempt,
    place: :machine(machine_id),
  })

  claim occupancy(@open, :machine(machine_id)) == occupancy(old @open, :machine(machine_id)) + 1

  prove every order, unit in @open {
    every index, pane in unit.panes {
      spec other = PaneId { order, index, attempt: pane.attempt }
      @pane(other) == pane and @glass_for(other) == unit.order.glass[index]
    }
  }

  put(edit @open, id, Pane { attempt: id.attempt, place: :machine(machine_id) })
}

// Closes the order, and returns those of its panes that had been cut.
fn Floor.abandon(edit self, order_id: Str) -> List<PaneId> {
  unit = @open.get(order_id) else panic("the order is open")
  glass = pane_ids(order_id, unit).filter(id => unit.panes[id.index].place is not :queued)
  @close(order_id, Closed { order: unit.order, outcome: :abandoned, panes: [] })
  glass
}

fn Floor.mark_damaged(edit self, id: PaneId) -> Loss {
  edit closed = @closed.get(id.order) else return :ignored
  if closed.outcome is not :assembled or not closed.panes.has(id) { return :ignored }
  closed.outcome = :damaged
  :damaged
}

fn Floor.close(edit self, order_id: Str, take closed: Closed) {
  proved require closed.order.id == order_id

  @open.retain((id, _) => id != order_id)
  @closed[order_id] = closed
}

fn put(edit open: Map<Text, Unit>, id: PaneId, take pane: Pane) {
  edit unit = open.get(id.order) else panic("the pane is on the line")
  unit.panes[id.index] = pane
}
