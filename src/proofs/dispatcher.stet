// Why each command keeps the plant in step with the floor.
part of dispatcher

// What a command needs, to keep the dispatcher's claims.
proof fn add_command(plant: Plant, commands: [Command], command: Command, floor: Floor) {
  require plant.can_follow(commands), plant.after_all(commands).allows(command)
  require plant.after_all(commands).after(command).matches(floor)
  claim plant.can_follow(commands + [command])
  claim plant.after_all(commands + [command]).matches(floor)

  part_is_within_capacity(plant.after_all(commands).after(command), floor)
}

// Starting a load is one move on the floor, but a command for each pane.
spec fn has_started(before: Plant, now: Plant, panes: [PaneId], machine_id: MachineId) -> Bool {
  now.racks == before.racks
    and now.machines == before.machines
    and identical(now.closed, before.closed)
    and identical(now.scrapped, before.scrapped)
    and now.unfired == (if limit_of(now.machines, machine_id) > 1 { panes } else { [] })
    and every id: PaneId {
      now.glass.get(id)
        == if panes.has(id) { Place.machine(machine_id) } else { before.glass.get(id) }
    }
}

// The floor has gone from `was` by starting this load, and `before` is the plant as it was then.
spec fn is_start(
  before: Plant,
  was: Floor,
  floor: Floor,
  load: [PaneId],
  machine_id: MachineId,
) -> Bool {
  before.matches(was)
    and floor.racks == was.racks
    and floor.machines == was.machines
    and is_load_for(was, load, machine_id)
    and is_loaded(was, floor, load, machine_id)
    and every id: PaneId { glass_at(was, id) != Place.machine(machine_id) }
}

proof fn add_start(
  plant: Plant,
  commands: [Command],
  before: Plant,
  was: Floor,
  floor: Floor,
  load: [PaneId],
  at: Int,
  job: Job,
) {
  spec machine_id = machine_id_of(job)

  require 0 <= at < load.size, job.pane == load[at]
  require plant.can_follow(commands), is_start(before, was, floor, load, machine_id)
  require has_started(before, plant.after_all(commands), load[..at], machine_id)

  spec longer = commands + [:start(job)]
  claim plant.can_follow(longer)
  claim has_started(before, plant.after_all(longer), load[..at + 1], machine_id)

  spec next = plant.after_all(commands).after(:start(job))
  prove has_started(before, next, load[..at + 1], machine_id)
  prove plant.after_all(commands).allows(:start(job))

  // The machine has no more than it will end with, and every other place no more than it had.
  prove every place: floor.Place {
    has_no_more_at(next, if place == :machine(machine_id) { floor } else { was }, place)
  } by {
    no_more_than_floor(next, if place == :machine(machine_id) { floor } else { was }, place)
  }

  prove next.is_within_capacity()
}

proof fn start_matches(
  before: Plant,
  now: Plant,
  was: Floor,
  floor: Floor,
  load: [PaneId],
  machine_id: MachineId,
) {
  require is_start(before, was, floor, load, machine_id), has_started(before, now, load, machine_id)
  claim Plant { ..now, unfired: [] }.matches(floor)
}

// The rest is for abandoning an order, which is one move on the floor but several commands.
spec fn has_scrapped(before: Plant, now: Plant, panes: [PaneId]) -> Bool {
  now.racks == before.racks
    and now.machines == before.machines
    and now.unfired.is_empty()
    and identical(now.closed, before.closed)
    and every id: PaneId {
      now.glass.get(id) == if panes.has(id) { none } else { before.glass.get(id) }
    }
    and every id: PaneId {
      now.scrapped.has(id) == (panes.has(id) or before.scrapped.has(id))
    }
}

proof fn add_scrap(
  plant: Plant,
  commands: [Command],
  before: Plant,
  floor: Floor,
  done: [PaneId],
  pane: PaneId,
) {
  require plant.can_follow(commands), before.matches(floor)
  require has_scrapped(before, plant.after_all(commands), done)
  require glass_at(floor, pane) is not none, not done.has(pane)

  spec longer = commands + [:scrap(Scrap { pane })]
  claim plant.can_follow(longer) and has_scrapped(before, plant.after_all(longer), done + [pane])

  part_is_within_capacity(plant.after_all(commands).after(:scrap(Scrap { pane })), floor)
}

proof fn abandon_matches(
  before: Plant,
  now: Plant,
  was: Floor,
  floor: Floor,
  order: Text,
  scrapped: [PaneId],
) {
  require before.matches(was), has_scrapped(before, now, scrapped)
  require was.open.has(order), floor.closed.has(order)
  require floor.racks == was.racks, floor.machines == was.machines
  require keeps_other_orders(was, floor, order)
  require every id: PaneId {
    scrapped.has(id) == (id.order == order and glass_at(was, id) is not none)
  }

  claim now.allows(:abandon(Abandon { order }))
    and now.after(:abandon(Abandon { order })).matches(floor)
}
