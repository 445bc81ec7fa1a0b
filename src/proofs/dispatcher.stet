// Why each command keeps the plant in step with the floor.
part of dispatcher

// What a command needs, to keep the dispatcher's claims.
proof fn add_command(plant: Plant, commands: [Command], command: Command, floor: Floor) {
  require plant.can_follow(commands), plant.after_all(commands).allows(command)
  require plant.after_all(commands).after(command).matches(floor)
  claim plant.can_follow(commands + [command])
  claim plant.after_all(commands + [command]).matches(floor)

  part_is_within_capacity(plant.after_all(commands).after(command), floor)
}

// The rest is for abandoning an order, which is one move on the floor but several commands.
spec fn has_scrapped(before: Plant, now: Plant, panes: [PaneId]) -> Bool {
  now.racks == before.racks
    and now.stations == before.stations
    and identical(now.closed, before.closed)
    and every id: PaneId {
      now.glass.get(id) == if panes.has(id) { none } else { before.glass.get(id) }
    }
    and every id: PaneId {
      now.scrapped.has(id) == (panes.has(id) or before.scrapped.has(id))
    }
}

proof fn add_scrap(
  plant: Plant,
  commands: [Command],
  before: Plant,
  floor: Floor,
  done: [PaneId],
  pane: PaneId,
) {
  require plant.can_follow(commands), before.matches(floor)
  require has_scrapped(before, plant.after_all(commands), done)
  require glass_at(floor, pane) is not none, not done.has(pane)

  spec longer = commands + [:scrap(Scrap { pane })]
  claim plant.can_follow(longer) and has_scrapped(before, plant.after_all(longer), done + [pane])

  part_is_within_capacity(plant.after_all(commands).after(:scrap(Scrap { pane })), floor)
}

proof fn abandon_matches(
  before: Plant,
  now: Plant,
  was: Floor,
  floor: Floor,
  order: Text,
  scrapped: [PaneId],
) {
  require before.matches(was), has_scrapped(before, now, scrapped)
  require was.open.has(order), floor.closed.has(order)
  require floor.racks == was.racks, floor.stations == was.stations
  require keeps_other_orders(was, floor, order)
  require every id: PaneId {
    scrapped.has(id) == (id.order == order and glass_at(was, id) is not none)
  }

  claim now.allows(:abandon(Abandon { order }))
    and now.after(:abandon(Abandon { order })).matches(floor)
}
