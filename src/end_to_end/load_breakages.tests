// Panes that break in a load, and when their furnace goes offline.
import server/scenarios
import ../floor { Pane, Unit }
import ../line { Line }
import ../main { run_with, with_record, with_units }
import ../messages { Command, Report }
import ../orders { Order }
import ../pane_id { PaneId }
import ../samples {
  abandon, abc, broke, c1, clear_abc, clear_panes, configured, done, f1, f2, inside,
  line_with_smallest_loads, loaded_record, offline, on_rack, pane, pane_a1, pane_a2, pane_b1,
  pane_b2, pane_c1, ready, retry, scrap, two_furnaces, unload, w1,
}

// Both of the order's panes had been cut.
fn scrap_and_abandon(id: Str) -> List<Command> {
  [scrap(pane(id, 0)), scrap(pane(id, 1)), abandon(id)]
}

test "a furnace that breaks a whole load goes offline at the last pane" with scenarios {
  with_record(loaded_record(), Line { ..two_furnaces, breakages_in_a_row: 2 }, abc, () => {
    run = run_with([:stop, broke(pane_a1), broke(pane_a1), broke(pane_b1), broke(pane_c1)])
    expect run.commands
      == clear_panes.map(id => retry(f1, id))
        + [scrap(pane_a1), scrap(pane_b1), offline(f1), scrap(pane_c1), :end]
    expect run.exit_code == 0
    expect run.log.has(`"f1" has broken glass, 3 in a row, so it goes offline`)
  })
}

test "breakages don't count once a pane of their load is done" with scenarios {
  with_record(loaded_record(), Line { ..two_furnaces, breakages_in_a_row: 1 }, abc, () => {
    run = run_with([:stop, done(f1, pane_a1), broke(pane_b1), broke(pane_c1)])
    expect run.commands
      == clear_panes.map(id => retry(f1, id))
        + [scrap(pane_b1), scrap(pane_c1), unload(f1, pane_a1, :tempered), :end]
    expect run.exit_code == 0
  })
}

test "an order that's abandoned in a load leaves the other panes to finish" with scenarios {
  var record = loaded_record()
  record.open[1] = Unit { order: abc[1], panes: [Pane { ..inside(f1), attempt: 4 }, on_rack(:cut)] }
  last_try = pane("B", 0, attempt: 4)
  with_record(record, Line { ..two_furnaces, breakages_in_a_row: 1 }, abc, () => {
    run = run_with([:stop, broke(pane_a1), broke(last_try), done(f1, pane_c1)])
    scraps = [pane_a1, last_try, pane_b2].map(id => scrap(id))
    rest: List<Command> = [abandon("B"), unload(f1, pane_c1, :tempered), :end]
    expect run.exit_code == 1
      and run.commands == [pane_a1, last_try, pane_c1].map(id => retry(f1, id)) + scraps + rest
  })
}

test "a furnace is judged before the scraps, when its breakage abandons the rest of its load"
    with scenarios {
  is_last_furnace = each(true, false)
  var line = Line { ..two_furnaces, remakes: 0, breakages_in_a_row: 2 }
  if is_last_furnace { line.machines = configured([c1, f1, w1], [("f1", 4)]) }
  open = clear_abc[..2].map(ordered => Unit { order: ordered, panes: [inside(f1), inside(f1)] })
  with_units(line, open, () => {
    run = run_with([:stop, broke(pane_a1), broke(pane_b1)])
    retries = [pane_a1, pane_a2, pane_b1, pane_b2].map(id => retry(f1, id))
    verdict: List<Command> = if is_last_furnace { [] } else { [offline(f1)] }
    expect run.commands
      == retries + scrap_and_abandon("A") + verdict + scrap_and_abandon("B") + [:end]
    expect run.exit_code == 1
    expect run.log[0]
      == if is_last_furnace {
        `warning: "f1" has broken glass, 2 in a row, but it's the last one online for tempering`
      } else {
        `"f1" has broken glass, 2 in a row, so it goes offline`
      }
  })
}

test "a furnace isn't judged when a breakage on a rack abandons the rest of its load"
    with scenarios {
  open = [
    Unit { order: clear_abc[0], panes: [inside(f1), inside(f1)] },
    Unit { order: abc[1], panes: [inside(f1), on_rack(:cut)] },
  ]

  with_units(Line { ..two_furnaces, remakes: 0, breakages_in_a_row: 1 }, open, () => {
    run = run_with([:stop, broke(pane_a1), broke(pane_b2)])
    retries = [pane_a1, pane_a2, pane_b1].map(id => retry(f1, id))
    expect run.exit_code == 1
      and run.commands == retries + scrap_and_abandon("A") + scrap_and_abandon("B") + [:end]
  })
}

fn lone_furnace(breakages_in_a_row: Int, panes_per_load: Int = 4) -> Line {
  Line { ..line_with_smallest_loads([1], panes_per_load: panes_per_load), breakages_in_a_row }
}

// Units of clear glass, for these panes. They're in f1, and the others haven't been cut.
fn units_in_f1(load: [PaneId]) -> List<Unit> {
  abc.filter(each => load.any(id => id.order == each.id)).map(each => Unit {
    order: Order { ..each, glass: ["4 clear", "4 clear"] },
    panes: List.filled_by(2, at => if load.has(pane(each.id, at)) { inside(f1) } else { Pane {} }),
  })
}

test "a last furnace goes offline at twice the limit, even during a stop, and stays offline"
    with scenarios {
  all_six = clear_panes.flat_map(id => [id, pane(id.order, 1)])
  (limit, load) = each((1, copy clear_panes[..2]), (1, copy clear_panes), (3, all_six))
  with_units(lone_furnace(limit, max(load.size, 4)), units_in_f1(load), () => {
    run = run_with([Report.stop] + load.map(id => broke(id)))
    var scraps = load.map(id => scrap(id))
    scraps.insert(load.size - 1, offline(f1))
    expect run.exit_code == 0 and run.commands == load.map(id => retry(f1, id)) + scraps + [:end]
    expect run.log[0] == "\"f1\" has broken glass, {load.size} in a row, so it goes offline"

    next = run_with([:stop])
    expect next.exit_code == 0 and next.commands == [offline(f1), :end]
    expect next.log[0] == `"f1" is offline until it's ready`
  })
}

test "a last furnace is kept below twice the limit, and a repeated report doesn't count"
    with scenarios {
  load = [pane_a1, pane_a2, pane_b1]
  with_units(lone_furnace(2), units_in_f1(load), () => {
    run = run_with([:stop, broke(pane_a1)] + load.map(id => broke(id)))
    expect run.commands == load.map(id => retry(f1, id)) + load.map(id => scrap(id)) + [:end]
    expect run.exit_code == 0
      and run.log.has(
        `warning: "f1" has broken glass, 3 in a row, but it's the last one online for tempering`
      )
  })
}

test "a last furnace is kept at twice the limit, if the rest of its load is done" with scenarios {
  load = [pane_a1, pane_a2, pane_b1]
  with_units(lone_furnace(1), units_in_f1(load), () => {
    run = run_with([:stop, broke(load[0]), broke(load[1]), done(f1, pane_b1)])
    expect run.commands
      == load.map(id => retry(f1, id))
        + [scrap(load[0]), scrap(load[1]), unload(f1, pane_b1, :tempered), :end]
    expect run.exit_code == 0
  })
}

test "a last furnace goes offline before the scraps, when its breakage abandons its whole load"
    with scenarios {
  load = [pane_a1, pane_a2, pane_b1, pane_b2]
  with_units(Line { ..lone_furnace(1), remakes: 0 }, units_in_f1(load), () => {
    run = run_with([:stop, broke(pane_a1), broke(pane_b1)])
    expect run.commands
      == load.map(id => retry(f1, id))
        + scrap_and_abandon("A")
        + [offline(f1)]
        + scrap_and_abandon("B")
        + [:end]
    expect run.exit_code == 1
  })
}

test "a furnace that has become the last one goes offline at twice the limit too" with scenarios {
  load = [pane_a1, pane_a2]
  open = units_in_f1(load) + [Unit { order: clear_abc[1], panes: [inside(f2), Pane {}] }]
  with_units(Line { ..two_furnaces, breakages_in_a_row: 1 }, open, () => {
    run = run_with([:stop, broke(pane_b1), broke(load[0]), broke(load[1])])
    expect run.commands[3..]
      == [offline(f2), scrap(pane_b1), scrap(load[0]), offline(f1), scrap(load[1]), :end]
    expect run.exit_code == 0
  })
}
