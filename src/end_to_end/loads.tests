// When a furnace is loaded and unloaded, and what the log says of its loads.
import json
import server/scenarios { start_command, wait }
import ../floor { Pane, Unit }
import ../line { Line, MachineId }
import ../main { arguments, run_with, saved_record, with_files, with_record, with_units }
import ../orders { Orders }
import ../samples {
  abc, broke, c1, clear_abc, clear_panes, configured, done, f1, f2, inside,
  line_with_smallest_loads, loaded_record, on_rack, pane_a1, pane_b1, pane_c1, retry, scrap,
  two_furnaces, unload, w1,
}
import ./shift { Shift }

test "a recorded load is retried oldest first, and is unloaded as the rack has room"
    with scenarios {
  with_record(loaded_record(), two_furnaces, abc, () => {
    first = run_with([:stop, done(f1, pane_c1), done(f1, pane_a1), done(f1, pane_b1)])
    expect first.commands
      == clear_panes.map(id => retry(f1, id))
        + [unload(f1, pane_a1, :tempered), unload(f1, pane_b1, :tempered), :end]
    expect first.exit_code == 0 and saved_record().open[2].panes[0] == inside(f1, is_done: true)

    next = run_with([:stop, broke(pane_a1)])
    expect next.exit_code == 0
      and next.commands == [scrap(pane_a1), unload(f1, pane_c1, :tempered), :end]
  })
}

test "a recorded load goes on, even if it's below its furnace's smallest load" with scenarios {
  with_units(line_with_smallest_loads([4]), loaded_record().open[..2], () => {
    run = run_with([:stop, done(f1, pane_b1), done(f1, pane_a1)])
    expect run.commands
      == [pane_a1, pane_b1].map(id => retry(f1, id))
        + [unload(f1, pane_a1, :tempered), unload(f1, pane_b1, :tempered), :end]
    expect run.exit_code == 0
  })
}

test "a day whose panes never make a smallest load still ends" with scenarios {
  with_files(
    json.encode(line_with_smallest_loads([4])),
    json.encode(Orders { orders: abc }),
    () => {
      var shift = Shift()
      expect shift.run_out() == 0
      expect shift.process.stderr().lines() == [
        `"f1" was fired with 2 load(s) and 6 pane(s)`,
        "3 assembled, 0 abandoned, 0 damaged, 0 unfinished",
      ]
    },
  )
}

test "cut panes don't wait for an offline cutter that has nothing to cut" with scenarios {
  line = Line { ..line_with_smallest_loads([each(1, 4)]), remakes: 0 }
  with_files(json.encode(line), json.encode(Orders { orders: clear_abc[..2] }), () => {
    var shift = Shift()
    while shift.factory.jobs.find_where(job => job.pane.order == "A") is some(index) {
      shift.tell([shift.factory.finish(index)])
    }

    shift.pass(35m)
    expect shift.factory.offline == ["c1"] and shift.factory.abandoned == ["B"]
    expect shift.run_out() == 1 and shift.factory.assembled == ["A"]
  })
}

test "the log says what each furnace that takes loads was fired with in this run" with scenarios {
  f3 = MachineId { name: "f3", stage: :tempering }
  line = Line { ..two_furnaces, machines: configured([c1, f1, f2, f3, w1], [("f1", 2), ("f3", 2)]) }
  open = abc.map(ordered => Unit { order: ordered, panes: [on_rack(:cut), Pane {}] })
  with_units(line, open, () => {
    process = start_command(arguments)
    wait(100ms)
    process.close_input()
    expect process.wait_for_exit(1s) == 3
    expect process.stderr().lines()[..3] == [
      `"f1" was fired with 1 load(s) and 2 pane(s)`,
      `"f3" was fired with 0 load(s) and 0 pane(s)`,
      "0 assembled, 0 abandoned, 0 damaged, 3 unfinished",
    ]

    // The load that this run takes over isn't fired again.
    next = run_with([:stop, done(f1, pane_a1), done(f1, pane_b1)])
    expect next.log[0] == `"f1" was fired with 0 load(s) and 0 pane(s)`
  })
}
