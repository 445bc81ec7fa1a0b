// Broken panes and silent machines, and which machines go offline for them. Furnaces that take
// loads are in load_breakages.tests.
import json
import server/scenarios { start_command, wait, write_file }
import ../floor { Pane, Unit }
import ../line { Line, Racks }
import ../main {
  arguments, plain_line, run_with, saved_record, with_files, with_plain_line, with_units,
}
import ../messages { Command }
import ../orders { Order, Orders }
import ../samples {
  broke, c1, c2, done, f1, inside, offline, on_rack, one_of_each, order, pane, pane_a1, pane_a2,
  pane_a3, ready, retry, scrap, two_cutters, unit, unload, w1,
}
import ./shift { Shift }

test "a pane that keeps breaking costs only its own order" with scenarios {
  with_plain_line(() => {
    var shift = Shift()
    for attempt in 1..=4 {
      report = shift.factory.break_pane(pane("A", 0, attempt))
      shift.tell([report, report])
      shift.repair_all()
    }

    expect shift.run_out() == 1 and shift.factory.abandoned == ["A"]
    expect shift.process.stderr().contains("abandoned order A")
    shift.factory.expect_day_done()
  })
}

test "a cutter that breaks every pane costs three panes and no order" with scenarios {
  orders = List.filled_by(20, n => order("U{n}"))
  with_files(plain_line, json.encode(Orders { orders }), () => {
    var shift = Shift()
    while not shift.factory.jobs.is_empty() {
      if shift.factory.jobs.first_where(job => job.machine == "cutter-1") is some(job) {
        shift.tell([shift.factory.break_pane(copy job.pane)])
      } else {
        shift.finish_jobs()
      }
    }

    expect shift.run_out() == 0 and shift.factory.offline == ["cutter-1"]
    expect shift.summary() == "20 assembled, 0 abandoned, 0 damaged, 0 unfinished"
    expect shift.process.stdout().count("scrap") == 3
    expect shift.process.stderr().lines()[..2] == [
      `"cutter-1" has broken glass, 3 in a row, so it goes offline`,
      `"cutter-1" is offline until it's ready`,
    ]
  })
}

test "a lone washer that breaks every pane costs six panes, and the line waits for its repair"
    with scenarios {
  orders = List.filled_by(60, n => order("U{n}"))
  with_files(json.encode(one_of_each), json.encode(Orders { orders }), () => {
    var shift = Shift()
    while not shift.factory.jobs.is_empty() {
      if shift.factory.jobs.first_where(job => job.machine == "w1") is some(job) {
        shift.tell([shift.factory.break_pane(copy job.pane)])
      } else {
        shift.finish_jobs()
      }
    }

    shift.pass(24h)
    expect shift.process.exit_code() is none and shift.process.stdout().count("scrap") == 6
    expect shift.process.stderr().lines() == [
      `warning: "w1" has broken glass, 3 in a row, but it's the last one online for washing`,
      `warning: "w1" has broken glass, 4 in a row, but it's the last one online for washing`,
      `warning: "w1" has broken glass, 5 in a row, but it's the last one online for washing`,
      `"w1" has broken glass, 6 in a row, so it goes offline`,
      `"w1" is offline until it's ready`,
    ]

    shift.repair_all()
    expect shift.run_out() == 0 and shift.factory.assembled.size == 60
  })
}

test "during a stop too, a breakage takes a machine offline, unless it's the stage's last"
    with scenarios {
  line = Line { ..two_cutters, breakages_in_a_row: 1 }
  with_units(line, [unit("A", [inside(c1), inside(c2)])], () => {
    run = run_with([:stop, broke(pane_a1), broke(pane_a1), broke(pane_a2)])
    expect run.commands
      == [retry(c1, pane_a1), retry(c2, pane_a2), offline(c1), scrap(pane_a1), scrap(pane_a2), :end]
    expect run.exit_code == 0 and saved_record().offline == ["c1"]
    expect run.log.has(
      `warning: "c2" has broken glass, 1 in a row, but it's the last one online for cutting`
    )
  })
}

test "a breakage that's reported twice counts once" with scenarios {
  line = Line { ..two_cutters, breakages_in_a_row: 2 }
  with_units(line, [unit("A", [inside(c1), inside(c2)])], () => {
    run = run_with([:stop, broke(pane_a1), broke(pane_a1), done(c2, pane_a2)])
    expect run.commands
      == [retry(c1, pane_a1), retry(c2, pane_a2), scrap(pane_a1), unload(c2, pane_a2, :cut), :end]
    expect run.exit_code == 0
  })
}

test "a pane that breaks on a rack, or after its job is done, counts against no machine"
    with scenarios {
  line = Line { ..two_cutters, racks: Racks { ..two_cutters.racks, cut: 1 }, breakages_in_a_row: 1 }
  with_units(line, [unit("A", [inside(f1), on_rack(:cut), inside(c1, is_done: true)])], () => {
    run = run_with([:stop, broke(pane_a3), broke(pane_a2), done(f1, pane_a1)])
    expect run.commands
      == [retry(f1, pane_a1), scrap(pane_a3), scrap(pane_a2), unload(f1, pane_a1, :tempered), :end]
    expect run.exit_code == 0
  })
}

test "a pane that breaks on the assembly rack keeps its set from being assembled" with scenarios {
  triple = Order {
    id: "T",
    width_mm: 1200,
    height_mm: 1400,
    glass: ["6 low-e", "4 clear", "6 clear"],
  }

  panes = [Pane { ..on_rack(:assembly), attempt: 2 }, on_rack(:assembly), inside(w1)]
  (replaced, second, third) = (pane("T", 0), pane("T", 1), pane("T", 2))
  with_units(one_of_each, [Unit { order: triple, panes }], () => {
    run = run_with([:stop, broke(replaced), broke(second), broke(second), done(w1, third)])
    expect run.commands
      == [retry(w1, third, [triple]), scrap(second), unload(w1, third, :assembly), :end]
    expect run.exit_code == 0
  })
}

test "when every cutter is silent, the line waits for one to be ready" with scenarios {
  with_plain_line(() => {
    var shift = Shift()
    shift.pass(1s)
    expect shift.factory.retried.size == 4 and shift.factory.offline.is_empty()
    shift.pass(1h)
    expect shift.factory.offline == ["cutter-1", "cutter-2"] and shift.factory.glass.is_empty()
    shift.tell([shift.factory.repair("cutter-2")])
    expect shift.run_out() == 0 and shift.factory.assembled.size == 4
  })
}

test "a machine that's ready during a stop isn't offline in the next run" with scenarios {
  with_units(
    two_cutters,
    [unit("A", [inside(c1), on_rack(:assembly)])],
    offline_names: ["c2"],
    () => {
      stopped = run_with([:stop, ready(c2)])
      expect stopped.exit_code == 3 and stopped.commands == [offline(c2), retry(c1, pane_a1), :end]

      next = run_with([:stop, done(c1, pane_a1)])
      expect next.exit_code == 0
        and next.commands == [retry(c1, pane_a1), unload(c1, pane_a1, :cut), :end]
    },
  )
}

test "a machine is still offline after a run whose line file left it out" with scenarios {
  with_units(two_cutters, [unit("A", [Pane {}, Pane {}])], offline_names: ["c2"], () => {
    write_file("line.json", json.encode(one_of_each))
    expect run_with([:stop]).commands == [:end]

    write_file("line.json", json.encode(two_cutters))
    process = start_command(arguments)
    wait(100ms)
    commands = process.stdout().lines().map(line => json.decode<Command>(line))
    expect commands is [first, :start(job)] and first == offline(c2) and job.machine == "c1"
  })
}
