// Which orders a run makes, and what the log and the summary say of them.
import json
import server/scenarios { read_file, run_command, start_command, wait, write_file }
import ../factory { Factory }
import ../floor { Closed, Outcome, Pane, Unit }
import ../main {
  Run, arguments, demo_orders, expect_refused, no_orders, plain_line, run_with, saved_record,
  with_files, with_plain_line, with_record,
}
import ../messages { Assemble }
import ../orders { Order, Orders }
import ../record { Record }
import ../samples {
  abc, assembled, broke, done, empty_record, inside, on_rack, one_of_each, order, pane, pane_a2,
  retry, two_cutters, unload, w1,
}
import ./shift { Shift }

test "a day with no trouble assembles every order" with scenarios {
  with_plain_line(() => {
    var shift = Shift()
    expect shift.run_out() == 0 and shift.factory.assembled == ["A", "B", "C", "D"]
    expect shift.process.stdout().ends_with(`{"type":"end"}` + "\n")
    expect shift.process.stderr() == "4 assembled, 0 abandoned, 0 damaged, 0 unfinished\n"
  })
}

test "a day with no orders ends at once" with scenarios {
  with_files(plain_line, no_orders, () => { expect run_command(arguments).exit_code == 0 })
}

test "a closed order isn't made again, and its id can't be used for another" with scenarios {
  with_plain_line(() => {
    var shift = Shift()
    is_abandoned = each(true, false)
    if is_abandoned { shift.keep_breaking("A") }
    exit_code = if is_abandoned { 1 } else { 0 }
    expect shift.run_out() == exit_code
    before = read_file("state/record.json")

    again = run_command(arguments)
    expect again.exit_code == exit_code and again.stdout == `{"type":"end"}` + "\n"

    (was, now) = each(("600", "601"), ("900", "901"), ("4 low-e", "6 low-e"))
    write_file("orders.json", demo_orders.replace(was, now))
    reused = run_command(arguments)
    expect reused.exit_code == 2 and reused.stdout == ""
    expect reused.stderr.contains("a different order with the id A")
    expect read_file("state/record.json") == before
  })
}

test "a started order is finished and counted, even if it has left the orders file" with scenarios {
  with_plain_line(() => {
    var shift = Shift()
    shift.tell([:stop])
    expect shift.run_out() == 0
    write_file("orders.json", no_orders)
    shift.restart()

    outcome: Outcome? = each(:assembled, :abandoned, none)
    match outcome {
      :assembled => {
        expect shift.run_out() == 0 and shift.factory.assembled == ["A"]
        expect shift.summary() == "1 assembled, 0 abandoned, 0 damaged, 0 unfinished"
      }
      :abandoned => {
        shift.keep_breaking("A")
        expect shift.run_out() == 1 and shift.factory.abandoned == ["A"]
        expect shift.summary() == "0 assembled, 1 abandoned, 0 damaged, 0 unfinished"
      }
      else => {
        shift.tell([:stop])
        expect shift.run_out() == 0
        expect shift.summary() == "0 assembled, 0 abandoned, 0 damaged, 1 unfinished"
      }
    }
  })
}

test "the log names a waiting order that's dropped, and one that's already closed" with scenarios {
  made = assembled("OLD-3")
  record = Record { ..empty_record, closed: [made], waiting: ["LEFT-7"] }
  with_record(record, two_cutters, [made.order], () => {
    dropped: Text = "dropped waiting order LEFT-7, which isn't in the orders file"
    closed: Text = "order OLD-3 is already assembled, and won't be made"
    summary: Text = "1 assembled, 0 abandoned, 0 damaged, 0 unfinished"
    expect run_with([]) == Run { exit_code: 0, commands: [:end], log: [dropped, closed, summary] }
    expect run_with([]) == Run { exit_code: 0, commands: [:end], log: [closed, summary] }
  })
}

// What the last run recorded of an order, and whether today's file lists it.
type Past = unknown | waiting | open | closed(Outcome)

data History { past: Past, is_in_file: Bool }

type Histories = List<History> where it.size <= 4  // The assembly rack allows four open units.

test "each order that's wanted is either made, or named in the log before any glass moves" (
  histories: Histories,
) with scenarios {
  var record = copy empty_record
  var in_file = List<Order>()
  for n, history in histories {
    ordered = order("U-{n}")
    if history.is_in_file { in_file.push(ordered) }
    match history.past {
      :unknown => {}
      :waiting => record.waiting.push(ordered.id)
      :open => record.open.push(Unit { order: ordered, panes: [Pane {}, Pane {}] })
      :closed(outcome) => record.closed.push(Closed { order: ordered, outcome, panes: [] })
    }
  }

  with_record(record, two_cutters, in_file, () => {
    factory = Factory { line: two_cutters, orders: in_file + record.open.map(each => each.order) }
    var shift = Shift { process: start_command(arguments), factory }
    var early_log = ""
    while shift.process.stdout() == "" {
      early_log = shift.process.stderr()
      wait(5ms)
    }

    shift.pass(100ms)
    expect shift.run_out() is not none
    for n, history in histories {
      is_wanted = history.is_in_file or history.past is :waiting | :open
      is_made = shift.factory.assembled.has("U-{n}")
      mentions = early_log.lines().filter(line => line.contains("U-{n}"))
      expect mentions.size == if is_wanted and not is_made { 1 } else { 0 }
      if history.past is :closed(outcome) {
        expect mentions.all(line => line.contains(outcome.name))
      }
    }
  })
}

test "a breakage that's reported after assembly marks the order as damaged" with scenarios {
  with_plain_line(() => {
    var shift = Shift()
    for _ in 0..3 { shift.finish_jobs() }
    expect shift.factory.assembled == ["A"]
    late = broke(pane_a2)
    shift.tell([late, late])
    expect shift.run_out() == 1 and saved_record().closed[0].outcome == :damaged
    expect shift.process.stderr().lines() == [
      `"A/2#1" is broken, but its unit is already assembled`,
      `ignored a repeated, late or unknown report: "A/2#1" is broken`,
      "3 assembled, 0 abandoned, 1 damaged, 0 unfinished",
    ]
  })
}

test "an earlier day's unit counts as lost in the run that hears of its damage" with scenarios {
  with_plain_line(() => {
    var shift = Shift()
    expect shift.run_out() == 0
    write_file(
      "orders.json",
      `{"orders": [{"id": "E", "width_mm": 1, "height_mm": 1, "glass": ["clear", "clear"]}]}`,
    )

    shift.restart()
    shift.tell([broke(pane_a2), :stop])
    expect shift.run_out() == 1
    expect shift.summary() == "0 assembled, 0 abandoned, 1 damaged, 1 unfinished"

    shift.restart()
    shift.tell([broke(pane_a2), :stop])
    expect shift.run_out() == 0
    expect shift.summary() == "0 assembled, 0 abandoned, 0 damaged, 1 unfinished"
  })
}

test "a unit that's finished during a stop is remembered, with the remake that went into it"
    with scenarios {
  remake = pane("A", 0, attempt: 2)
  open = [Unit { order: abc[0], panes: [Pane { ..on_rack(:assembly), attempt: 2 }, inside(w1)] }]
  with_record(Record { ..empty_record, open }, one_of_each, [], () => {
    first = run_with([:stop, done(w1, pane_a2)])
    expect first.exit_code == 0
      and first.commands == [
        retry(w1, pane_a2, abc),
        unload(w1, pane_a2, :assembly),
        :assemble(Assemble { order: "A", panes: [remake, pane_a2] }),
        :end,
      ]

    damaged = run_with([broke(remake)])
    expect damaged.exit_code == 1 and damaged.commands == [:end]
    expect damaged.log[0] == `"A/1#2" is broken, but its unit is already assembled`

    repeated = run_with([broke(remake)])
    expect repeated.exit_code == 0 and repeated.commands == [:end]
    expect repeated.log[0] == `ignored a repeated, late or unknown report: "A/1#2" is broken`

    write_file("orders.json", json.encode(Orders { orders: [Order { ..abc[0], width_mm: 601 }] }))
    expect_refused("a different order with the id A")
  })
}

test "a breakage that was kept for the next run is heard, even if nothing is left to make"
    with scenarios {
  with_plain_line(() => {
    var shift = Shift()
    expect shift.run_out() == 0
    kept = json.encode(broke(pane("D", 0)))
    next = run_command(arguments, input: "{kept}\n")
    expect next.exit_code == 1
    expect next.stderr.ends_with("3 assembled, 0 abandoned, 1 damaged, 0 unfinished\n")
  })
}
