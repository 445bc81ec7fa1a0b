// Going on from a record, and refusing one that can't be trusted or doesn't fit.
import json
import sim
import server/scenarios { read_file, run_command, start_command, wait, write_file }
import ../floor { Pane, Unit }
import ../line { Line, MachineId }
import ../main {
  arguments, expect_refused, read_json, run_with, saved_record, with_plain_line, with_record,
  with_units,
}
import ../messages { Command }
import ../record { Record }
import ../samples {
  abc, c1, c2, configured, empty_record, f1, f2, inside, loaded_record, one_of_each, pane_b1,
  pane_b2, two_cutters, two_furnaces, unit, w1,
}
import ./shift { Shift }

test "the next run asks about jobs that were left running, and knows who is offline"
    with scenarios {
  with_plain_line(() => {
    var shift = Shift()
    shift.pass(2s)
    shift.tell([shift.factory.repair("cutter-2")])
    shift.process.close_input()
    expect shift.process.wait_for_exit(1s) == 3

    shift.factory.retried.clear()
    shift.restart()
    expect shift.factory.retried == shift.factory.jobs and shift.factory.jobs.size == 1
    expect shift.run_out() == 0
    shift.factory.expect_day_done()
  })
}

test "whatever fails, the next run is either right about the line or refuses" with scenarios {
  with_plain_line(() => {
    var shift = Shift()
    shift.tell([:stop])
    expect shift.run_out() == 0

    // Its input stays open for long enough that it starts some jobs.
    output = simulate(() => {
      process = start_command(arguments)
      wait(200ms)
      process.close_input()
      expect process.wait_for_exit(1h) is not none
      process.stdout()
    })

    is_trusted = saved_record().status is :stopped
    if output == `{` {
      expect not is_trusted  // It was killed just after its first byte.
    } else {
      for line in output.lines() { shift.factory.obey(json.decode<Command>(line)) }
    }

    if is_trusted { shift.factory.expect_recorded(saved_record().open) }
    shift.restart()
    expect shift.run_out() == if is_trusted { 0 } else { 2 }
    if not is_trusted { expect shift.process.stdout() == "" }
  })
}

test "two sequencers can't direct one line" with scenarios {
  with_plain_line(() => {
    var shift = Shift()
    second = run_command(arguments)
    expect second.exit_code == 2 and second.stdout == "" and second.stderr.contains("another")
    expect shift.run_out() == 0
  })
}

// Each is an edit to one file between two runs, with panes in the machines and two on the cut rack.
table Change   | file: Str           | was: Str        | now: Str        | message: Str {
  smaller_rack | "line.json"         | `"cut": 2`      | `"cut": 1`      | "don't fit"
  would_clog   | "line.json"         | `"assembly": 5` | `"assembly": 3` | "don't fit"
  machine_gone | "line.json"         | "cutter-1"      | "cutter-3"      | "holds a pane"
  reused_id    | "orders.json"       | "600"           | "601"           | "a different order"
  damaged      | "state/record.json" | "open"          | "opem"          | "damaged"
  lost_places  | "state/record.json" | "place"         | "plaec"         | "damaged"
}

test "a record that doesn't fit today's files is refused, and kept" with scenarios {
  change = each(Change.all)
  with_plain_line(() => {
    var shift = Shift()
    shift.finish_jobs()
    for id in [pane_b1, pane_b2] {
      index = shift.factory.jobs.find_where(job => job.pane == id) else panic("it's being cut")
      shift.tell([shift.factory.finish(index)])
    }

    expect shift.factory.count_at("cut rack") == 2 and shift.factory.count_at("cutter-1") == 1
    shift.process.close_input()
    expect shift.process.wait_for_exit(1s) == 3

    write_file(change.file, (read_file(change.file) else "").replace(change.was, change.now))
    expect_refused(change.message)
  })
}

test "a record is refused and kept if its run lost commands, or never ended" with scenarios {
  open = [Unit { order: abc[0], panes: [inside(c1), Pane {}] }]
  record = Record { ..empty_record, status: each(:commands_lost, :running), open }
  with_record(record, one_of_each, abc[..1], () => expect_refused("didn't stop cleanly"))
}

test "a record is refused and kept if a machine that holds a pane now does another stage"
    with scenarios {
  line = Line {
    ..two_cutters,
    machines: configured([MachineId { ..c1, stage: :washing }, c2, f1, w1]),
  }

  open = [Unit { order: abc[0], panes: [inside(c1), Pane {}] }]
  with_units(line, open, () => expect_refused(`"c1" holds a pane`))
}

test "a record is refused and kept if a furnace holds too many panes, or mixed glass"
    with scenarios {
  var record = loaded_record(), line = copy two_furnaces
  if each(true, false) {
    line.machines = configured([c1, f1, f2, w1], [("f1", each(1, 2))])
  } else {
    record.open[0] = Unit { order: abc[0], panes: [inside(f1), inside(f1)] }
    _ = record.open.pop()
  }

  with_record(record, line, abc, () => {
    run = run_with([:stop])
    expect run.exit_code == 2 and run.commands.is_empty()
    expect read_file("state/record.json") == record.text()
  })
}

fn expect_refused_as_damaged(record: Str) {
  write_file("state/record.json", record)
  expect_refused("damaged")
}

test "a record that doesn't say where a pane is gets refused, and kept" with scenarios {
  with_units(two_cutters, [unit("A", [inside(f1), inside(c1)])], () => {
    var tree = read_json<json.Tree>("state/record.json")
    expect tree.remove_at(["open", "0", "panes", "0", "place"]) is not none
    expect_refused_as_damaged(tree.json())
  })
}

// The fields are found in what the program wrote, so any that's added later is tried too.
test "a record opens as it was written, and is refused without any one of its fields"
    with scenarios {
  with_plain_line(() => {
    var shift = Shift()
    for _ in 0..3 { shift.finish_jobs() }
    shift.process.close_input()
    expect shift.process.wait_for_exit(1s) == 3
    expect not saved_record().closed.is_empty() and not shift.factory.jobs.is_empty()

    whole = read_json<json.Tree>("state/record.json")
    for path in field_paths(whole) {
      var tree = copy whole
      expect tree.remove_at(path.map(name => name[..])) is not none
      expect_refused_as_damaged(tree.json())
    }

    write_file("state/record.json", whole.json())
    shift.restart()
    expect shift.run_out() == 0
  })
}

// The path to each member of each object, at any depth.
fn field_paths(tree: json.Tree, path: [Text] = []) -> List<List<Text>> {
  var paths = List<List<Text>>()
  match tree {
    :object(fields) => for at, name in fields.names {
      paths.push(path + [name])
      paths.append(field_paths(fields.values[at], path + [name]))
    }
    :list(items) => for at, item in items { paths.append(field_paths(item, path + ["{at}"])) }
    else => {}
  }

  paths
}
