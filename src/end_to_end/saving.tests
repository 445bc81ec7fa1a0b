// What a run leaves in the state folder when it has had no effect, or when the disk fails.
import json
import server/scenarios {
  main_host, read_file, remove_file, set_disk_fault, start_command, wait, write_file,
}
import ../floor { Pane }
import ../line { Line }
import ../main {
  arguments, demo_orders, no_orders, plain_line, run_with, saved_record, with_files,
  with_plain_line, with_units,
}
import ../messages { Report }
import ../record { Record }
import ../samples {
  assembled, broke, c1, c2, done, f1, inside, on_rack, pane, pane_a1, pane_a2, ready, two_cutters,
  unit, w1,
}
import ./shift { Shift }

test "a run whose driver never starts leaves the record as it was, for the next to go on from"
    with scenarios {
  with_plain_line(() => {
    var shift = Shift()
    shift.tell([:stop])
    expect shift.run_out() == 0
    before = read_file("state/record.json")

    process = start_command(arguments)
    process.close_output()
    expect process.wait_for_exit(1s) == 3 and read_file("state/record.json") == before

    shift.restart()
    expect shift.run_out() == 0
    shift.factory.expect_day_done()
  })
}

test "a run that writes nothing doesn't count a unit that it was about to assemble" with scenarios {
  with_units(two_cutters, [unit("A", [on_rack(:assembly), inside(w1, is_done: true)])], () => {
    process = start_command(arguments)
    process.close_output()
    expect process.wait_for_exit(1s) == 3
    expect process.stderr().lines()[1..] == [
      "0 assembled, 0 abandoned, 0 damaged, 1 unfinished",
      "sequencer: no command could be written, so no glass was moved",
    ]
  })
}

test "a start that fails to sync the state folder leaves the record as it was" with scenarios {
  with_units(two_cutters, [unit("A", [on_rack(:cut), Pane {}])], () => {
    before = read_file("state/record.json")

    // That sync is the last step of the first save, and comes after the rename.
    main_host().edit_disk(disk => { disk.failing_changes = [6] })
    expect run_with([:stop]).exit_code == 2 and read_file("state/record.json") == before
    expect run_with([:stop]).exit_code == 0
  })
}

// It isn't laid out as the program would write it, so only the very same bytes will match.
fn found_record() -> Text {
  json.encode(Record {
    status: :stopped,
    open: [unit("A", [inside(c1), on_rack(:cut)])],
    closed: [assembled("M")],
    waiting: ["W"],
    offline: ["c2"],
  })
}

fn set_record(record: Text?) {
  if record is some(text) {
    write_file("state/record.json", text)
  } else if read_file("state/record.json") is not none {
    remove_file("state/record.json")
  }
}

test "whichever one call to the disk fails, a run that writes no command leaves the record alone"
    with scenarios {
  before: Text? = each(found_record(), none)
  with_files(json.encode(two_cutters), no_orders, () => {
    var calls_that_work = 0
    while main_host().edit_disk(disk => disk.failing_calls.is_empty()) {
      set_record(before)
      main_host().edit_disk(disk => { disk.failing_calls = [calls_that_work] })
      run = run_with([:stop, done(c1, pane_a1)])
      expect (run.exit_code == 2) == run.commands.is_empty()
      if run.commands.is_empty() { expect read_file("state/record.json") == before }
      calls_that_work += 1
    }
  })
}

// Something that a run may hear before its first move, and whether `found_record` lets it count.
table Heard     | is_accepted: Bool {
  stop          | false
  stray_done    | false
  stray_broke   | false
  stray_ready   | false
  job_done      | true
  job_broke     | true
  rack_broke    | true
  unit_damaged  | true
  machine_ready | true
}

fn Heard.report(self) -> Report {
  match self {
    :stop => :stop
    :stray_done => done(f1, pane_a1)
    :stray_broke => broke(pane("W", 0))
    :stray_ready => ready(c1)
    :job_done => done(c1, pane_a1)
    :job_broke => broke(pane_a1)
    :rack_broke => broke(pane_a2)
    :unit_damaged => broke(pane("M", 0))
    :machine_ready => ready(c2)
  }
}

type FewHeard = List<Heard> where it.size <= 3

test "when commands are lost, the record is kept just if no byte went out and no report counted" (
  heard: FewHeard,
) with scenarios {
  before: Text? = each(found_record(), none)
  room = each(0, 1, 14)  // The shortest output is `end`, which has 15 bytes.
  line = json.encode(Line { ..two_cutters, breakages_in_a_row: 1 })
  with_files(line, no_orders, driver: :quits(room), () => {
    set_record(before)
    expect run_with(heard.map(each => each.report())).exit_code == 3
    if room == 0 and (before is none or not heard.any(each => each.is_accepted)) {
      expect read_file("state/record.json") == before
    } else {
      expect saved_record().status == :commands_lost and run_with([]).exit_code == 2
    }
  })
}

test "a record that can't be put back is printed" with scenarios {
  with_units(two_cutters, [unit("A", [on_rack(:cut), Pane {}])], () => {
    before = read_file("state/record.json") else panic("there's a record")
    process = start_command(arguments)
    process.close_output()
    if each(true, false) {
      set_disk_fault(:error_after(2))  // The first save fails after its rename.
      expect process.wait_for_exit(1s) == 2
    } else {
      set_disk_fault(:error_after(3))
      expect process.wait_for_exit(1s) == 3
    }

    expect saved_record().status == :running and process.stderr().contains(before)
  })
}

test "a record that can't be saved is printed" with scenarios {
  with_plain_line(() => {
    var shift = Shift()
    set_disk_fault(:full)
    shift.tell([:stop])
    expect shift.run_out() == 3 and saved_record().status == :running
    expect shift.process.stderr().contains(`"status": "stopped"`)
  })
}

test "a printed record can be read back, whatever is in an order's id" with scenarios {
  id: Text = each("B\u{200f}", "B\u{7f}", "B\u{85}")
  with_files(plain_line, demo_orders.replace(`"B"`, json.encode(id)), () => {
    process = start_command(arguments)
    wait(100ms)
    set_disk_fault(:full)
    process.close_input()
    expect process.wait_for_exit(1s) == 3

    log = process.stderr()
    (printed, _) = log.cut_text("sequencer: the record is printed above")
    expect json.try_decode<Record>(printed) is some(record) and record.waiting == [id, "C", "D"]
  })
}
