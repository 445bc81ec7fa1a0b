// Contact with the machines: what comes down the pipes, and a driver that is slow or hangs up.
import json
import sim
import server/scenarios { read_file, run_command, start_command, wait }
import ../floor { Pane, Unit }
import ../main {
  arguments, as_lines, demo_orders, plain_line, run_with, run_with_input, saved_record, with_files,
  with_plain_line, with_units,
}
import ../messages { Command }
import ../samples {
  abc, broke, c1, done, f1, inside, on_rack, one_of_each, pane_a1, pane_a2, retry, scrap,
  two_cutters, unit, unload,
}
import ./shift { Shift }

test "a run listens for 20 ms before its first move" with scenarios {
  sim.set_max_delay(0ms)  // The simulated disk's delays would add to the pause.
  with_units(two_cutters, [unit("A", [on_rack(:cut), on_rack(:assembly)])], () => {
    process = start_command(arguments)
    wait(each(12ms, 19ms))
    process.type_text("{json.encode(broke(pane_a1))}\n")
    wait(100ms)
    expect json.decode<Command>(process.stdout().lines()[0]) == scrap(pane_a1)
  })
}

test "noise is skipped, and a report may arrive in pieces" with scenarios {
  with_plain_line(() => {
    var shift = Shift()
    shift.process.type_bytes([0xff, '\n', '\n', '{', '}', '\n'])
    shift.process.type_text(`{"type":"done","machine":"nobody","pane":"A/1#1"}` + "\n")
    report = json.encode(shift.factory.finish(0))
    for piece in [report[..9], report[9..], "\r\n"] {
      shift.process.type_text(piece)
      shift.pass(10ms)
    }

    expect shift.run_out() == 0 and shift.factory.retried.is_empty()
    expect shift.process.stderr().count("skipped") == 2
    expect shift.process.stderr().count("ignored") == 1
  })
}

test "reports that are malformed, or that don't match the line, move nothing" with scenarios {
  with_units(one_of_each, [Unit { order: abc[0], panes: [inside(c1), Pane {}] }], () => {
    malformed = [
      "not json",
      "",
      `{"type":"done","machine":"c1"}`,
      `{"type":"broke","pane":"A/0#1"}`,
    ]
    reports = [done(f1, pane_a1), broke(pane_a2), done(c1, pane_a1)]
    run = run_with_input(as_lines([:stop]) + malformed.join("\n") + "\n" + as_lines(reports))
    expect run.commands == [retry(c1, pane_a1), unload(c1, pane_a1, :cut), :end]
    expect run.exit_code == 0 and run.log.count(line => line.starts_with("skipped")) == 3
    expect run.log.count(line => line.starts_with("ignored")) == 2
  })
}

test "the program doesn't wait for machines that have hung up" with scenarios {
  with_plain_line(() => {
    var shift = Shift()
    still_reads = each(true, false)
    if still_reads { shift.process.close_input() } else { shift.process.close_output() }
    expect shift.process.wait_for_exit(1s) == 3
    expect saved_record().status == if still_reads { :stopped } else { :commands_lost }
  })
}

test "machines that hang up while no job runs leave the day unfinished, which isn't a success"
    with scenarios {
  with_plain_line(() => {
    var shift = Shift()
    shift.pass(1h)
    expect shift.factory.jobs.is_empty()
    shift.process.close_input()
    expect shift.process.wait_for_exit(1s) == 3 and saved_record().status == :stopped
  })
}

test "commands count as lost when nobody has read them for a minute" with scenarios {
  takes_a_byte = each(true, false)
  with_files(plain_line, demo_orders, driver: :stalled(takes_a_byte), () => {
    process = start_command(arguments)
    expect process.wait_for_exit(59s) is none
    expect process.wait_for_exit(2s) == 3
    if takes_a_byte {
      expect saved_record().status == :commands_lost
      next = run_command(arguments)
      expect next.exit_code == 2 and next.stderr.contains("didn't stop cleanly")
    } else {
      expect read_file("state/record.json") is none
    }
  })
}

test "a run that loses only `end` is refused, as after a kill" with scenarios {
  with_plain_line(() => {
    var shift = Shift()
    shift.process.close_output()
    shift.process.close_input()
    expect shift.process.wait_for_exit(1s) == 3 and saved_record().status == :commands_lost
    expect run_with([]).exit_code == 2
  })
}

// Any job that's late here is given up on at once.
const impatient_line = plain_line.replace(`"retries": 2`, `"retries": 0`)

test "a job's time doesn't run while its command waits to be written" with scenarios {
  with_files(impatient_line, demo_orders, driver: :slow(1s), () => {
    var shift = Shift()
    shift.pass(1.3s)
    expect shift.factory.jobs.size == 2
    shift.finish_jobs()
    shift.pass(1.2s)
    expect shift.factory.offline.is_empty() and shift.factory.losses.is_empty()
  })
}

test "machines that answer in time lose nothing, however slowly the driver reads" with scenarios {
  answer_time = each(100ms, 400ms)
  with_files(impatient_line, demo_orders, driver: :slow(each(0s, 200ms, 700ms, 59s)), () => {
    var shift = Shift()
    while shift.process.exit_code() is none {
      shift.pass(answer_time)
      shift.finish_jobs()
      expect shift.factory.offline.is_empty() and shift.factory.losses.is_empty()
    }

    expect shift.process.exit_code() == 0
    shift.factory.expect_day_done()
  })
}
