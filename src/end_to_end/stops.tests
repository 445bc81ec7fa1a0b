// Stopping a run, by a signal or a `stop` report.
import json
import server/scenarios
import ../floor { Pane, Unit }
import ../main {
  demo_line, demo_orders, run_with, saved_record, with_files, with_plain_line, with_units,
}
import ../samples {
  c1, clear_abc, done, inside, line_with_smallest_loads, offline, on_rack, pane_b1, retry,
  two_cutters, unit, unload,
}
import ./shift { Shift }

test "told to stop, it finishes the running jobs and starts no more" with scenarios {
  with_plain_line(() => {
    var shift = Shift()
    match each(0..4) {
      0 => shift.process.signal(:term)
      1 => shift.process.signal(:int)
      2 => shift.process.signal(:hup)
      else => shift.tell([:stop, :stop])
    }

    shift.pass(100ms)
    expect shift.process.exit_code() is none
    shift.finish_jobs()
    expect shift.process.wait_for_exit(1s) == 0
    expect shift.factory.jobs.is_empty() and shift.factory.count_at("cut rack") == 2
  })
}

test "a silent machine delays a stop only until it times out" with scenarios {
  with_plain_line(() => {
    var shift = Shift()
    shift.process.signal(:term)
    shift.pass(1.5s)
    expect shift.process.exit_code() == 0 and shift.factory.glass.is_empty()
  })
}

test "a second signal doesn't wait for the running jobs" with scenarios {
  with_plain_line(() => {
    var shift = Shift()
    for _ in 0..2 {
      shift.process.signal(:int)
      shift.pass(10ms)
    }

    expect shift.process.wait_for_exit(100ms) == 0 and shift.factory.jobs.size == 2
    expect shift.process.stderr().lines()[1]
      == "skipped the wait at a second signal, with jobs still running on cutter-1, cutter-2"
  })
}

test "a first signal after a stop report still waits for the running jobs" with scenarios {
  with_plain_line(() => {
    var shift = Shift()
    shift.tell([:stop])
    shift.process.signal(:term)
    shift.pass(100ms)
    expect shift.process.exit_code() is none
    expect shift.run_out() == 0 and shift.factory.count_at("cut rack") == 2
  })
}

type StopStep = report | term | int | hup | job_done

type StopSteps = List<StopStep> where it.size <= 6

test "however a stop goes, only a second signal leaves jobs running, and the log names them" (
  steps: StopSteps,
) with scenarios {
  with_files(json.encode(two_cutters), demo_orders, () => {
    var shift = Shift()
    shift.finish_jobs()
    var signals = 0, is_stopping = false
    for step in steps {
      match step {
        :report => shift.tell([:stop])
        :term => shift.process.signal(:term)
        :int => shift.process.signal(:int)
        :hup => shift.process.signal(:hup)
        :job_done => shift.tell([shift.factory.finish(0)])
      }

      if step is :term | :int | :hup { signals += 1 }
      if step is not :job_done { is_stopping = true }
      shift.pass(1s)
      is_over = signals == 2 or (is_stopping and shift.factory.jobs.is_empty())
      expect shift.process.exit_code() == if is_over { 0 } else { none }
      if is_over { break }
    }

    log = shift.process.stderr()
    skips = log.lines().filter(line => line.contains("skipped the wait"))
    expect skips.size == if signals == 2 { 1 } else { 0 }
    for line in skips {
      for machine in two_cutters.machines {
        expect line.contains(machine.name)
          == shift.factory.jobs.any(job => job.machine == machine.name)
      }
    }
  })
}

test "after a stop at any point, the record says where everything is, and the next run goes on"
    with scenarios {
  with_plain_line(() => {
    var shift = Shift()
    for _ in 0..each(0..8) { shift.finish_jobs() }
    shift.tell([:stop])
    expect shift.run_out() == 0

    record = saved_record()
    expect record.status == :stopped
    shift.factory.expect_recorded(record.open)
    expect record.closed.map(closed => closed.order.id) == shift.factory.assembled
    expect shift.factory.assembled + record.open.map(each => each.order.id) + record.waiting
      == ["A", "B", "C", "D"]

    shift.restart()
    expect shift.run_out() == 0
    shift.factory.expect_day_done()
  })
}

test "the demo's line tempers in loads, and goes on after a stop at any point" with scenarios {
  with_files(demo_line, demo_orders, () => {
    var shift = Shift()
    for _ in 0..each(0..8) {
      // The furnaces are slow, so the cut rack fills.
      while shift.factory.jobs.find_where(job => job.stage is :cutting) is some(index) {
        shift.tell([shift.factory.finish(index)])
      }

      shift.finish_jobs()
    }

    fired = shift.factory.fired.size
    shift.tell([:stop])
    expect shift.run_out() == 0 and shift.factory.fired.size == fired
    shift.factory.expect_recorded(saved_record().open)
    if fired > 2 { expect shift.factory.fired.any(fire => fire.panes.size > 1) }

    shift.restart()
    expect shift.run_out() == 0
    shift.factory.expect_day_done()
  })
}

test "a stop starts no load, even when the smallest load has been cut" with scenarios {
  open = [
    Unit { order: clear_abc[0], panes: [on_rack(:cut), on_rack(:cut)] },
    Unit { order: clear_abc[1], panes: [inside(c1), Pane {}] },
  ]

  with_units(line_with_smallest_loads([3]), open, () => {
    run = run_with([:stop, done(c1, pane_b1)])
    expect run.commands == [retry(c1, pane_b1), unload(c1, pane_b1, :cut), :end]
    expect run.exit_code == 0
  })
}

test "a stop starts no short load, even if an offline cutter has nothing to cut" with scenarios {
  with_units(
    line_with_smallest_loads([4]),
    [unit("A", [on_rack(:cut), on_rack(:cut)])],
    offline_names: ["c1"],
    () => {
      run = run_with([:stop])
      expect run.exit_code == 0 and run.commands == [offline(c1), :end]
    },
  )
}
