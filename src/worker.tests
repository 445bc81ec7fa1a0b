// These tests fill the inbox first, so that several events are sure to be handled as one batch.
import system { FakeStdout }
import ./floor { Floor }
import ./line { Line, MachineId, Racks }
import ./samples { broke, configured, cutter, done, furnace, order, pane, washer }

with Stdout, Console = FakeStdout.new()

const small_line = Line {
  machines: configured([cutter, furnace, washer]),
  racks: Racks { cut: 2, tempered: 2, assembly: 2 },
}

// The first pane is being cut.
fn sequencer_for_a() -> Sequencer {
  floor = Floor(small_line.racks, small_line.machines)
  var sequencer = Sequencer(small_line, [order("A")], floor, [])
  _ = sequencer.advance(Clock.monotonic())
  sequencer
}

fn said(report: Report) -> Event { :line(json.encode(report).into_bytes()) }

fn direct_batch(edit sequencer: Sequencer, events: [Event]) -> Ending {
  queue.Queue<Event>.new(inbox_size).with_handle(inbox => {
    for event in events { _ = queue.put(inbox, event) }
    direct(edit sequencer, inbox)
  })
}

test "no job starts after the machines have hung up, and the day counts as cut short" {
  var sequencer = sequencer_for_a()
  ending = direct_batch(edit sequencer, [said(done(cutter, pane("A", 0))), :input_closed])
  expect ending == :input_closed
  expect sequencer.floor().open["A"].panes.map(each => each.place) == [:rack(:cut), :queued]
}

test "the machines may hang up with their last report of a stop" {
  var sequencer = sequencer_for_a()
  stop = each(Event.signal, said(:stop))
  ending = direct_batch(edit sequencer, [stop, said(done(cutter, pane("A", 0))), :input_closed])
  expect ending == :orderly
}

test "the machines may hang up with their last report of the day" {
  var sequencer = sequencer_for_a()
  for index in 0..2 {
    for machine_id in [cutter, furnace, washer] {
      _ = sequencer.advance(Clock.monotonic())
      if index == 1 and machine_id == washer { break }
      expect sequencer.receive(done(machine_id, pane("A", index))) == :accepted
    }
  }

  ending = direct_batch(edit sequencer, [said(done(washer, pane("A", 1))), :input_closed])
  expect ending == :orderly and sequencer.floor().closed["A"].outcome == :assembled
}

test "the reports in a batch are handled in the order that they came" {
  var sequencer = sequencer_for_a()
  reports = [said(done(cutter, pane("A", 0))), said(broke(pane("A", 0)))]
  is_done_first = each(true, false)
  batch: List<Event> = if is_done_first { reports } else { reports.reversed() }
  _ = direct_batch(edit sequencer, batch + [:input_closed])

  // A pane may break after its job is done, but a broken one can't be finished.
  expect Log.line.calls.size == if is_done_first { 0 } else { 1 }
}

test "a stop report and one signal wait for the job, and two signals don't" {
  var sequencer = sequencer_for_a()
  started = Clock.monotonic()
  var events = List.filled(each(1, 2), Event.signal)
  skips_wait = events.size == 2
  events.insert(each(0..=events.size), said(:stop))
  expect direct_batch(edit sequencer, events) == :orderly
  expect (Clock.monotonic() - started < 1s) == skips_wait and sequencer.is_over() != skips_wait
}

test "a signal after the machines have hung up doesn't hide the lost contact" {
  var sequencer = sequencer_for_a()
  expect direct_batch(edit sequencer, [:input_closed, :signal]) == :input_closed
}

type Happening = signal | stop_report | last_job_done

test "a hang-up is lost contact, unless a stop was asked for and no job is left" (
  before: List<Happening>,
) {
  var events = before.map(happening => match happening {
    :signal => Event.signal
    :stop_report => said(:stop)
    :last_job_done => said(done(cutter, pane("A", 0)))
  })

  events.push(:input_closed)
  events.grow_by(each(0..=2), :signal)

  is_stop_asked = events.has(:signal) or before.has(:stop_report)
  expected: Ending = if is_stop_asked and before.has(:last_job_done) {
    :orderly
  } else {
    :input_closed
  }

  var sequencer = sequencer_for_a()
  expect direct_batch(edit sequencer, events) == expected
}
