// Times the jobs that the machines have yet to report on.
import ./pane_id { PaneId }

pub type Jobs { by_machine: Map<Text, Running> = Map() }

// The panes that a machine hasn't reported on, in the order that it got them. They have no deadline
// while their commands are unsent.
data Running { panes: List<PaneId> = [], retries_left: Size, deadline: MonotonicTime? = none }

// What's to be done about a machine that has missed its deadline, with its unreported panes.
pub type Late = retry(panes: List<PaneId>) | give_up(name: Text, panes: List<PaneId>)

pub fn Jobs.new() -> Jobs { Jobs {} }

pub fn Jobs.is_empty(self) -> Bool { @by_machine.is_empty() }

pub fn Jobs.has_any_on(self, name: Str) -> Bool { @by_machine.has(name) }

// The panes of a load share their deadline and their retries.
pub fn Jobs.add(edit self, pane: PaneId, name: Str, retries: Size) {
  @by_machine.get_or_insert(name, Running { retries_left: retries }).panes.push(pane)
}

// Stops waiting for a report on this pane, if one was due.
pub fn Jobs.end(edit self, pane: PaneId) {
  for name, edit running in @by_machine {
    at = running.panes.find(pane) else continue
    _ = running.panes.remove(at)
    if running.panes.is_empty() { @by_machine.swap_remove(copy name) }
    return
  }
}

// Gives this deadline to each job that has none.
pub fn Jobs.start_timers(edit self, deadline: MonotonicTime) {
  for _, edit running in @by_machine {
    if running.deadline is none { running.deadline = deadline }
  }
}

pub fn Jobs.next_deadline(self) -> MonotonicTime? {
  @by_machine.filter_map((_, running) => running.deadline).min()
}

// Each late machine uses up a retry, if it has one. Otherwise the caller has to end its jobs.
pub fn Jobs.time_out(edit self, now: MonotonicTime) -> List<Late> {
  var late = List<Late>()
  for name, edit running in @by_machine {
    deadline = running.deadline else continue
    if now < deadline { continue }
    if running.retries_left > 0 {
      running.retries_left -= 1
      running.deadline = none
      late.push(:retry(running.panes))
    } else {
      late.push(:give_up(name, running.panes))
    }
  }

  late
}
