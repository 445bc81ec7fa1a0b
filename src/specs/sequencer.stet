// The terms for the claims on breakages. They check the code, so they're kept apart from it.
part of sequencer

spec fn counts_against(sequencer: Sequencer, name: Str, id: PaneId) -> Bool {
  is_working_on(sequencer, name, id) and not sequencer.health.vindicated.has(name)
}

spec fn is_working_on(sequencer: Sequencer, name: Str, id: PaneId) -> Bool {
  sequencer.floor().pane(id) is some(pane)
    and pane.place is :machine(machine_id)
    and sequencer.line.has(machine_id)
    and machine_id.name == name
    and not pane.is_done
}

// Each other pane in this one's machine had been reported done, or has gone with this one's order.
spec fn is_load_over(before: Floor, after: Floor, id: PaneId) -> Bool {
  every other: PaneId {
    if before.pane(other) is some(pane) and pane.place == before.pane(id)?.place {
      pane.is_done
        or other == id
        or (other.order == id.order and after.closed.get(id.order)?.outcome == Outcome.abandoned)
    }
  }
}
