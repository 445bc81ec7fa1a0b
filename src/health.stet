// Which machines are online. One goes offline when the sequencer gives up on it for silence, or
// when `judge_breakage` says so, and only its `ready` brings it back.
part specs/health

import ./floor { Floor, pane_ids }
import ./line { Line, Machine, MachineId, Stage }
import ./pane_id { PaneId }

// Each of these goes by the machine's name.
pub type Health {
  pub readonly offline: Set<Text>,
  pub readonly breakages: Map<Text, Int> = Map(),  // Since its last `done` or `ready`.
  // Machines that have reported a pane of their latest load done, in this run.
  pub readonly vindicated: Set<Text> = Set(),
}

// What becomes of a machine whose breakages are at or above the line's limit.
pub type Verdict =
  | taken_offline(Streak)
  | kept_online(Streak)  // It's its stage's last online machine, and is below twice the limit.

// A machine has broken this many panes in a row.
pub data Streak { machine_id: MachineId, panes: Int }

pub Streak is Shown {
  fn text(self) -> LogLine { "{@machine_id.name} has broken glass, {@panes} in a row" }
}

// A machine that isn't on today's line stays offline too, since it may be put back.
pub fn Health.new(offline: [Text]) -> Health { Health { offline: Set.of(offline) } }

// In the line's order.
pub fn Health.online_machines(self, line: Line, stage: Stage) -> List<Machine> {
  line.machines.filter(machine => machine.stage == stage and not @offline.has(machine.name))
}

// This is the whole rule for breakages. Call it while the broken pane is still on the floor.
pub fn Health.judge_breakage(edit self, broken: PaneId, floor: Floor, line: Line) -> Verdict? {
  claim keeps_last_machines(old self, self, line)

  // It counts against the machine that was working on the pane, unless that load has had a success.
  machine_id = try machine_working_on(broken, floor, line)
  if @vindicated.has(machine_id.name) { return none }
  @breakages.get_or_insert(machine_id.name, 0) += 1

  // There's no verdict below the limit, or while another pane of the load may yet be reported done.
  streak = Streak { machine_id, panes: @breakages[machine_id.name] }
  if streak.panes < line.breakages_in_a_row { return none }
  if not would_end_load(broken, machine_id, floor, line.remakes) { return none }

  // A stage's last machine gets twice the limit. Doubling that could overflow, so this halves.
  is_last = @online_machines(line, machine_id.stage).all(online => online.name == machine_id.name)
  if is_last and streak.panes / 2 < line.breakages_in_a_row { return :kept_online(streak) }

  @take_offline(machine_id.name)
  :taken_offline(streak)
}

pub fn Health.take_offline(edit self, name: Str) { @offline.add(name) }

// Returns false if the machine wasn't offline.
pub fn Health.note_ready(edit self, name: Str) -> Bool {
  if not @offline.swap_remove(name) { return false }
  @breakages.swap_remove(name)
  true
}

pub fn Health.note_success(edit self, name: Str) {
  @breakages.swap_remove(name)
  @vindicated.add(name)
}

pub fn Health.note_new_load(edit self, name: Str) { @vindicated.swap_remove(name) }

// Returns none unless the pane is in a machine that hasn't reported its job as done.
fn machine_working_on(id: PaneId, floor: Floor, line: Line) -> MachineId? {
  pane = try floor.pane(id)
  :machine(machine_id) = pane.place else return none
  if line.has(machine_id) and not pane.is_done { machine_id } else { none }
}

// Whether losing this pane would leave the machine with nothing to report on. If that abandons the
// order, its other panes go too.
fn would_end_load(id: PaneId, machine_id: MachineId, floor: Floor, remakes: Size) -> Bool {
  claim result == every other: PaneId {
    if floor.pane(other) is some(pane) and pane.place == :machine(machine_id) {
      pane.is_done or other == id or (other.order == id.order and id.attempt > remakes)
    }
  }

  floor.open.all((order, unit) => {
    if id.is_last_attempt(remakes) and order == id.order { return true }
    pane_ids(order, unit).all(other => {
      pane = unit.panes[other.index]
      pane.place != :machine(machine_id) or pane.is_done or other == id
    })
  })
}
