// Decides what the line does next. It takes reports and the time, and returns commands.
//
// This module chooses the moves. The dispatcher makes them, `Jobs` times them, `Tallies` counts the
// loads, and `Health` says which machines are online.
part specs/sequencer

import ./dispatcher { Dispatcher }
import ./floor { Floor, Outcome, Pane, Place, glass_at }
import ./health { Health, Verdict, has_online_machine, keeps_last_machines, streak_of }
import ./jobs { Jobs }
import ./line { Line, Machine, MachineId, Stage }
import ./loads { oldest_load }
import ./messages { Command, Report }
import ./orders { Order }
import ./pane_id { PaneId }
import ./tallies { Tallies }

pub type Sequencer {
  line: Line,
  pub readonly dispatcher: Dispatcher,
  pub readonly waiting: Deque<Order>,  // The orders that haven't been admitted yet.
  pub readonly health: Health,
  pub readonly tallies: Tallies,
  pub readonly is_stopping: Bool = false,
  jobs: Jobs = Jobs(),
}
  // Only `advance` takes commands from the dispatcher, so none is dropped on the way.
  claim every method except [advance] { identical(@dispatcher.plant, old @dispatcher.plant) }

  // Only a report brings a machine back.
  claim every method except [receive] {
    every name in old @health.offline { @health.offline.has(name) }
  }

  // A success covers its load until `advance` gives that machine another.
  claim every pub method except [advance] {
    every name in old @health.vindicated { @health.vindicated.has(name) }
  }

  // Only a report changes a count, so a pane that's lost to silence counts against no machine.
  claim every pub method except [receive] { identical(@health.breakages, old @health.breakages) }

// What came of a report. One is ignored if it's repeated or late, or names something unknown.
pub type Receipt = accepted | ignored | damaged | judged(Verdict)

// Takes over the floor as an earlier run left it. The machines are told again which of them are
// offline, and are asked about the jobs that were still running.
pub fn Sequencer.new(line: Line, orders: [Order], floor: Floor, offline: [Text]) -> Sequencer {
  claim identical(result.floor(), floor) and result.dispatcher.plant.matches(floor)
  claim every order in orders { floor.knows(order.id) or result.waiting.items().has(order) }
  claim every name in offline { result.health.offline.has(name) }

  var sequencer = Sequencer {
    line,
    dispatcher: Dispatcher(floor),
    waiting: Deque(),
    health: Health(offline),
    tallies: Tallies(line.machines),
  }

  for order in orders {
    if not floor.knows(order.id) { sequencer.waiting.push_back(order) }
  }

  for machine in line.machines {
    if offline.has(machine.name) { sequencer.dispatcher.announce_offline(machine.name) }
  }

  for (pane, machine_id) in panes_in_machines(floor, pane => not pane.is_done) {
    sequencer.jobs.add(pane, machine_id.name, line.retries)
    sequencer.retry(pane)
  }

  sequencer
}

pub fn Sequencer.floor(self) -> read Floor { @dispatcher.floor }

// No job starts after this. Those that are running may finish, or else time out.
pub fn Sequencer.stop(edit self) { @is_stopping = true }

pub fn Sequencer.is_day_done(self) -> Bool { @waiting.is_empty() and @floor().open.is_empty() }

pub fn Sequencer.is_over(self) -> Bool {
  if @is_stopping { @jobs.is_empty() } else { @is_day_done() }
}

// The names of those that still have something to report, in the line's order.
pub fn Sequencer.working_machines(self) -> List<Text> {
  @line.machines.filter(machine => @jobs.has_any_on(machine.name)).map(machine => machine.name)
}

// Call this once the commands from `advance` have been sent. A job's time runs from then.
pub fn Sequencer.start_timers(edit self, now: MonotonicTime) {
  @jobs.start_timers(now + @line.timeout_seconds)
}

// When `advance` has to be called again, even if no report has come.
pub fn Sequencer.next_deadline(self) -> MonotonicTime? { @jobs.next_deadline() }

// Call `advance` afterward, for the commands that follow from the report.
pub fn Sequencer.receive(edit self, report: Report) -> Receipt {
  // Glass that's reported broken leaves the line, so it can't be assembled.
  claim if report is :broke(broke) { glass_at(@floor(), broke.pane) is none }

  // A success only counts for the pane that it names, and only from the machine that has it.
  claim if report is :done(done) {
    every id: PaneId {
      @floor().pane(id) == (old self).floor().pane(id)
        or (id == done.pane
          and glass_at(@floor(), id) is some(:machine(machine_id))
          and machine_id.name == done.machine)
    }
  }

  // A machine comes back just when it reports `ready`, even during a stop.
  claim if report is :ready(ready) { not @health.offline.has(ready.machine) }
  claim every name in old @health.offline {
    @health.offline.has(name) or (report is :ready(ready) and ready.machine == name)
  }

  // A report only takes a stage's last online machine offline at twice the limit or more.
  claim keeps_last_machines(old @health, @health, @line)

  // A breakage counts against the machine that was working on the pane, and no other, unless its
  // load has had a success. The pane then leaves the line, so it can't count again.
  claim every name: Text {
    streak_of(@health, name) == match report {
      :broke(broke) if counts_against(old self, name, broke.pane) =>
        streak_of(old @health, name) + 1
      :done(done) if done.machine == name and result is :accepted => 0
      :ready(ready) if ready.machine == name and result is :accepted => 0
      else => streak_of(old @health, name)
    }
  }

  // A report only takes a machine offline for a counted breakage, at or above the limit, that
  // leaves its load with no unreported pane.
  claim every name in @health.offline {
    (old @health.offline).has(name)
      or (report is :broke(broke)
        and counts_against(old self, name, broke.pane)
        and is_load_over((old self).floor(), @floor(), broke.pane)
        and streak_of(@health, name) >= @line.breakages_in_a_row)
  }

  // No machine goes on breaking glass past twice the limit, whichever others are online.
  claim every name: Text {
    if report is :broke(broke)
        and counts_against(old self, name, broke.pane)
        and is_load_over((old self).floor(), @floor(), broke.pane)
        and streak_of(@health, name) >= 2 * @line.breakages_in_a_row {
      @health.offline.has(name)
    }
  }

  // A success vindicates its machine, so that no breakage counts against it.
  claim every name: Text {
    @health.vindicated.has(name)
      == ((old @health.vindicated).has(name)
        or (report is :done(done) and done.machine == name and result is :accepted))
  }

  match report {
    :done(done) => {
      machine = @line.machines.first_where(known => known.name == done.machine) else return :ignored
      if not @dispatcher.finish(done.pane, machine.id()) { return :ignored }
      @jobs.end(done.pane)
      @health.note_success(done.machine)
      :accepted
    }
    :broke(broke) => {
      // This comes first, so `offline` is sent before `scrap`.
      verdict =
        @health.judge_breakage(broke.pane, @dispatcher.floor, @line) else return @lose(broke.pane)
      if verdict is :taken_offline(streak) { @dispatcher.announce_offline(streak.machine_id.name) }
      _ = @lose(broke.pane)
      :judged(verdict)
    }
    :ready(ready) => if @health.note_ready(ready.machine) { :accepted } else { :ignored }
    :stop => {
      @stop()
      :accepted
    }
  }
}

// Makes every move that's possible now, and returns the commands, which have to be kept in order.
pub fn Sequencer.advance(edit self, now: MonotonicTime) -> List<Command> {
  // The real line can follow these commands, and is then just as the floor says.
  spec plant = old @dispatcher.plant
  claim plant.can_follow(result) and identical(@dispatcher.plant, plant.after_all(result))
  claim @dispatcher.plant.matches(@floor())

  // A success stops covering a machine only when it gets a new load, for which it has to be empty.
  claim every name in old @health.vindicated {
    @health.vindicated.has(name)
      or any Dispatcher.start(_, _, machine_id) returned true { machine_id.name == name }
  }

  // A stop starts nothing, not even a short load.
  claim if old @is_stopping { Dispatcher.start never called }

  @chase_late_jobs(now)
  loop {
    before = @dispatcher.commands.size
    @assemble_sets()

    // Later stages go first, since they make room for the earlier ones.
    for stage in reverse Stage.all {
      @unload_machines(stage)
      if not @is_stopping { @start_jobs(stage) }
    }

    if @dispatcher.commands.size == before and @has_nothing_to_wait_for() { @start_short_load() }
    if @dispatcher.commands.size == before { return @dispatcher.take_commands() }
  }
}

// Sends each late job again. When a machine's retries are used up, nobody knows what state its
// unreported panes are in, so they're treated as broken, and it gets no more work.
fn Sequencer.chase_late_jobs(edit self, now: MonotonicTime) {
  claim identical(@health.vindicated, old @health.vindicated)

  var lost = List<PaneId>()
  for late in @jobs.time_out(now) {
    match late {
      :retry(panes) => for pane in panes { @retry(pane) }
      :give_up(name, panes) => {
        lost.extend(panes)
        @health.take_offline(name)
        @dispatcher.announce_offline(name)
      }
    }
  }

  // This comes last, since a loss may abandon an order and end its other late jobs.
  for pane in lost { _ = @lose(pane) }
}

fn Sequencer.retry(edit self, pane: PaneId) {
  if not @dispatcher.retry(pane) { panic("the job is running") }
}

fn Sequencer.lose(edit self, id: PaneId) -> Receipt {
  claim glass_at(@floor(), id) is none
  claim identical(self, Sequencer { ..old self, dispatcher: @dispatcher, jobs: @jobs })

  match @dispatcher.lose(id, @line.remakes) {
    :ignored => return :ignored
    :damaged => return :damaged
    :remade => @jobs.end(id)
    :abandoned(scrapped) => for pane in scrapped { @jobs.end(pane) }
  }

  :accepted
}

fn Sequencer.assemble_sets(edit self) {
  complete = @floor().open.filter_map((id, unit) => if unit.is_complete() { copy id } else { none })
  for order in complete {
    if not @dispatcher.assemble(order) { panic("the set is complete") }
  }
}

fn Sequencer.unload_machines(edit self, stage: Stage) {
  for (pane, machine_id) in panes_in_machines(@floor(), pane => pane.is_done) {
    if machine_id.stage == stage and not @dispatcher.unload(pane) { return }
  }
}

fn Sequencer.start_jobs(edit self, stage: Stage) {
  // No job is started on a machine that's offline.
  claim before Dispatcher.start(_, _, machine_id) { not (old @health.offline).has(machine_id.name) }
  claim identical(@health.offline, old @health.offline)

  // No load here is below its machine's smallest.
  claim before Dispatcher.start(_, load, machine_id) {
    any machine in (old @line).machines {
      machine.id() == machine_id and load.size >= machine.smallest_load
    }
  }

  claim every name in old @health.vindicated {
    @health.vindicated.has(name)
      or any Dispatcher.start(_, _, machine_id) returned true { machine_id.name == name }
  }

  for machine in @idle_machines(stage) {
    if @next_load(machine) is some(load) {
      @start(load, machine.id())
    } else if machine.smallest_load == 1 {
      return  // It would have taken any pane, so there's none for the others either.
    }
  }
}

// No report is due that could get the line moving: no job is running, and no stage needs a `ready`.
fn Sequencer.has_nothing_to_wait_for(self) -> Bool {
  @jobs.is_empty() and Stage.all.all(stage => {
    not @health.online_machines(@line, stage).is_empty() or (stage is :cutting and @is_all_cut())
  })
}

fn Sequencer.is_all_cut(self) -> Bool {
  claim if result {
    @waiting.is_empty() and every id: PaneId { @floor().pane(id)?.place != Place.queued }
  }

  @waiting.is_empty() and @floor().count_at(:queued) == 0
}

// The line has stalled, so a fuller load will never come. Every order has to end, so the first
// furnace takes what there is.
fn Sequencer.start_short_load(edit self) {
  proved require @jobs.is_empty() and every stage: Stage {
    has_online_machine(@health, @line, stage) or (stage is :cutting and @is_all_cut())
  }

  claim Dispatcher.start.calls.size <= 1
  claim before Dispatcher.start(_, _, machine_id) { not (old @health.offline).has(machine_id.name) }
  claim identical(@health.offline, old @health.offline)
  claim every name in old @health.vindicated {
    @health.vindicated.has(name)
      or any Dispatcher.start(_, _, machine_id) returned true { machine_id.name == name }
  }

  if @is_stopping { return }
  [furnace, ..] = @idle_machines(:tempering) else return
  load = oldest_load(@floor(), Machine { ..furnace, smallest_load: 1 }) else return
  @start(load, furnace.id())
}

fn Sequencer.start(edit self, load: [PaneId], machine_id: MachineId) {
  if not @dispatcher.start(load, machine_id) {
    panic("the machine is idle and the load waits for it")
  }

  @health.note_new_load(machine_id.name)
  for pane in load { @jobs.add(pane, machine_id.name, @line.retries) }
  @tallies.add_load(machine_id.name, load.size)
}

fn Sequencer.idle_machines(self, stage: Stage) -> List<Machine> {
  var busy = Set<Str>()
  for _, unit in @floor().open {
    for pane in unit.panes {
      if pane.place is :machine(machine_id) { busy.add(machine_id.name) }
    }
  }

  @health.online_machines(@line, stage).filter(machine => not busy.has(machine.name))
}

// The oldest unit goes first at every stage, so a remake overtakes the panes of newer orders. An
// order is only admitted when a cutter has nothing else to do.
fn Sequencer.next_load(edit self, machine: Machine) -> List<PaneId>? {
  if oldest_load(@floor(), machine) is some(load) { return load }
  if machine.stage is not :cutting or not @dispatcher.admit(try @waiting.first()) { return none }
  _ = @waiting.pop_front()
  oldest_load(@floor(), machine)
}

// Lists the oldest unit's panes first.
fn panes_in_machines(floor: Floor, is_wanted: fn(Pane) -> Bool) -> List<(PaneId, MachineId)> {
  var found = List<(PaneId, MachineId)>()
  for order, unit in floor.open {
    for index, pane in unit.panes {
      if pane.place is :machine(machine_id) and is_wanted(pane) {
        found.push((PaneId { order, index, attempt: pane.attempt }, machine_id))
      }
    }
  }

  found
}
