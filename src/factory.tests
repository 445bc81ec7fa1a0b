// A fake factory. It follows the glass by the commands alone, and fails the test at any command
// that would do harm in a real one. It calls none of the program's logic.
import ./floor { Unit }
import ./line { Line, Machine, Stage }
import ./messages { Broke, Command, Done, Fire, Job, Ready, Report }
import ./orders { Order }
import ./pane_id { PaneId }

pub data Glass {
  cut_as: Job,
  at: Text,  // A machine's name, or "cut rack", "tempered rack" or "assembly rack".
  stages_done: Int = 0,
  is_broken: Bool = false,
}

pub data Factory {
  line: Line,
  orders: List<Order>,
  glass: Map<PaneId, Glass> = Map(),
  jobs: List<Job> = [],         // Those that are running.
  unfired: List<Job> = [],      // Those of the load that's being put in a furnace.
  due_load: List<PaneId> = [],  // What that load should be.
  fired: List<Fire> = [],
  cuts: Map<(Text, Int), Int> = Map(),  // For each order and position.
  losses: Map<(Text, Int), Int> = Map(),
  assembled: List<Text> = [],
  abandoned: List<Text> = [],
  offline: List<Text> = [],
  streaks: Map<Text, Int> = Map(),  // The panes that each machine has broken in a row, in this run.
  due_offline: List<Text> = [],     // Those that have broken too many, and aren't offline yet.
  good_loads: Set<Text> = Set(),    // The furnaces whose load has had a pane done, in this run.
  retried: List<Job> = [],
  reports: List<Report> = [],  // All that were sent, for a test to repeat.
}

pub fn Factory.count_at(self, place: Str) -> Int { @glass.count((_, glass) => glass.at == place) }

pub fn Factory.obey(edit self, command: Command) {
  expect @unfired.is_empty() or command is :start(_) | :fire(_)
  match command {
    :start(job) => @start(job)
    :fire(fire) => {
      expect not fire.panes.is_empty() and fire.panes == @due_load
      expect @unfired.map(job => job.pane) == fire.panes and @unfired[0].machine == fire.machine
      @jobs.append(replace(edit @unfired, []))
      @fired.push(fire)
      @good_loads.swap_remove(fire.machine)
    }
    :unload(unload) => {
      edit glass = @glass[unload.pane]
      expect glass.at == unload.machine and not @jobs.any(job => job.pane == unload.pane)
      expect unload.rack.name == ["cut", "tempered", "assembly"][glass.stages_done - 1]
      glass.at = "{unload.rack.name} rack"
    }
    :scrap(scrap) => {
      expect not @due_offline.has(@glass[scrap.pane].at)
      expect @glass.swap_remove(scrap.pane) is not none
      @jobs.retain(job => job.pane != scrap.pane)
    }
    :assemble(assemble) => @assemble(assemble.order, assemble.panes)
    :abandon(abandon) => {
      expect @losses.any((key, lost) => key.0 == abandon.order and lost > @line.remakes)
      expect not @glass.any((id, _) => id.order == abandon.order)
      @abandoned.push(abandon.order)
    }
    :retry(job) => {
      expect @glass[job.pane].at == job.machine
      @retried.push(job)
    }
    :offline(offline) => {
      @offline.push_unique(offline.machine)
      @due_offline.retain(name => name != offline.machine)
      for job in copy @jobs {
        if job.machine == offline.machine { @ruin(job.pane) }
      }
    }
    :end => {
      @streaks.clear()
      @good_loads.clear()
    }
  }

  expect @count_at("cut rack") <= @line.racks.cut
  expect @count_at("tempered rack") <= @line.racks.tempered
  expect @count_at("assembly rack") <= @line.racks.assembly
}

fn Factory.start(edit self, job: Job) {
  machine =
    @line.machines.first_where(each => each.name == job.machine) else panic("no such machine")
  expect machine.stage == job.stage and @unfired.all(earlier => earlier.machine == job.machine)
  expect @count_at(job.machine) == @unfired.size and not @abandoned.has(job.pane.order)
  expect not @offline.has(job.machine)
  is_load = machine.panes_per_load > 1
  if is_load and @unfired.is_empty() {
    goes_short = @is_stalled() and @free_machines(:tempering)[0] == machine
    smallest = if goes_short { 1 } else { machine.smallest_load }
    @due_load = @load_for(smallest, machine.panes_per_load)
  }

  if job.stage is :cutting {
    // The first cut is the order's, and each other one answers one loss.
    key = (job.pane.order, job.pane.index)
    @cuts.increment(key)
    expect @cuts[key] == 1 + (@losses.get(key) else 0) and not @glass.has(job.pane)
    @glass[job.pane] = Glass { cut_as: job, at: job.machine }
  } else {
    edit glass = @glass[job.pane]
    expect glass.at == if job.stage is :tempering { "cut rack" } else { "tempered rack" }
    glass.at = job.machine
  }

  if is_load { @unfired.push(job) } else { @jobs.push(job) }
}

// The cut rack's oldest pane, and its others of the same glass, by oldest unit and then position.
// A glass that has fewer than `smallest` panes there is passed over.
fn Factory.load_for(self, smallest: Int, limit: Int) -> List<PaneId> {
  rack = @glass.keys().filter(id => @glass[id].at == "cut rack").sorted_by(id => {
    (@orders.find_where(order => order.id == id.order) else panic("an unknown order"), id.index)
  })

  for oldest in rack {
    alike = rack.filter(id => @glass[id].cut_as.glass == @glass[oldest].cut_as.glass)
    if alike.size >= smallest { return copy alike.first_items(limit) }
  }

  []
}

fn Factory.online_machines(self, stage: Stage) -> List<Machine> {
  @line.machines.filter(each => each.stage == stage and not @offline.has(each.name))
}

fn Factory.free_machines(self, stage: Stage) -> List<Machine> {
  @online_machines(stage).filter(each => @count_at(each.name) == 0)
}

// Whether the cut rack holds the smallest load of a furnace that's empty and online.
pub fn Factory.could_load_a_furnace(self) -> Bool {
  @free_machines(:tempering).any(each => not @load_for(each.smallest_load, 1).is_empty())
}

// A stage that the line can't do without, but that has no online machine.
pub fn Factory.missing_stage(self) -> Stage? {
  is_all_cut = @glass.size == @unfinished_orders().sum(order => order.glass.size)
  Stage.all.first_where(stage => {
    @online_machines(stage).is_empty() and not (stage is :cutting and is_all_cut)
  })
}

fn Factory.unfinished_orders(self) -> List<Order> {
  @orders.filter(order => not @assembled.has(order.id) and not @abandoned.has(order.id))
}

// No stage is missing, and yet nothing but a short load would ever move a pane.
fn Factory.is_stalled(self) -> Bool {
  is_rack_full = @count_at("cut rack") == @line.racks.cut
  @jobs.is_empty()
    and @missing_stage() is none
    and @glass.all((_, glass) => {
      glass.at is "cut rack" | "assembly rack" or (glass.stages_done == 1 and is_rack_full)
    })
    and not @could_load_a_furnace()
    and (@free_machines(:cutting).is_empty() or not @has_more_to_cut())
}

// Whether a started order lacks a pane, or the assembly rack has room for the next order.
fn Factory.has_more_to_cut(self) -> Bool {
  left = @unfinished_orders()
  started = left.filter(order => @cuts.has((order.id, 0)))
  panes = started.sum(order => order.glass.size)
  @glass.size < panes
    or (left.get(started.size) is some(next)
      and panes - started.size + next.glass.size <= @line.racks.assembly)
}

fn Factory.assemble(edit self, order_id: Str, panes: [PaneId]) {
  order = @orders.first_where(order => order.id == order_id) else panic("an unknown order")
  expect panes.size == order.glass.size and not @assembled.has(order_id)
  for index, id in panes {
    glass = @glass.swap_remove(id) else panic("{id} isn't on the line")
    expect glass.at == "assembly rack" and glass.stages_done == 3 and not glass.is_broken
    expect id.order == order_id and id.index == index and glass.cut_as.glass == order.glass[index]
    expect glass.cut_as.width_mm == order.width_mm and glass.cut_as.height_mm == order.height_mm
  }

  @assembled.push(order_id)
}

pub fn Factory.finish(edit self, job_index: Int) -> Report {
  job = @jobs.remove(job_index)
  @glass[job.pane].stages_done += 1
  @streaks[job.machine] = 0
  if @fired.any(fire => fire.machine == job.machine) { @good_loads.add(job.machine) }
  @send(:done(Done { machine: job.machine, pane: job.pane }))
}

pub fn Factory.break_pane(edit self, pane: PaneId) -> Report {
  if @jobs.first_where(job => job.pane == pane) is some(job) { @blame(copy job) }
  @ruin(pane)
  @send(:broke(Broke { pane }))
}

pub fn Factory.repair(edit self, machine: Str) -> Report {
  if @offline.has(machine) { @streaks[machine] = 0 }
  @offline.retain(name => name != machine)
  :ready(Ready { machine })
}

fn Factory.blame(edit self, job: Job) {
  if @good_loads.has(job.machine) { return }
  @streaks.increment(job.machine)
  rest = @jobs.filter(other => other.machine == job.machine and other != job)
  abandons = @cuts[(job.pane.order, job.pane.index)] > @line.remakes
  if not rest.all(other => abandons and other.pane.order == job.pane.order) { return }
  online = @line.machines.count(machine => {
    machine.stage == job.stage and not (@offline + @due_offline).has(machine.name)
  })

  limit = @line.breakages_in_a_row * if online > 1 { 1 } else { 2 }
  if @streaks[job.machine] >= limit { @due_offline.push(job.machine) }
}

fn Factory.ruin(edit self, pane: PaneId) {
  if not @glass[pane].is_broken { @losses.increment((pane.order, pane.index)) }
  @glass[pane].is_broken = true
  @jobs.retain(job => job.pane != pane)
}

fn Factory.send(edit self, report: Report) -> Report {
  @reports.push(report)
  report
}

// The units list every piece of glass in the factory, at its true place, and no other.
pub fn Factory.expect_recorded(self, units: [Unit]) {
  var recorded = Map<PaneId, Text>()
  for unit in units {
    for index, pane in unit.panes {
      id = PaneId { order: unit.order.id, index, attempt: pane.attempt }
      match pane.place {
        :queued => {}
        :rack(rack) => recorded[id] = "{rack.name} rack"
        :machine(machine) => {
          recorded[id] = machine.name
          expect pane.is_done == not @jobs.any(job => job.pane == id)
        }
      }
    }
  }

  expect recorded == Map.of_pairs(@glass.map((id, glass) => (id, glass.at)))
}

pub fn Factory.expect_day_done(self) {
  expect @glass.is_empty()
  expect (@assembled + @abandoned).sorted() == @orders.map(order => order.id).sorted()
}
