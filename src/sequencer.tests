import json
import random
import ./factory { Factory }
import ./floor { Unit }
import ./health { Streak }
import ./line { Name, Racks }
import ./messages { Broke, Done, Job, Offline, Scrap }
import ./record { Record }
import ./samples {
  abc, broke, configured, cutter, done, empty_record, f1, f2, furnace, line_with_smallest_loads,
  offline, on_rack, order, pane, scrap, unit, washer,
}

// A sequencer that's wired straight to the fake factory.
type Rig {
  sequencer: Sequencer,
  factory: Factory,
  now: MonotonicTime,
  sent: Map<Job, List<MonotonicTime>> = Map(),  // Each time that this run sent the job.
}

fn Rig.new(line: Line, orders: [Order]) -> Rig {
  var rig = Rig {
    sequencer: Sequencer(line, orders, Floor(line.racks, line.machines), []),
    factory: Factory { line, orders },
    now: Clock.monotonic(),
  }

  rig.advance()
  rig
}

// A machine with a job has to go offline just when it has had all its time, or has been judged at a
// breakage that takes that job away.
fn Rig.advance(edit self) {
  verdicts = @factory.jobs.map(job => {
    (copy job.machine, @has_had_its_time(job) or @factory.due_offline.has(job.machine))
  })

  for command in @sequencer.advance(@now) {
    if command is :start(job) | :retry(job) { @sent.get_or_insert(job, []).push(@now) }
    @factory.obey(command)
  }

  @sequencer.start_timers(@now)
  for (machine, is_due) in verdicts { expect @factory.offline.has(machine) == is_due }
  expect @sequencer.is_stopping or not @factory.could_load_a_furnace()
}

fn Rig.has_had_its_time(self, job: Job) -> Bool {
  times = @sent.get(job) else return false
  times.size > @factory.line.retries
    and times.all(time => @now - time >= @factory.line.timeout_seconds)
}

// No time passes, so a machine only goes offline for the glass that it has broken.
fn Rig.tell(edit self, report: Report) {
  expected_offline = @factory.offline + @factory.due_offline
  _ = @sequencer.receive(report)
  @advance()
  expect @factory.offline == expected_offline
}

fn Rig.wait(edit self, time: Duration) {
  @now += time
  @advance()
}

fn Rig.finish(edit self, machine: Str) { @tell(@report_done(machine)) }

fn Rig.report_done(edit self, machine: Str) -> Report {
  index = @factory.jobs.find_where(job => job.machine == machine) else panic("{machine} is idle")
  @factory.finish(index)
}

// Asks for a stop, and lets each running job succeed, break or time out. Machines may be
// repaired meanwhile.
fn Rig.stop(edit self, edit rng: random.Rng) {
  @tell(:stop)
  while not @sequencer.is_over() {
    running = copy @factory.jobs
    index = rng.below(running.size)
    match rng.below(6) {
      0 => @tell(@factory.break_pane(running[index].pane))
      1 => @wait(10m)
      2 => @tell(@factory.repair(@any_machine(edit rng)))
      else => @tell(@factory.finish(index))
    }

    expect @factory.jobs.all(job => running.has(job))
  }

  expect @factory.jobs.is_empty()
}

// Ends the run at once, and starts another from its saved record.
fn Rig.restart(edit self) {
  record = json.decode<Record>(Record.of(@sequencer, :stopped).text())
  @factory.expect_recorded(record.open)
  @sequencer = record.resume(@factory.line, @factory.orders)
  @sent.clear()
  @factory.obey(:end)
  @advance()
}

fn Rig.running(self) -> Text {
  @factory.jobs.map(job => "{job.machine} {job.pane}").sorted().join(", ")
}

const small_line = Line {
  machines: configured([cutter, MachineId { ..cutter, name: "cutter2" }, furnace, washer]),
  racks: Racks { cut: 4, tempered: 4, assembly: 3 },
}

test "machines work at the same time, within a stage and across stages" {
  var rig = Rig(small_line, [order("A"), order("B")])
  expect rig.running() == "cutter A/1#1, cutter2 A/2#1"
  for machine in ["cutter", "cutter2", "furnace"] { rig.finish(machine) }
  expect rig.running() == "cutter B/1#1, cutter2 B/2#1, furnace A/2#1, washer A/1#1"
}

test "an order that could clog the assembly rack waits, even with a cutter idle" {
  var rig = Rig(small_line, [order("A"), order("B", 3), order("C")])
  for machine in ["cutter", "cutter2", "furnace", "furnace", "washer"] { rig.finish(machine) }
  expect rig.running() == "washer A/2#1"
  rig.finish("washer")
  expect rig.factory.assembled == ["A"] and rig.running() == "cutter B/1#1, cutter2 B/2#1"
}

test "a remake starts from cutting, and overtakes newer orders" {
  var rig = Rig(small_line, [order("A"), order("B")])
  for machine in ["cutter", "cutter2", "cutter"] { rig.finish(machine) }
  rig.tell(rig.factory.break_pane(pane("A", 0)))
  expect rig.running() == "cutter A/1#2, cutter2 B/2#1, furnace A/2#1"
  for machine in ["cutter", "furnace"] { rig.finish(machine) }
  expect rig.running() == "cutter2 B/2#1, furnace A/1#2, washer A/2#1"
}

test "the last slot on a rack goes to the oldest unit, whichever finished first" {
  line = Line { ..small_line, racks: Racks { cut: 1, tempered: 1, assembly: 3 } }
  var rig = Rig(line, [order("A"), order("B")])
  rig.finish("cutter")
  rig.finish("cutter")
  expect rig.factory.glass[pane("B", 0)].at == "cut rack"
  for machine in each(["cutter", "cutter2"], ["cutter2", "cutter"]) { rig.finish(machine) }

  rig.finish("furnace")
  expect rig.factory.glass[pane("A", 1)].at == "cut rack"
  expect rig.factory.glass[pane("B", 1)].at == "cutter"
}

test "a late job is sent again, and its answer still counts" {
  var rig = Rig(small_line, [order("A")])
  rig.wait(10m - 1ms)
  rig.finish("cutter2")
  expect rig.factory.retried.is_empty() and rig.sequencer.next_deadline() == rig.now + 1ms
  rig.wait(1ms)
  expect rig.factory.retried.map(job => job.pane) == [pane("A", 0)]
  for machine in ["cutter", "furnace"] { rig.finish(machine) }
  expect rig.running() == "furnace A/1#1, washer A/2#1"
}

test "a silent machine goes offline until it's ready, and its pane is remade elsewhere" {
  var rig = Rig(small_line, [order("A"), order("B", 3)])
  for machine in ["cutter2", "furnace", "washer"] { rig.finish(machine) }
  for _ in 0..2 { rig.wait(10m) }
  expect rig.factory.retried.size == 2 and rig.running() == "cutter A/1#1"
  rig.wait(10m)
  expect rig.factory.offline == ["cutter"] and rig.running() == "cutter2 A/1#2"

  // Whatever it says about the scrapped pane now, there's no second replacement.
  expect rig.sequencer.receive(done(cutter, pane("A", 0))) == :ignored
  expect rig.sequencer.receive(broke(pane("A", 0))) == :ignored
  for machine in ["cutter2", "furnace", "washer"] { rig.finish(machine) }
  expect rig.running() == "cutter2 B/1#1"
  rig.tell(rig.factory.repair("cutter"))
  expect rig.running() == "cutter B/2#1, cutter2 B/1#1"
}

test "a job that's taken over from the last run times out as a new one does" {
  var rig = Rig(small_line, [order("A")])
  rig.finish("cutter2")
  rig.wait(9m)
  rig.restart()
  rig.finish("furnace")
  rig.finish("washer")

  // Asking about the job at the restart isn't one of its retries.
  for sent in 1..=3 {
    rig.wait(10m - 1ms)
    expect rig.factory.retried.count(job => job.machine == "cutter") == sent
    expect rig.factory.offline.is_empty()
    rig.wait(1ms)
  }

  expect rig.factory.offline == ["cutter"] and rig.running() == "cutter2 A/1#2"
}

test "two silent machines that hold one unit's panes abandon it only once" {
  var rig = Rig(Line { ..small_line, retries: 0, remakes: 0 }, [order("A")])
  rig.wait(10m)
  expect rig.factory.abandoned == ["A"] and rig.sequencer.next_deadline() is none
}

test "two silent machines both go offline, even if the first one's pane abandons their unit" {
  var rig = Rig(Line { ..small_line, retries: 0, remakes: 0 }, [order("A"), order("B")])
  rig.wait(10m)
  expect rig.factory.offline == ["cutter", "cutter2"] and rig.running() == ""
}

test "a stage's last machine stays online, until it breaks a pane after another is ready" {
  var rig = Rig(Line { ..small_line, remakes: 9, breakages_in_a_row: 2 }, [order("A")])
  for id in [pane("A", 0), pane("A", 0, 2), pane("A", 1), pane("A", 0, 3)] {
    rig.tell(rig.factory.break_pane(id))
  }

  expect rig.factory.offline == ["cutter"] and rig.running() == "cutter2 A/1#4"
  rig.tell(rig.factory.repair("cutter"))
  expect rig.factory.offline.is_empty()
  rig.tell(rig.factory.break_pane(pane("A", 0, 4)))
  expect rig.factory.offline == ["cutter2"] and rig.running() == "cutter A/2#2"
}

test "a last machine that was kept online still goes offline if it falls silent" {
  var rig = Rig(Line { ..small_line, retries: 0, breakages_in_a_row: 1 }, [order("A")])
  for index in 0..2 { rig.tell(rig.factory.break_pane(pane("A", index))) }
  rig.wait(10m)
  expect rig.factory.offline == ["cutter", "cutter2"] and rig.running() == ""
  expect not rig.sequencer.is_over()
}

test "a breakage that abandons an order counts against its own machine alone" {
  line = Line { ..small_line, remakes: 0, breakages_in_a_row: 2 }
  var rig = Rig(line, [order("A"), order("B"), order("C")])
  rig.tell(rig.factory.break_pane(pane("A", 0)))
  rig.tell(broke(pane("A", 1)))
  rig.tell(rig.factory.break_pane(pane("B", 1)))
  expect rig.factory.abandoned == ["A", "B"] and rig.factory.offline.is_empty()
  rig.tell(rig.factory.break_pane(pane("C", 0)))
  expect rig.factory.offline == ["cutter"]
}

test "a restart tells the machines again which of them are offline" {
  var rig = Rig(Line { ..small_line, retries: 0 }, [order("A")])
  rig.finish("cutter2")
  rig.wait(10m)
  expect rig.factory.offline == ["cutter", "furnace"]
  rig.factory.offline.clear()
  rig.restart()
  expect rig.factory.offline == ["cutter", "furnace"] and rig.running() == "cutter2 A/1#2"
}

test "during a stop, a late job is still sent again, and a set that's completed is assembled" {
  var rig = Rig(small_line, [order("A"), order("B", 3)])
  for machine in ["cutter", "cutter2", "furnace", "furnace", "washer"] { rig.finish(machine) }
  rig.tell(:stop)
  rig.wait(10m)
  expect rig.factory.retried.map(job => job.pane) == [pane("A", 1)] and not rig.sequencer.is_over()
  rig.finish("washer")
  expect rig.factory.assembled == ["A"] and rig.factory.glass.is_empty() and rig.sequencer.is_over()
}

test "a record is refused if a machine that holds a pane now does another stage" {
  rig = Rig(small_line, [order("A")])
  line = Line {
    ..small_line,
    machines: configured([cutter, MachineId { name: "cutter2", stage: :washing }, furnace, washer]),
  }

  expect Record.of(rig.sequencer, :stopped).resume(line, []) fails
}

// Six cutters fill the cut rack at one stroke.
fn line_with_furnaces(f1_takes: Int, f2_takes: Int) -> Line {
  cutters = List.filled_by(6, n => MachineId { ..cutter, name: "c{n}" })
  others = [f1, f2, washer]
  Line {
    machines: configured(cutters + others, [("f1", f1_takes), ("f2", f2_takes)]),
    racks: Racks { cut: 6, tempered: 1, assembly: 8 },
  }
}

// All the cutters have reported together, the newest pane first, and the furnaces have been loaded.
fn Rig.loaded(line: Line, orders: [Order] = abc) -> Rig {
  var rig = Rig(line, orders)
  for index in reverse 0..rig.factory.jobs.size {
    expect rig.sequencer.receive(rig.factory.finish(index)) == :accepted
  }

  rig.advance()
  rig
}

fn Rig.loads(self) -> List<Text> {
  @factory.fired.map(fire => "{fire.machine} {fire.panes.map(id => "{id}").join(" ")}")
}

test "furnaces choose in order, and each takes the oldest pane with others of its glass" {
  var rig = Rig.loaded(line_with_furnaces(2, 4))
  expect rig.loads() == ["f1 A/1#1 B/1#1", "f2 A/2#1 B/2#1 C/2#1"]
  expect rig.factory.glass[pane("C", 0)].at == "cut rack"

  // A furnace with a pane left in it isn't loaded, and a single pane is fired too.
  for _ in 0..2 { rig.finish("f2") }
  for _ in 0..2 { rig.finish("f1") }
  rig.finish("washer")
  expect rig.factory.count_at("f1") == 1 and rig.loads().size == 2
  rig.finish("washer")
  expect rig.loads()[2..] == ["f1 C/1#1"]
}

test "a furnace that takes one pane isn't fired, and glass has to match exactly" {
  orders = [
    Order { ..order("A"), glass: ["4 clear", "4 clear", "4 Clear"] },
    Order { ..order("B"), glass: ["4 clear ", "4 clear", "4 clear"] },
  ]

  rig = Rig.loaded(line_with_furnaces(1, 4), orders)
  expect rig.loads() == ["f2 A/2#1 B/2#1 B/3#1"] and rig.factory.glass[pane("A", 0)].at == "f1"
}

test "abandoning an order leaves the rest of each load running" {
  var rig = Rig.loaded(Line { ..line_with_furnaces(4, 4), remakes: 0 })
  rig.tell(rig.factory.break_pane(pane("B", 0)))
  expect rig.factory.abandoned == ["B"]
  expect rig.running() == "f1 A/1#1, f1 C/1#1, f2 A/2#1, f2 C/2#1"
  while not rig.sequencer.is_over() { rig.tell(rig.factory.finish(0)) }
  expect rig.factory.assembled == ["A", "C"]
}

test "a silent furnace goes offline once, and loses only its unreported panes" {
  line = Line { ..line_with_furnaces(6, 1), retries: 1 }
  var rig = Rig.loaded(line, [order("A", 3), order("B", 3)])
  rig.tell(:stop)
  rig.wait(9m)
  for _ in 0..3 { rig.finish("f1") }
  rig.wait(1m)
  expect rig.factory.retried.map(job => job.pane) == [pane("B", 0), pane("B", 1), pane("B", 2)]

  commands = rig.sequencer.advance(rig.now + 10m)
  scraps = List.filled_by(3, index => scrap(pane("B", index)))
  expect commands == [offline(f1)] + scraps
  expect rig.sequencer.floor().open["B"].panes.all(each => each == Pane { attempt: 2 })
  expect rig.sequencer.is_over()

  // Two finished panes are still in the furnace, and they're used although it stays offline.
  for command in commands { rig.factory.obey(command) }
  expect rig.factory.count_at("f1") == 2
  rig.restart()
  while not rig.sequencer.is_over() { rig.tell(rig.factory.finish(0)) }
  expect rig.factory.assembled.size == 2 and rig.loads().size == 1
}

test "a load with a pane done keeps its furnace online, in whatever order the reports come" {
  var rig = Rig.loaded(Line { ..line_with_furnaces(4, 4), breakages_in_a_row: 1 })
  good = each(0..3)
  for turn in 0..3 {
    left = rig.factory.jobs.filter(job => job.machine == "f1")
    id = left[each(0..left.size)].pane
    index = rig.factory.jobs.find_where(job => job.pane == id) else panic("it's running")
    report = if turn == good { rig.factory.finish(index) } else { rig.factory.break_pane(id) }
    expect rig.sequencer.receive(report) == :accepted
    rig.advance()
  }

  expect rig.factory.offline.is_empty() and streak(rig, "f1") == 0
}

fn streak(rig: Rig, machine: Str) -> Int { rig.sequencer.health.breakages.get(machine) else 0 }

test "a success only covers its own load, and only in this run" {
  var rig = Rig.loaded(Line { ..line_with_furnaces(2, 4), breakages_in_a_row: 1 })
  success = rig.factory.finish(0)
  rig.tell(success)
  if each(true, false) {
    rig.tell(rig.factory.break_pane(pane("B", 0)))
    expect rig.factory.offline.is_empty() and rig.loads()[2] == "f1 C/1#1"
    rig.tell(success)
    rig.tell(rig.factory.break_pane(pane("C", 0)))
  } else {
    rig.restart()
    rig.tell(success)
    rig.tell(rig.factory.break_pane(pane("B", 0)))
  }

  expect rig.factory.offline == ["f1"]
}

test "breakages add up across loads, and are only judged at a load's last pane" {
  var line = line_with_furnaces(2, 4)
  is_last_furnace = each(true, false)
  if is_last_furnace {
    line.machines = line.machines.filter(each => each.name != "f2")
  }

  var rig = Rig.loaded(line, [order("A", 3), order("B", 3)])
  if not is_last_furnace { expect rig.loads()[1] == "f2 A/3#1 B/1#1 B/2#1 B/3#1" }
  for count in 1..=4 {
    if not rig.factory.jobs.any(job => job.machine == "f1") {
      for machine in ["c0", "c1"] { _ = rig.sequencer.receive(rig.report_done(machine)) }
      rig.advance()
    }

    job = copy (rig.factory.jobs.first_where(job => job.machine == "f1") else panic("it's loaded"))
    all_four = Streak { machine_id: f1, panes: 4 }
    verdict: Verdict = if is_last_furnace {
      :kept_online(all_four)
    } else {
      :taken_offline(all_four)
    }

    receipt = rig.sequencer.receive(rig.factory.break_pane(job.pane))
    expect receipt == if count < 4 { :accepted } else { :judged(verdict) }
    rig.advance()
  }
}

test "a pane that's scrapped with its order has left its load" {
  line = Line { ..line_with_furnaces(2, 4), remakes: 0, breakages_in_a_row: 1 }
  var rig = Rig.loaded(line)
  rig.tell(rig.factory.break_pane(pane("A", 1)))
  rig.tell(done(f1, pane("A", 0)))
  rig.tell(rig.factory.break_pane(pane("B", 0)))
  expect rig.factory.offline == ["f1"]
}

test "a breakage that ends its load by abandoning its order has the furnace judged" {
  line = Line { ..line_with_furnaces(2, 4), remakes: each(0, 1), breakages_in_a_row: each(1, 2) }
  var rig = Rig.loaded(line, [order("A")])
  rig.tell(rig.factory.break_pane(pane("A", each(0, 1))))
  is_abandoned = line.remakes == 0
  expect rig.factory.abandoned.has("A") == is_abandoned
  expect rig.factory.offline.has("f1") == (is_abandoned and line.breakages_in_a_row == 1)
  expect streak(rig, "f1") == 1 and (rig.sequencer.next_deadline() is none) == is_abandoned
}

test "a furnace isn't judged if its load ends with an order that's abandoned for a loss elsewhere" {
  line = Line { ..line_with_furnaces(2, 4), remakes: 0, breakages_in_a_row: 1 }
  var rig = Rig.loaded(line)
  for id in [pane("A", 0), pane("B", 1)] { rig.tell(rig.factory.break_pane(id)) }
  expect rig.factory.abandoned == ["A", "B"] and rig.factory.offline.is_empty()
  expect streak(rig, "f1") == 1 and rig.running() == "f1 C/1#1, f2 C/2#1"
}

test "with no remakes, a furnace that breaks everything goes offline, and spares the other orders" {
  line = Line { ..line_with_furnaces(6, 4), remakes: 0 }
  var rig = Rig.loaded(line, List.filled_by(60, n => order("U{n}")))
  while not rig.sequencer.is_over() {
    job = copy rig.factory.jobs[0]
    rig.tell(
      if job.machine == "f1" { rig.factory.break_pane(job.pane) } else { rig.factory.finish(0) }
    )
  }

  expect rig.factory.offline == ["f1"] and rig.factory.abandoned == ["U0", "U1", "U2"]
}

// Plays a day of 300 units, and returns the size of each load.
fn loads_for_300_units(line: Line) -> List<Int> {
  orders = List.filled_by(300, n => {
    Order { ..order("U{n}"), glass: copy three_kinds[..if n % 3 == 0 { 3 } else { 2 }] }
  })

  var rig = Rig(line, orders)
  while not rig.sequencer.is_over() {
    // The cutter and the washer are quick, so they catch up during each cycle.
    index = rig.factory.jobs.find_where(job => job.stage is not :tempering) else 0
    rig.tell(rig.factory.finish(index))
  }

  rig.factory.expect_day_done()
  rig.factory.fired.map(fire => fire.panes.size)
}

const roomy_racks = Racks { cut: 24, tempered: 12, assembly: 40 }

test "with loads of 12, one furnace on a 200-second cycle tempers 300 units in under six hours" {
  machines = configured([cutter, furnace, washer], [("furnace", 12)])
  expect 200s * loads_for_300_units(Line { machines, racks: roomy_racks }).size < 6h
}

test "two furnaces of 12 that wait for 8 only fire short loads for the day's last panes" {
  furnaces = ["f1", "f2"].map(name => {
    Machine { name, stage: :tempering, panes_per_load: 12, smallest_load: 8 }
  })

  machines = configured([cutter, washer]) + furnaces
  loads = loads_for_300_units(Line { machines, racks: roomy_racks })
  expect loads.sum() == 700 and loads[..loads.size - three_kinds.size].all(size => size >= 8)
}

const three_kinds: List<Name> = ["4 clear", "4 low-e", "6 clear"]

// A/1 is the only satin pane.
fn orders_with_satin() -> List<Order> {
  var orders = copy abc
  orders[0].glass = ["4 satin", "4 low-e"]
  orders
}

test "a furnace passes over each glass that can't make its smallest load, and the next chooses" {
  rig = Rig.loaded(
    line_with_smallest_loads([4, 3, 1], cutters: 6),
    orders_with_satin() + [order("D")],
  )
  expect rig.loads() == ["f2 A/2#1 B/2#1 C/2#1", "f3 A/1#1"]
}

test "a furnace is loaded as soon as its smallest load has been cut" {
  var rig = Rig(line_with_smallest_loads([3], cutters: 6), [order("A"), order("B")])
  for machine in ["c1", "c4"] { rig.finish(machine) }
  expect rig.loads().is_empty()
  rig.finish("c2")
  expect rig.loads() == ["f1 A/1#1 A/2#1 B/2#1"]
}

test "a stalled line gets one short load at a time, the oldest first, in its first furnace" {
  var rig = Rig.loaded(line_with_smallest_loads([4, 4], cutters: 6), orders_with_satin())
  rig.finish("f1")
  expect rig.loads() == ["f1 A/1#1"] and rig.running() == "w1 A/1#1"
  while not rig.sequencer.is_over() { rig.tell(rig.factory.finish(0)) }
  expect rig.loads()[1..] == ["f1 A/2#1 B/2#1 C/2#1", "f1 B/1#1 C/1#1"]
  expect rig.factory.assembled == ["A", "B", "C"]
}

test "every order is made, even if a rack is too small ever to gather a smallest load" {
  racks = Racks { cut: each(1, 3, 6), tempered: 1, assembly: each(2, 8) }
  var rig =
    Rig(Line { ..line_with_smallest_loads([4], cutters: each(1, 6)), racks }, orders_with_satin())
  while not rig.sequencer.is_over() { rig.tell(rig.factory.finish(0)) }
  expect rig.factory.assembled.sorted() == ["A", "B", "C"]
}

test "a short load doesn't wait for an offline furnace that would have taken it" {
  var rig =
    Rig.loaded(Line { ..line_with_smallest_loads([1, 4], cutters: 6), retries: 0 }, [order("A")])
  rig.wait(10m)
  for machine in ["c1", "c2"] { rig.finish(machine) }
  expect rig.factory.offline == ["f1"] and rig.loads() == ["f1 A/1#1 A/2#1", "f2 A/1#2 A/2#2"]
}

test "a furnace goes on waiting while the line waits for a cutter to be ready" {
  var rig = Rig(Line { ..line_with_smallest_loads([2]), retries: 0 }, [order("A")])
  rig.finish("c1")
  rig.wait(10m)
  expect rig.factory.offline == ["c1"] and rig.running() == ""
  rig.tell(rig.factory.repair("c1"))
  rig.finish("c1")
  expect rig.loads() == ["f1 A/1#1 A/2#2"]
}

test "a short load waits for a furnace and a washer, but for a cutter only if glass is uncut" {
  line = line_with_smallest_loads([4])
  down = ["c1", "f1", "w1"].filter(_ => each(true, false)).map(name => copy name)
  is_queued = each(true, false)
  is_waiting = each(true, false)

  // The assembly rack has no room for B, so even an online cutter leaves it waiting.
  racks = Racks { ..line.racks, assembly: 2 }
  open = [unit("A", [on_rack(:cut), if is_queued { Pane {} } else { on_rack(:cut) }])]
  record = Record { ..empty_record, open, offline: down }
  var sequencer = record.resume(Line { ..line, racks }, if is_waiting { [order("B")] } else { [] })
  is_fired = sequencer.advance(Clock.monotonic()).any(command => command is :fire(_))
  expect is_fired == match down {
    [] => not is_queued
    ["c1"] => not is_queued and not is_waiting
    else => false
  }
}

test "a stop starts no short load, and the next run does" {
  var rig = Rig(line_with_smallest_loads([4], cutters: 6), [order("A")])
  rig.tell(:stop)
  for machine in ["c1", "c2"] { rig.finish(machine) }
  expect rig.sequencer.is_over() and rig.loads().is_empty()
  rig.restart()
  expect rig.loads() == ["f1 A/1#1 A/2#1"]
}

// Without loads, no two panes have the same glass. With them, there are up to three kinds.
fn random_day(edit rng: random.Rng, has_loads: Bool) -> (Line, List<Order>) {
  var machines = List<Machine>(), orders = List<Order>()
  for stage in Stage.all {
    for n in 0..=rng.below(3) {
      panes_per_load = if has_loads and stage is :tempering { 1 + rng.below(4) } else { 1 }
      machines.push(Machine { name: "{stage.name}{n}", stage, panes_per_load })
    }
  }

  kinds = 1 + rng.below(3)
  cut = 1 + rng.below(if has_loads { 6 } else { 3 })
  racks = Racks { cut, tempered: 1 + rng.below(3), assembly: 2 + rng.below(6) }
  for n in 0..rng.below(9) {
    panes = min(2 + rng.below(2), racks.assembly)
    glass: List<Name> = List.filled_by(panes, index => {
      if has_loads { "glass {rng.below(kinds)}" } else { "glass {n}.{index}" }
    })

    orders.push(Order { id: "U{n}", width_mm: 100 + n, height_mm: 200 + n, glass })
  }

  line = Line {
    machines,
    racks,
    retries: rng.below(3),
    remakes: rng.below(4),
    breakages_in_a_row: 1 + rng.below(3),
  }

  (line, orders)
}

// Gives each furnace any smallest load that it may have, however small the racks are.
fn with_waits(line: Line, edit rng: random.Rng) -> Line {
  machines = line.machines.map(machine => {
    Machine { ..machine, smallest_load: 1 + rng.below(machine.panes_per_load) }
  })

  Line { ..line, machines }
}

fn Rig.any_machine(self, edit rng: random.Rng) -> Text {
  @factory.line.machines[rng.below(@factory.line.machines.size)].name
}

// One thing happens. A job that finishes may be any of those that are running.
fn Rig.random_event(edit self, edit rng: random.Rng) {
  if @factory.jobs.is_empty() {
    // The line may only stand still if a stage that it needs has no machine left.
    machine = @factory.line.machines.first_where(down => down.stage == @factory.missing_stage())
      else panic("the line has jammed")

    return @tell(@factory.repair(copy machine.name))
  }

  match rng.below(20) {
    0 => @tell(@factory.break_pane(@factory.glass.keys()[rng.below(@factory.glass.size)]))
    1..=3 => if rng.choice(@factory.reports) is some(repeat) { @tell(copy repeat) }
    4 => @wait(1m * rng.below(15))
    5 => @restart()
    6 => {
      @stop(edit rng)
      @restart()
    }
    7..=9 => @tell(@factory.break_pane(copy @factory.jobs[rng.below(@factory.jobs.size)].pane))
    10 => @tell(@factory.repair(@any_machine(edit rng)))
    else => @tell(@factory.finish(rng.below(@factory.jobs.size)))
  }
}

test "on any line, through breakages, silences, repeats, stops and restarts, every order ends" (
  seed: u64,
) {
  var rng = random.new(seed)
  (has_loads, has_waits) = each((false, false), (true, false), (true, true))
  (line, orders) = random_day(edit rng, has_loads)
  var rig = Rig(if has_waits { with_waits(line, edit rng) } else { line }, orders)
  while not rig.sequencer.is_over() { rig.random_event(edit rng) }
  rig.factory.expect_day_done()
}

test "when a whole stage falls silent for good, the day only stays unfinished if it's needed" (
  seed: u64,
) {
  var rng = random.new(seed)
  stage = each(Stage.all)
  (drawn, orders) = random_day(edit rng, has_loads: true)
  var rig = Rig(with_waits(Line { ..drawn, retries: 0, remakes: 0 }, edit rng), orders)

  // It's during the last few jobs that a stage may have nothing left to do.
  var answers_left = orders.sum(each => each.glass.size) - rng.below(4)
  while not rig.factory.jobs.is_empty() {
    if rig.factory.jobs.find_where(job => job.stage != stage or answers_left > 0) is some(index) {
      if rig.factory.jobs[index].stage == stage { answers_left -= 1 }
      rig.tell(rig.factory.finish(index))
    } else {
      rig.wait(10m)
    }
  }

  expect rig.sequencer.is_over() or rig.factory.missing_stage() == stage
}

test "at any stage, a machine that breaks every pane costs no order, and only a few panes" (
  seed: u64,
  stage: Stage,
) {
  var rng = random.new(seed)
  (has_loads, has_waits) = each((false, false), (true, false), (true, true))
  (sound, orders) = random_day(edit rng, has_loads)
  panes_per_load = if has_loads and stage is :tempering { 2 + rng.below(3) } else { 1 }
  var machines: List<Machine> = copy sound.machines
  machines.insert(rng.below(machines.size + 1), Machine { name: "bad", stage, panes_per_load })

  // One pane may take every breakage, so it needs that many remakes.
  line = Line { ..sound, machines, remakes: sound.breakages_in_a_row }
  var rig = Rig(if has_waits { with_waits(line, edit rng) } else { line }, orders)
  while not rig.sequencer.is_over() {
    job = copy rig.factory.jobs[rng.below(rig.factory.jobs.size)]
    if job.machine == "bad" {
      rig.tell(rig.factory.break_pane(job.pane))
    } else {
      rig.finish(job.machine)
    }
  }

  expect rig.factory.assembled.size == orders.size
  expect rig.factory.losses.values().sum() <= line.breakages_in_a_row + panes_per_load - 1
}

test "however many machines break every pane, each spoils only a few, and no order is lost" (
  seed: u64,
) {
  var rng = random.new(seed)
  (has_loads, has_waits) = each((false, false), (true, false), (true, true))
  (drawn, orders) = random_day(edit rng, has_loads)
  line = Line { ..drawn, remakes: 1000 }
  var rig = Rig(if has_waits { with_waits(line, edit rng) } else { line }, orders)
  var spoiled = Map<Text, Int>()
  for machine in line.machines {
    if rng.below(3) > 0 { spoiled[machine.name] = 0 }
  }

  while rng.choice(rig.factory.jobs) is some(chosen) {
    job = copy chosen
    if not spoiled.has(job.machine) {
      rig.finish(job.machine)
      continue
    }

    rig.tell(rig.factory.break_pane(job.pane))
    spoiled.increment(job.machine)
    expect line.machines.all(machine => {
      (spoiled.get(machine.name) else 0) < 2 * line.breakages_in_a_row + machine.panes_per_load
    })
  }

  for machine in copy rig.factory.offline { rig.tell(rig.factory.repair(machine)) }
  while not rig.sequencer.is_over() { rig.tell(rig.factory.finish(0)) }
  expect rig.factory.assembled.size == orders.size
}
