// Values that several modules' tests share.
import ./floor { Closed, Pane, Unit }
import ./line { Line, LoadLimit, Machine, MachineId, Rack, Racks }
import ./messages { Abandon, Broke, Command, Done, Job, Offline, Ready, Report, Scrap, Unload }
import ./orders { Order }
import ./pane_id { PaneId }
import ./record { Record }

pub const cutter = MachineId { name: "cutter", stage: :cutting }
pub const furnace = MachineId { name: "furnace", stage: :tempering }
pub const washer = MachineId { name: "washer", stage: :washing }

// These are for lines that may have several machines at a stage.
pub const c1 = MachineId { name: "c1", stage: :cutting }
pub const c2 = MachineId { name: "c2", stage: :cutting }
pub const f1 = MachineId { name: "f1", stage: :tempering }
pub const f2 = MachineId { name: "f2", stage: :tempering }
pub const w1 = MachineId { name: "w1", stage: :washing }

// Each machine takes one pane at a time, unless it's named in `limits`.
pub fn configured(machine_ids: [MachineId], limits: [(Str, LoadLimit)] = []) -> List<Machine> {
  machine_ids.map(machine_id => Machine {
    name: machine_id.name,
    stage: machine_id.stage,
    panes_per_load: limits.first_where(((name, _)) => name == machine_id.name)?.1 else 1,
  })
}

pub const one_of_each = Line {
  machines: configured([c1, f1, w1]),
  racks: Racks { cut: 2, tempered: 2, assembly: 5 },
}

pub const two_cutters = Line { ..one_of_each, machines: configured([c1, c2, f1, w1]) }

// f1 takes up to four panes, and f2 one.
pub const two_furnaces = Line {
  machines: configured([c1, f1, f2, w1], [("f1", 4)]),
  racks: Racks { cut: 4, tempered: 2, assembly: 8 },
}

// Cutters from c1 up, a furnace from f1 up for each smallest load, and w1.
pub fn line_with_smallest_loads(
  smallest: [Int],
  cutters: Size = 1,
  panes_per_load: Int = 4,
) -> Line {
  var machines = configured(List.filled_by(cutters, n => MachineId { ..c1, name: "c{n + 1}" }))
  for n, smallest_load in smallest {
    machines.push(Machine { name: "f{n + 1}", stage: :tempering, panes_per_load, smallest_load })
  }

  Line { machines: machines + configured([w1]), racks: Racks { cut: 6, tempered: 2, assembly: 8 } }
}

pub fn order(id: Str, panes: Size = 2) -> Order {
  Order { id, width_mm: 600, height_mm: 900, glass: List.filled(panes, "4 clear") }
}

// A, B and C differ in size. Each has a clear pane and then a low-e one.
pub const abc: List<Order> = [
  Order { id: "A", width_mm: 600, height_mm: 900, glass: ["4 clear", "4 low-e"] },
  Order { id: "B", width_mm: 450, height_mm: 1200, glass: ["4 clear", "4 low-e"] },
  Order { id: "C", width_mm: 800, height_mm: 800, glass: ["4 clear", "4 low-e"] },
]

pub const clear_abc: List<Order> = abc.map(each => Order { ..each, glass: ["4 clear", "4 clear"] })

pub fn pane(order_id: Str, index: Size, attempt: Int = 1) -> PaneId {
  PaneId { order: order_id, index, attempt }
}

// These are named for their labels, so pane_a2 is A/2#1.
pub const pane_a1 = pane("A", 0)
pub const pane_a2 = pane("A", 1)
pub const pane_a3 = pane("A", 2)
pub const pane_b1 = pane("B", 0)
pub const pane_b2 = pane("B", 1)
pub const pane_c1 = pane("C", 0)

pub fn inside(machine_id: MachineId, is_done: Bool = false) -> Pane {
  Pane { attempt: 1, place: :machine(machine_id), is_done }
}

pub fn on_rack(rack: Rack) -> Pane { Pane { attempt: 1, place: :rack(rack), is_done: false } }

// An open order of clear glass.
pub fn unit(id: Str, panes: [Pane]) -> Unit { Unit { order: order(id, panes.size), panes } }

// A closed order of two clear panes, neither of which was remade.
pub fn assembled(id: Str) -> Closed {
  Closed { order: order(id), outcome: :assembled, panes: [pane(id, 0), pane(id, 1)] }
}

pub const empty_record = Record { status: :stopped, open: [], closed: [], waiting: [], offline: [] }

pub const clear_panes: List<PaneId> = [pane_a1, pane_b1, pane_c1]

// Each unit's clear pane is in f1, and its other one hasn't been cut.
pub fn loaded_record() -> Record {
  open = abc.map(ordered => Unit { order: ordered, panes: [inside(f1), Pane {}] })
  Record { ..empty_record, open }
}

pub fn done(machine_id: MachineId, id: PaneId) -> Report {
  :done(Done { machine: machine_id.name, pane: id })
}

pub fn broke(id: PaneId) -> Report { :broke(Broke { pane: id }) }

pub fn ready(machine_id: MachineId) -> Report { :ready(Ready { machine: machine_id.name }) }

// The job has the size and the glass that these orders give the pane.
pub fn retry(machine_id: MachineId, id: PaneId, orders: [Order] = clear_abc) -> Command {
  ordered = orders.first_where(each => each.id == id.order) else panic("an unknown order")
  :retry(Job {
    machine: machine_id.name,
    stage: machine_id.stage,
    pane: id,
    glass: ordered.glass[id.index],
    width_mm: ordered.width_mm,
    height_mm: ordered.height_mm,
  })
}

pub fn unload(machine_id: MachineId, id: PaneId, rack: Rack) -> Command {
  :unload(Unload { machine: machine_id.name, pane: id, rack })
}

pub fn scrap(id: PaneId) -> Command { :scrap(Scrap { pane: id }) }

pub fn abandon(order_id: Str) -> Command { :abandon(Abandon { order: order_id }) }

pub fn offline(machine_id: MachineId) -> Command { :offline(Offline { machine: machine_id.name }) }
