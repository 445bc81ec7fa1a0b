// The layout of the factory's line, as the supervisor describes it in a file.
import json { Json }
import time

pub type Name = Text where not it.is_empty(), "can't be empty"

// Each rack follows one stage. Washed panes go on the assembly rack.
pub type Rack = cut | tempered | assembly

pub table Stage | rack_before: Rack? | rack_after: Rack {
  cutting       | none               | :cut
  tempering     | :cut               | :tempered
  washing       | :tempered          | :assembly
}

// Names a machine. The record keeps no more than this, so a machine's settings can change.
pub data MachineId { name: Name, stage: Stage }

pub type LoadLimit = Int where it >= 1, "must be at least 1"

// A machine with today's settings.
pub data Machine {
  name: Name,
  stage: Stage,
  panes_per_load: LoadLimit = 1,
  smallest_load: LoadLimit = 1,  // How many panes of one glass it waits for.
}
  where smallest_load == 1 or stage is :tempering, "smallest_load can only be above 1 on a furnace",
    panes_per_load == 1 or stage is :tempering, "panes_per_load can only be above 1 on a furnace",
    smallest_load <= panes_per_load, "smallest_load can't be above panes_per_load"

pub fn Machine.id(self) -> MachineId { MachineId { name: @name, stage: @stage } }

// How many panes the machine may hold.
pub fn load_limit(machines: [Machine], machine_id: MachineId) -> LoadLimit {
  claim result == limit_of(machines, machine_id)

  machine =
    machines.first_where(each => each.name == machine_id.name and each.stage == machine_id.stage)
  machine?.panes_per_load else 1
}

pub spec fn limit_of(machines: [Machine], machine_id: MachineId) -> Int {
  claim result >= 1

  at = machines.find_where(each => each.name == machine_id.name and each.stage == machine_id.stage)
    else return 1
  machines[at].panes_per_load
}

pub type Capacity = Size where it >= 1, "must be at least 1"
pub data Racks { cut: Capacity, tempered: Capacity, assembly: Capacity }

pub fn Racks.capacity(self, rack: Rack) -> Capacity {
  match rack {
    :cut => @cut
    :tempered => @tempered
    :assembly => @assembly
  }
}

pub type Machines = List<Machine>
  where Stage.all.all(stage => it.any(machine => machine.stage == stage)),
    "must have a machine for each of cutting, tempering and washing",
    Set.of(it.map(machine => machine.name)).size == it.size, "must have different names"

pub type BreakageLimit = Int where it >= 1, "must be at least 1"

pub data Line {
  machines: Machines,
  racks: Racks,
  timeout_seconds: time.Seconds = 10m,  // How long a machine has to report on a job.
  retries: Size = 2,  // How often a job is sent again before its machine is given up on.
  remakes: Size = 3,  // How often one pane is remade before its order is abandoned.
  breakages_in_a_row: BreakageLimit = 3,  // How many take a machine offline, unless it's the last.
} where timeout_seconds > 0s, "timeout_seconds must be above 0"

pub Line is Json

pub fn Line.has(self, machine_id: MachineId) -> Bool {
  claim result == any machine in @machines {
    machine.name == machine_id.name and machine.stage == machine_id.stage
  }

  @machines.any(machine => machine.id() == machine_id)
}
