// Makes each move on the floor, and writes the command for it in the same step. No other module
// writes a command that moves glass, so the scheduler can't put the two out of step.
part proofs/dispatcher

import ./floor {
  Floor, Loss, Place, glass_at, is_load_for, is_loaded, keeps_other_orders, nothing_at,
}
import ./line { MachineId, limit_of, load_limit }
import ./messages { Abandon, Assemble, Command, Fire, Job, Offline, Scrap, Unload }
import ./orders { Order }
import ./pane_id { PaneId }
import ./plant {
  Plant, has_no_more_at, machine_id_of, no_more_than_floor, part_is_within_capacity, plant_of,
}

pub type Dispatcher {
  pub readonly floor: Floor,
  pub readonly commands: List<Command> = [],  // Those that haven't been taken yet.
  pub readonly plant: ProofOnly<Plant>,       // The real line, after the commands that were taken.
}
  // The real line can follow the commands, and is then just as the floor says.
  claim @plant.can_follow(@commands)
  claim @plant.after_all(@commands).matches(@floor)

  claim every method except [take_commands] { identical(@plant, old @plant) }

pub fn Dispatcher.new(floor: Floor) -> Dispatcher {
  claim result.plant.matches(floor)

  Dispatcher { floor, plant: proof_only(plant_of(floor)) }
}

// The commands have to be carried out in this order.
pub fn Dispatcher.take_commands(edit self) -> List<Command> {
  claim (old @plant).can_follow(result) and identical(@plant, (old @plant).after_all(result))
  claim @plant.matches(@floor)

  @plant = proof_only(@plant.after_all(@commands))
  replace(edit @commands, [])
}

pub fn Dispatcher.admit(edit self, order: Order) -> Bool { @floor.admit(order) }

// Starts each pane of the load. A furnace that takes more than one pane is then fired.
pub fn Dispatcher.start(edit self, load: [PaneId], machine_id: MachineId) -> Bool {
  spec first = (old @commands).size
  claim if result {
    every at, id in load {
      @commands.get(first + at) is some(:start(sent)) and is_job_for(sent, id, machine_id, @floor)
    }
  }

  if not @floor.start(load, machine_id) { return false }
  proof nothing_at(old @floor, :machine(machine_id))
  spec before = @plant.after_all(@commands)
  for at, id in load {
    invariant @plant.can_follow(@commands)
    invariant has_started(before, @plant.after_all(@commands), load[..at], machine_id)
    invariant @commands.size == first + at and every done in 0..at {
      @commands[first + done] is :start(sent) and is_job_for(sent, load[done], machine_id, @floor)
    }

    next = job(@floor.open[id.order].order, id, machine_id)
    proof add_start(@plant, @commands, before, old @floor, @floor, load, at, next)
    @commands.push(:start(next))
  }

  proof start_matches(before, @plant.after_all(@commands), old @floor, @floor, load, machine_id)
  if load_limit(@floor.machines, machine_id) > 1 {
    command: Command = :fire(Fire { machine: machine_id.name, panes: load })
    proof add_command(@plant, @commands, command, @floor)
    @commands.push(command)
  }

  true
}

// Sends the pane's job again. Returns false if no machine is working on it.
pub fn Dispatcher.retry(edit self, id: PaneId) -> Bool {
  claim if result {
    @floor.pane(id)?.place is some(:machine(machine_id))
      and @commands.last() is some(:retry(sent))
      and is_job_for(sent, id, machine_id, @floor)
  }

  pane = @floor.pane(id) else return false
  :machine(machine_id) = pane.place else return false
  if pane.is_done { return false }
  command: Command = :retry(job(@floor.open[id.order].order, id, machine_id))
  proof add_command(@plant, @commands, command, @floor)
  @commands.push(command)
  true
}

pub fn Dispatcher.finish(edit self, id: PaneId, machine_id: MachineId) -> Bool {
  @floor.finish(id, machine_id)
}

pub fn Dispatcher.unload(edit self, id: PaneId) -> Bool {
  some(:machine(machine_id)) = @floor.pane(id)?.place else return false
  rack = @floor.unload(id) else return false
  command: Command = :unload(Unload { machine: machine_id.name, pane: id, rack })
  proof add_command(@plant, @commands, command, @floor)
  @commands.push(command)
  true
}

pub fn Dispatcher.assemble(edit self, order_id: Str) -> Bool {
  claim if result {
    @commands.last() is some(:assemble(sent))
      and sent.order == order_id
      and sent.panes.size == (old @floor).open.get(order_id)?.order.glass.size
  }

  panes = @floor.assemble(order_id) else return false
  command: Command = :assemble(Assemble { order: order_id, panes })
  proof add_command(@plant, @commands, command, @floor)
  @commands.push(command)
  true
}

pub fn Dispatcher.lose(edit self, id: PaneId, remakes: Size) -> Loss {
  loss = @floor.lose(id, remakes)
  match loss {
    :ignored | :damaged => {}
    :remade => {
      proof add_command(@plant, @commands, :scrap(Scrap { pane: id }), @floor)
      @commands.push(:scrap(Scrap { pane: id }))
    }
    :abandoned(scrapped) => {
      spec before = @plant.after_all(@commands)
      for at, pane in scrapped {
        invariant @plant.can_follow(@commands)
        invariant has_scrapped(before, @plant.after_all(@commands), scrapped[..at])

        proof add_scrap(@plant, @commands, before, old @floor, scrapped[..at], pane)
        @commands.push(:scrap(Scrap { pane }))
      }

      proof abandon_matches(
        before,
        @plant.after_all(@commands),
        old @floor,
        @floor,
        id.order,
        scrapped,
      )
      proof add_command(@plant, @commands, :abandon(Abandon { order: id.order }), @floor)
      @commands.push(:abandon(Abandon { order: id.order }))
    }
  }

  loss
}

pub fn Dispatcher.announce_offline(edit self, name: Str) {
  command: Command = :offline(Offline { machine: name })
  proof add_command(@plant, @commands, command, @floor)
  @commands.push(command)
}

fn job(order: Order, pane: PaneId, machine_id: MachineId) -> Job {
  Job {
    machine: machine_id.name,
    stage: machine_id.stage,
    pane,
    glass: order.glass[pane.index],
    width_mm: order.width_mm,
    height_mm: order.height_mm,
  }
}

// The job has the size and the kind of glass that were ordered for this pane.
spec fn is_job_for(job: Job, id: PaneId, machine_id: MachineId, floor: Floor) -> Bool {
  (job.pane, job.machine, job.stage) == (id, machine_id.name, machine_id.stage)
    and floor.open.get(id.order) is some(unit)
    and (job.width_mm, job.height_mm) == (unit.order.width_mm, unit.order.height_mm)
    and unit.order.glass.get(id.index) == job.glass
}
