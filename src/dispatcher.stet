// Makes each move on the floor, and writes the command for it in the same step. No other module
// writes a command that moves glass, so the scheduler can't put the two out of step.
import ./floor { Floor, Loss, PaneId }
import ./line { Machine }
import ./messages { Abandon, Assemble, Command, Job, Offline, Scrap, Unload }
import ./orders { Order }

pub type Dispatcher {
  pub readonly floor: Floor,
  pub readonly commands: List<Command> = [],  // Those that haven't been taken yet.
}

pub fn Dispatcher.new(floor: Floor) -> Dispatcher { Dispatcher { floor } }

// The commands have to be carried out in this order.
pub fn Dispatcher.take_commands(edit self) -> List<Command> { replace(edit @commands, []) }

pub fn Dispatcher.admit(edit self, order: Order) -> Bool { @floor.admit(order) }

pub fn Dispatcher.start(edit self, id: PaneId, machine: Machine) -> Bool {
  if not @floor.start(id, machine) { return false }
  @commands.push(:start(job(@floor.open[id.order].order, id, machine)))
  true
}

// Sends the pane's job again. Returns false if no machine is working on it.
pub fn Dispatcher.retry(edit self, id: PaneId) -> Bool {
  pane = @floor.pane(id) else return false
  :machine(machine) = pane.place else return false
  if pane.is_done { return false }
  @commands.push(:retry(job(@floor.open[id.order].order, id, machine)))
  true
}

pub fn Dispatcher.finish(edit self, id: PaneId, machine: Machine) -> Bool {
  @floor.finish(id, machine)
}

pub fn Dispatcher.unload(edit self, id: PaneId) -> Bool {
  some(:machine(machine)) = @floor.pane(id)?.place else return false
  rack = @floor.unload(id) else return false
  @commands.push(:unload(Unload { machine: machine.name, pane: id, rack }))
  true
}

pub fn Dispatcher.assemble(edit self, order_id: Str) -> Bool {
  panes = @floor.assemble(order_id) else return false
  @commands.push(:assemble(Assemble { order: order_id, panes }))
  true
}

pub fn Dispatcher.lose(edit self, id: PaneId, remakes: Size) -> Loss {
  loss = @floor.lose(id, remakes)
  match loss {
    :ignored | :damaged => {}
    :remade => @commands.push(:scrap(Scrap { pane: id }))
    :abandoned(scrapped) => {
      for pane in scrapped { @commands.push(:scrap(Scrap { pane })) }
      @commands.push(:abandon(Abandon { order: id.order }))
    }
  }

  loss
}

pub fn Dispatcher.announce_offline(edit self, machine: Str) {
  @commands.push(:offline(Offline { machine }))
}

fn job(order: Order, pane: PaneId, machine: Machine) -> Job {
  Job {
    machine: machine.name,
    stage: machine.stage,
    pane,
    glass: order.glass[pane.index],
    width_mm: order.width_mm,
    height_mm: order.height_mm,
  }
}
