// A model of the real factory, for proofs only. Its glass moves by the commands alone, and it says
// which commands would do harm there.
part proofs/plant

import ./floor { Floor, Pane, Place, Unit, glass_at, has_left, is_within, occupancy, panes_at }
import ./line { Machine, MachineId, Racks, limit_of }
import ./messages { Command, Job }
import ./pane_id { PaneId }

pub spec data Plant {
  racks: Racks,
  machines: List<Machine>,
  glass: SpecMap<PaneId, Place>,  // Every piece that's in a machine or on a rack.
  unfired: List<PaneId>,  // The load that's being put in a furnace, in the order of its commands.
  scrapped: SpecSet<PaneId>,
  closed: SpecSet<Text>,  // The orders that were assembled or abandoned.
}

pub spec fn machine_id_of(job: Job) -> MachineId {
  MachineId { name: job.machine, stage: job.stage }
}

pub spec fn place_of(job: Job) -> Place { :machine(machine_id_of(job)) }

pub spec fn Plant.after(self, command: Command) -> Plant {
  match command {
    :start(job) => Plant {
      ..self,
      glass: @glass.with_entry(job.pane, place_of(job)),
      unfired: if limit_of(@machines, machine_id_of(job)) > 1 { @unfired + [job.pane] } else { [] },
    }
    :fire(_) => Plant { ..self, unfired: [] }
    :unload(unload) => Plant { ..self, glass: @glass.with_entry(unload.pane, :rack(unload.rack)) }
    :scrap(scrap) => Plant {
      ..self,
      glass: @glass.without(scrap.pane),
      scrapped: @scrapped.with_key(scrap.pane),
    }
    :assemble(assemble) => Plant {
      ..self,
      glass: @glass.filter((id, _) => not assemble.panes.has(id)),
      closed: @closed.with_key(assemble.order),
    }
    :abandon(abandon) => Plant { ..self, closed: @closed.with_key(abandon.order) }
    :retry(_) | :offline(_) | :end => self
  }
}

pub spec fn Plant.after_all(self, commands: [Command]) -> Plant {
  last = commands.last() else return self
  @after_all(commands[..commands.size - 1]).after(last)
}

// The command finds its glass where it expects to, and doesn't make anything twice.
pub spec fn Plant.allows(self, command: Command) -> Bool {
  @keeps_loads_whole(command) and match command {
    :start(job) => match job.stage {
      :cutting => @can_cut(job.pane)
      :tempering => @glass.get(job.pane) == Place.rack(:cut)
      :washing => @glass.get(job.pane) == Place.rack(:tempered)
    }
    :retry(job) => @glass.get(job.pane) == place_of(job)
    :unload(unload) => @glass.get(unload.pane) is some(:machine(machine_id))
      and machine_id.name == unload.machine
      and match unload.rack {
        :cut => machine_id.stage is :cutting
        :tempered => machine_id.stage is :tempering
        :assembly => machine_id.stage is :washing
      }
    :scrap(scrap) => @glass.has(scrap.pane)
    :assemble(assemble) => not @closed.has(assemble.order)
      and every index, id in assemble.panes {
        id.order == assemble.order and id.index == index and @glass.get(id) == Place.rack(:assembly)
      }
      and every id: PaneId {
        if @glass.has(id) and id.order == assemble.order { assemble.panes.has(id) }
      }
    :abandon(abandon) => not @closed.has(abandon.order) and every id: PaneId {
      if @glass.has(id) { id.order != abandon.order }
    }
    :fire(_) | :offline(_) | :end => true
  }
}

// A load goes into an empty machine. A furnace's is fired once, straight after its last pane, and
// nothing joins it then.
pub spec fn Plant.keeps_loads_whole(self, command: Command) -> Bool {
  match command {
    :start(job) => every id: PaneId { (@glass.get(id) == place_of(job)) == @unfired.has(id) }
    :fire(fire) => fire.panes == @unfired and not @unfired.is_empty() and every id in fire.panes {
      @glass.get(id) is some(:machine(machine_id)) and machine_id.name == fire.machine
    }
    else => @unfired.is_empty()
  }
}

// No label is cut twice, and a unit never has two pieces of glass for one position.
pub spec fn Plant.can_cut(self, id: PaneId) -> Bool {
  not @scrapped.has(id) and not @closed.has(id.order) and every other: PaneId {
    if @glass.has(other) { other.order != id.order or other.index != id.index }
  }
}

// No rack is over its capacity, and no machine is over its limit.
pub spec fn Plant.is_within_capacity(self) -> Bool {
  every place: Place {
    is_within(@racks, @machines, place, @glass.entry_list().count(entry => entry.value == place))
  }
}

// Each command is allowed when its turn comes, and leaves every rack within its capacity.
pub spec fn Plant.can_follow(self, commands: [Command]) -> Bool {
  last = commands.last() else return true
  earlier = commands[..commands.size - 1]
  @can_follow(earlier)
    and @after_all(earlier).allows(last)
    and @after_all(commands).is_within_capacity()
}

// The floor's account lists every piece of glass in the plant, at its true place, and no other.
// No load is waiting to be fired.
pub spec fn Plant.matches(self, floor: Floor) -> Bool {
  @racks == floor.racks
    and @machines == floor.machines
    and @unfired.is_empty()
    and every id: PaneId { @glass.get(id) == glass_at(floor, id) }
    and every id: PaneId {
      if @scrapped.has(id) { has_left(floor, id) }
    }
    and every order: Text { @closed.has(order) == floor.closed.has(order) }
}

// The plant that a floor describes. A run takes it on trust that the real one starts out so.
pub spec fn plant_of(floor: Floor) -> Plant {
  claim result.matches(floor)

  Plant {
    racks: floor.racks,
    machines: floor.machines,
    glass: glass_of(floor, ids_of(floor.open.values())),
    unfired: [],
    scrapped: SpecSet(),
    closed: SpecSet.of(floor.closed.keys()),
  }
}
