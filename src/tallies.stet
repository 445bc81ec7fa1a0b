// Counts what each furnace that takes more than one pane has been fired with in this run.
import ./line { Machine }

pub type Tallies { pub readonly by_furnace: Map<Text, Tally> }  // In the line's order.
pub data Tally { loads: Int = 0, panes: Int = 0 }

pub fn Tallies.new(machines: [Machine]) -> Tallies {
  furnaces = machines.filter(machine => machine.panes_per_load > 1)
  Tallies { by_furnace: Map.of(furnaces, furnace => (furnace.name, Tally {})) }
}

// This does nothing for a machine that takes one pane at a time.
pub fn Tallies.add_load(edit self, name: Str, panes: Size) {
  edit tally = @by_furnace.get(name) else return
  tally.loads += 1
  tally.panes += panes
}
