// Values that several modules' tests share.
import ./floor { PaneId }
import ./line { LoadLimit, Machine, Station }
import ./orders { Order }

pub const cutter = Machine { name: "cutter", stage: :cutting }
pub const furnace = Machine { name: "furnace", stage: :tempering }
pub const washer = Machine { name: "washer", stage: :washing }

// Each machine takes one pane at a time, unless it's named in `limits`.
pub fn stations(machines: [Machine], limits: [(Str, LoadLimit)] = []) -> List<Station> {
  machines.map(machine => Station {
    name: machine.name,
    stage: machine.stage,
    panes_per_load: limits.first_where(((name, _)) => name == machine.name)?.1 else 1,
  })
}

pub fn order(id: Str, panes: Size = 2) -> Order {
  Order { id, width_mm: 600, height_mm: 900, glass: List.filled(panes, "4 clear") }
}

pub fn pane(order_id: Str, index: Size, attempt: Int = 1) -> PaneId {
  PaneId { order: order_id, index, attempt }
}
