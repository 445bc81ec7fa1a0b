// The day's orders. Each is for one sealed unit.
import json { Json }
import ./line { Name }

pub type Millimeters = Int where it >= 1, "must be at least 1"

// The kind of glass for each of a unit's panes, from the outside in.
pub type Glazing = List<Name> where 2 <= it.size <= 3, "must list two or three panes"

pub data Order { id: Name, width_mm: Millimeters, height_mm: Millimeters, glass: Glazing }
pub Order is Json

pub data Orders { orders: List<Order> }
  where Set.of(orders.map(order => order.id)).size == orders.size, "two orders have the same id"

pub Orders is Json
