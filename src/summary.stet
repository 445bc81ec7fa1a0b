// How the day's orders stand, as the supervisor is told at the end of a run.
import io
import ./floor { Floor, Outcome }
import ./orders { Order }
import ./sequencer { Sequencer }
import ./tallies { Tallies }

// Which orders a run answers for: those in the file, those that were carried over unfinished, and
// any earlier unit that's first reported damaged during the run.
pub type Scope { order_ids: Set<Text>, damaged_before: Set<Text> }

// `floor` is as the run found it.
pub fn Scope.new(floor: Floor, orders: [Order]) -> Scope {
  var scope = Scope { order_ids: Set.of(floor.open.keys()), damaged_before: Set() }
  for order in orders { scope.order_ids.add(order.id) }
  for id, closed in floor.closed {
    if closed.outcome is :damaged { scope.damaged_before.add(id) }
  }

  scope
}

fn Scope.covers(self, id: Str, outcome: Outcome) -> Bool {
  @order_ids.has(id) or (outcome is :damaged and not @damaged_before.has(id))
}

pub type Summary { tallies: Tallies, outcomes: List<Outcome>, unfinished: Int }

pub fn Summary.of(sequencer: Sequencer, scope: Scope) -> Summary {
  Summary {
    tallies: sequencer.tallies,
    outcomes: sequencer.floor().closed.filter_map((id, closed) => {
      if scope.covers(id, closed.outcome) { closed.outcome } else { none }
    }),
    unfinished: sequencer.waiting.size + sequencer.floor().open.size,
  }
}

pub fn Summary.has_lost_orders(self) -> Bool { @outcomes.any(each => each is not :assembled) }

pub fn Summary.log(self) {
  for furnace, tally in @tallies.by_furnace {
    Log.line("{furnace} was fired with {tally.loads} load(s) and {tally.panes} pane(s)")
  }

  counts = Outcome.all.map(outcome => "{@outcomes.count(each => each == outcome)} {outcome.name}")
  io.print_error("{counts.join(", ")}, {@unfinished} unfinished")
}
