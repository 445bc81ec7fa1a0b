// The file that says where everything is when the sequencer isn't running.
import error
import io
import json { Json }
import ./floor { Closed, Floor, Place, Unit }
import ./line { Line }
import ./orders { Order }
import ./pane_id { Attempt }
import ./sequencer { Sequencer }

// Only a `stopped` record is sure to match the line. One that's `running` is from the start of a
// run that hasn't ended, and after `commands_lost` the last moves may not have been made.
pub type Status = running | stopped | commands_lost

pub data Record {
  status: Status,
  open: List<Unit>,
  closed: List<Closed>,
  waiting: List<Text>,  // The ids of the orders that haven't been started.
  offline: List<Text>,
}

pub Record is Json { is_saved = true }

// Reading a Record fills in a pane's missing fields with their defaults, which a saved type can't
// drop. So the file is also read as these types, which have none.
data WholePanes is Json { open: List<WholeUnit> }
data WholeUnit { panes: List<WholePane> }
data WholePane { attempt: Attempt, place: Place, is_done: Bool }

pub fn Record.of(sequencer: Sequencer, status: Status) -> Record {
  claim result.status == status
  claim result.open == sequencer.floor().open.values()
  claim result.closed == sequencer.floor().closed.values()
  claim result.offline == sequencer.health.offline.keys()

  Record {
    status,
    open: sequencer.floor().open.values(),
    closed: sequencer.floor().closed.values(),
    waiting: sequencer.waiting.map(order => order.id),
    offline: sequencer.health.offline.keys(),
  }
}

// Makes the state folder if it's missing, and keeps other runs out until the result is dropped.
pub fn lock_folder(folder: Path) -> io.Lock {
  io.make_folders(folder)
  io.lock("{folder}/", 0s) catch io.Error { reason: :busy, .. } {
    fail error.other("another sequencer is using {folder.display()}")
  }
}

// The bytes that a run found in the state folder, if any, so that it can be left just as it was.
pub type Found { file: List<u8>? }

pub fn Found.load(folder: Path) -> Found { Found { file: read_saved(folder) } }

// With no record yet, the line is empty.
pub fn Found.record(self) -> Record {
  saved = @file
    else return Record { status: :stopped, open: [], closed: [], waiting: [], offline: [] }
  decode(saved) catch e { fail error.other("record.json is damaged: {e}") }
}

pub fn Found.put_back(self, folder: Path) {
  if read_saved(folder) == @file { return }
  path: Path = "{folder}/record.json"
  if @file is some(saved) { io.save(path, saved) } else { io.remove(path) }
}

fn read_saved(folder: Path) -> List<u8>? {
  io.read("{folder}/record.json") catch io.Error { reason: :missing, .. } { none }
}

fn decode(saved: [u8]) -> Record {
  record = json.decode_strict<Record>(saved)
  _ = json.decode<WholePanes>(saved)
  record
}

// Goes on from this record, or fails if it can't be trusted or doesn't fit today's files.
pub fn Record.resume(self, line: Line, orders: [Order]) -> Sequencer {
  claim if succeeds {
    @status is :stopped
      and result.floor().racks == line.racks
      and result.floor().machines == line.machines
      and result.floor().open.values() == @open
      and result.floor().closed.values() == @closed
      and every name in @offline { result.health.offline.has(name) }
  }

  // None of today's orders is dropped. Each is waiting, or is the very one that the record has.
  claim if succeeds {
    every order in orders {
      result.waiting.items().has(order)
        or result.floor().open.get(order.id)?.order == order
        or result.floor().closed.get(order.id)?.order == order
    }
  }

  if @status is not :stopped {
    fail error.other("the last run didn't stop cleanly, so clear the line and remove record.json")
  }

  floor = Floor.restore(line.racks, line.machines, @open, @closed)
    else fail error.other("the panes in record.json don't fit on this line, or mix glass in a load")
  for unit in @open {
    for pane in unit.panes {
      if pane.place is :machine(machine_id) and not line.has(machine_id) {
        fail error.other("{machine_id.name} holds a pane, but isn't on this line")
      }
    }
  }

  // An order that the record knows isn't made again, so a reused id would lose the new order.
  for at, order in orders {
    // The proof is slow without this.
    invariant every seen in orders[..at] {
      not floor.knows(seen.id)
        or floor.open.get(seen.id)?.order == seen
        or floor.closed.get(seen.id)?.order == seen
    }

    recorded = floor.open.get(order.id)?.order else floor.closed.get(order.id)?.order
    if recorded is some(earlier) and earlier != order {
      fail error.other("record.json has a different order with the id {order.id}")
    }
  }

  Sequencer(line, orders, floor, @offline)
}

pub fn Record.text(self) -> Text { "{json.pretty(json.encode(self))}\n" }

pub fn Record.save(self, folder: Path) { io.save("{folder}/record.json", @text()) }
