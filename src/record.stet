// The file that says where everything is when the sequencer isn't running.
import io
import json { Json }
import ./floor { Closed, Unit }
import ./sequencer { Sequencer }

// Only a `stopped` record is sure to match the line. One that's `running` is from the start of a
// run that hasn't ended, and after `commands_lost` the last moves may not have been made.
pub type Status = running | stopped | commands_lost

pub data Record {
  status: Status,
  open: List<Unit>,
  closed: List<Closed>,
  waiting: List<Text>,  // The ids of the orders that haven't been started.
  offline: List<Text>,
}

pub Record is Json { is_saved = true }

pub fn Record.of(sequencer: Sequencer, status: Status) -> Record {
  Record {
    status,
    open: sequencer.floor.open.values(),
    closed: sequencer.floor.closed.values(),
    waiting: sequencer.waiting.map(order => order.id),
    offline: sequencer.offline.keys(),
  }
}

pub fn Record.text(self) -> Text { "{json.pretty(json.encode(self))}\n" }

pub fn Record.save(self, folder: Path) { io.save("{folder}/record.json", @text()) }
