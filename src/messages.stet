// What the sequencer and the machines say to each other. Each message is one line of JSON.
import json { Json }
import ./line { Name, Rack, Stage }
import ./pane_id { PaneId }

pub type Command =
  | start(Job)
  | fire(Fire)
  | retry(Job)
  | unload(Unload)
  | scrap(Scrap)
  | assemble(Assemble)
  | abandon(Abandon)
  | offline(Offline)
  | end

pub data Job {
  machine: Name,
  stage: Stage,
  pane: PaneId,
  glass: Text,
  width_mm: Int,
  height_mm: Int,
}

pub data Fire { machine: Text, panes: List<PaneId> }
pub data Unload { machine: Text, pane: PaneId, rack: Rack }
pub data Scrap { pane: PaneId }
pub data Assemble { order: Text, panes: List<PaneId> }
pub data Abandon { order: Text }
pub data Offline { machine: Text }

pub type Report = done(Done) | broke(Broke) | ready(Ready) | stop

pub data Done { machine: Text, pane: PaneId }
pub data Broke { pane: PaneId }
pub data Ready { machine: Text }

pub Report is Shown {
  fn text(self) -> LogLine {
    match self {
      :done(done) => "{done.machine} has finished {done.pane}"
      :broke(broke) => "{broke.pane} is broken"
      :ready(ready) => "{ready.machine} is ready"
      :stop => "stop"
    }
  }
}

pub Command is Json { tag = :member("type") }
pub Report is Json { tag = :member("type") }
