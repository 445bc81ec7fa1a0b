import ./samples { pane }

test "a command is one line of JSON" {
  expect json.encode(Command.unload(Unload { machine: "c\n1", pane: pane("A", 1, 3), rack: :cut }))
    == `{"type":"unload","machine":"c\n1","pane":"A/2#3","rack":"cut"}`
  expect json.encode(Command.end) == `{"type":"end"}`
}

test "each message has the fields that README.md gives" {
  id = pane("A", 1, 3)
  job = Job { machine: "m", stage: :tempering, pane: id, glass: "g", width_mm: 6, height_mm: 9 }
  fields = `"machine":"m","stage":"tempering","pane":"A/2#3","glass":"g","width_mm":6,"height_mm":9`
  commands: List<(Command, Text)> = [
    (:start(job), `{"type":"start",` + fields + "}"),
    (:retry(job), `{"type":"retry",` + fields + "}"),
    (
      :fire(Fire { machine: "m", panes: [id, pane("B", 0)] }),
      `{"type":"fire","machine":"m","panes":["A/2#3","B/1#1"]}`,
    ),
    (:scrap(Scrap { pane: id }), `{"type":"scrap","pane":"A/2#3"}`),
    (
      :assemble(Assemble { order: "A", panes: [pane("A", 0), id] }),
      `{"type":"assemble","order":"A","panes":["A/1#1","A/2#3"]}`,
    ),
    (:abandon(Abandon { order: "A" }), `{"type":"abandon","order":"A"}`),
    (:offline(Offline { machine: "m" }), `{"type":"offline","machine":"m"}`),
  ]

  for (command, text) in commands { expect json.encode(command) == text }

  reports: List<(Text, Report)> = [
    (`{"type":"done","machine":"m","pane":"A/2#3"}`, :done(Done { machine: "m", pane: id })),
    (`{"type":"broke","pane":"A/2#3"}`, :broke(Broke { pane: id })),
    (`{"type":"ready","machine":"m"}`, :ready(Ready { machine: "m" })),
    (`{"type":"stop"}`, :stop),
  ]

  for (text, report) in reports { expect json.decode<Report>(text) == report }
}

test "a report may have fields that the sequencer doesn't need" {
  expect json.decode<Report>(`{"type":"broke","machine":"c","pane":"A/1#2"}`)
    == :broke(Broke { pane: pane("A", 0, 2) })
}

test "a label reads back, whatever is in the order's id" (id: PaneId, prefix: Bool) {
  odd = PaneId { ..id, order: if prefix { "7/1#1/{id.order}" } else { id.order } }
  expect json.decode<Report>(json.encode(Report.broke(Broke { pane: odd })))
    == :broke(Broke { pane: odd })
}

test "a malformed label is refused" {
  label = each("", "A", "A/1", "A#1", "A/0#1", "A/1#0", "A/-1#1", "A/1#99999999999999999999")
  expect json.try_decode<Report>(`{"type":"broke","pane":"` + label + `"}`) is none
}
