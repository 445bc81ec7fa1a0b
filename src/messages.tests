import ./samples { pane }

test "a command is one line of JSON" {
  expect json.encode(Command.unload(Unload { machine: "c\n1", pane: pane("A", 1, 3), rack: :cut }))
    == `{"type":"unload","machine":"c\n1","pane":"A/2#3","rack":"cut"}`
  expect json.encode(Command.end) == `{"type":"end"}`
}

test "a report may have fields that the sequencer doesn't need" {
  expect json.decode<Report>(`{"type":"broke","machine":"c","pane":"A/1#2"}`)
    == :broke(Broke { pane: pane("A", 0, 2) })
}

test "a label reads back, whatever is in the order's id" (id: PaneId, prefix: Bool) {
  odd = PaneId { ..id, order: if prefix { "7/1#1/{id.order}" } else { id.order } }
  expect json.decode<Report>(json.encode(Report.broke(Broke { pane: odd })))
    == :broke(Broke { pane: odd })
}

test "a malformed label is refused" {
  label = each("", "A", "A/1", "A#1", "A/0#1", "A/1#0", "A/-1#1", "A/1#99999999999999999999")
  expect json.try_decode<Report>(`{"type":"broke","pane":"` + label + `"}`) is none
}
