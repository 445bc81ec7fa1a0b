test "a line has the defaults that README.md gives" {
  line = json.decode<Line>("""
    \{
      "machines": [
        \{"name": "cutter", "stage": "cutting"},
        \{"name": "furnace", "stage": "tempering"},
        \{"name": "washer", "stage": "washing"}
      ],
      "racks": \{"cut": 1, "tempered": 2, "assembly": 3}
    }
    """)
  expect line.timeout_seconds == 600s and line.retries == 2 and line.remakes == 3
  expect line.breakages_in_a_row == 3 and line.machines.all(each => each.panes_per_load == 1)
  expect line.machines.all(each => each.smallest_load == 1)
  expect [Rack.cut, :tempered, :assembly].map(rack => line.racks.capacity(rack)) == [1, 2, 3]
}
