{
  "machines": [
    {"name": "cutter-1", "stage": "cutting"},
    {"name": "cutter-2", "stage": "cutting"},
    {"name": "furnace-1", "stage": "tempering"},
    {"name": "furnace-2", "stage": "tempering"},
    {"name": "washer-1", "stage": "washing"},
    {"name": "washer-2", "stage": "washing"}
  ],
  "racks": {"cut": 2, "tempered": 2, "assembly": 5},
  "timeout_seconds": 0.5,
  "retries": 2,
  "remakes": 3,
  "breakages_in_a_row": 3
}
