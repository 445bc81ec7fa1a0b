// What the line file and the orders file may hold.
import server/scenarios { run_command }
import ../main { arguments, demo_orders, expect_refused, no_orders, plain_line, with_files }

// Each is an edit to the plain line or the demo's orders, and what the supervisor is then told.
table Mistake | good: Str       | bad: Str                 | message: Str {
  no_washer   | `"washing"`     | `"cutting"`              | "must have a machine for each"
  same_name   | "cutter-2"      | "cutter-1"               | "must have different names"
  no_room     | `"cut": 2`      | `"cut": 0`               | "must be at least 1"
  small_rack  | `"assembly": 5` | `"assembly": 2`          | "order B has more panes than"
  no_time     | "0.5"           | "0"                      | "must be above 0"
  no_limit    | `row": 3`       | `row": 0`                | "must be at least 1"
  half_a_pane | `row": 3`       | `row": 1.5`              | "breakages_in_a_row"
  misspelled  | "retries"       | "retrys"                 | "isn't allowed here"
  same_id     | `"B"`           | `"A"`                    | "two orders have the same id"
  empty_id    | `"B"`           | `""`                     | "can't be empty"
  one_pane    | `"4 frosted", ` | ""                       | "two or three panes"
  four_panes  | `"6 clear", `   | `"6 clear", "6 clear", ` | "two or three panes"
  no_width    | "600"           | "0"                      | "must be at least 1"
}

test "a mistake in a file is refused before any glass moves" with scenarios {
  mistake = each(Mistake.all)
  line = plain_line.replace(mistake.good, mistake.bad)
  with_files(line, demo_orders.replace(mistake.good, mistake.bad), () => {
    expect_refused(mistake.message)
  })
}

test "panes_per_load is a whole number from 1 up, and only a furnace's can be above 1"
    with scenarios {
  stage = each("cutting", "tempering", "washing")
  value = each("1", "2", "9223372036854775807", "0", "-1", "1.5", `"two"`, "null")
  is_allowed = value == "1" or (stage == "tempering" and value is "2" | "9223372036854775807")
  line = plain_line.replace("\"{stage}\"", "\"{stage}\", \"panes_per_load\": {value}")
  with_files(line, no_orders, () => {
    if is_allowed {
      expect run_command(arguments).exit_code == 0
    } else {
      expect_refused("panes_per_load")
    }
  })
}

test "smallest_load is a whole number up to panes_per_load, and only a furnace's can be above 1"
    with scenarios {
  (stage, limit) = each(("cutting", 1), ("tempering", 1), ("tempering", 4), ("washing", 1))
  value = each("1", "2", "4", "5", "0", "-1", "1.5", `"two"`, "null")
  is_allowed = value == "1" or (limit == 4 and value is "2" | "4")
  fields = "\"panes_per_load\": {limit}, \"smallest_load\": {value}"
  with_files(plain_line.replace("\"{stage}\"", "\"{stage}\", {fields}"), no_orders, () => {
    if is_allowed {
      expect run_command(arguments).exit_code == 0
    } else {
      expect_refused("smallest_load")
    }
  })
}
