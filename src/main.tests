// These tests run the real main on a simulated machine.
import server/scenarios { CommandResult, run_command }

const demo_line: Str = embed "../demo/line.json"
const demo_orders: Str = embed "../demo/orders.json"
const arguments = "--line line.json orders.json"

fn with_files(line: Str, orders: Str, scene: fn()) {
  files: [(Str, [u8])] = [("line.json", line), ("orders.json", orders)]
  scenarios.run(main, autostart: false, files: files, scene)
}

test "the demo's files are read" with scenarios {
  with_files(demo_line, demo_orders, () => {
    expect run_command(arguments) == CommandResult { stderr: "4 orders to make\n" }
  })
}

// Each is an edit to the demo's files, and what the supervisor is then told.
table Mistake | good: Str       | bad: Str                 | message: Str {
  no_washer   | `"washing"`     | `"cutting"`              | "must have a machine for each"
  same_name   | "cutter-2"      | "cutter-1"               | "must have different names"
  no_room     | `"cut": 2`      | `"cut": 0`               | "must be at least 1"
  small_rack  | `"assembly": 5` | `"assembly": 2`          | "order B has more panes than"
  no_time     | "0.5"           | "0"                      | "must be above 0"
  misspelled  | "retries"       | "retrys"                 | "isn't allowed here"
  same_id     | `"B"`           | `"A"`                    | "two orders have the same id"
  empty_id    | `"B"`           | `""`                     | "can't be empty"
  one_pane    | `"4 frosted", ` | ""                       | "two or three panes"
  four_panes  | `"6 clear", `   | `"6 clear", "6 clear", ` | "two or three panes"
  no_width    | "600"           | "0"                      | "must be at least 1"
}

test "a mistake in a file is refused before any glass moves" with scenarios {
  mistake = each(Mistake.all)
  line = demo_line.replace(mistake.good, mistake.bad)
  with_files(line, demo_orders.replace(mistake.good, mistake.bad), () => {
    result = run_command(arguments)
    expect result.exit_code == 2 and result.stdout == ""
    expect result.stderr.contains(mistake.message)
  })
}
