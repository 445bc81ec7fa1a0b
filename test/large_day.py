#!/usr/bin/env python3
# Plays a large day through the built program's real pipes, with breakages, repeated reports and
# lost jobs, and stops it with SIGTERM partway. A second run has to finish the day.
import collections, json, os, random, signal, subprocess, sys

ORDERS = int(sys.argv[1]) if len(sys.argv) > 1 else 20_000
MACHINES_PER_STAGE = int(sys.argv[2]) if len(sys.argv) > 2 else 20
RACKS = {"cut": 10, "tempered": 10, "assembly": 3 * MACHINES_PER_STAGE}
BREAKAGES_IN_A_ROW = 2

rng = random.Random(1)
glass = {f"U{n}": ["4 clear"] * rng.choice([2, 3]) for n in range(ORDERS)}
machines = [{"name": f"{stage}{n}", "stage": stage}
            for stage in ["cutting", "tempering", "washing"] for n in range(MACHINES_PER_STAGE)]
orders = [{"id": id, "width_mm": 600, "height_mm": 900, "glass": glass[id]} for id in glass]

# With this many retries and remakes, neither a slow computer nor bad luck can abandon an order.
with open("line.json", "w") as file:
    json.dump({"machines": machines, "racks": RACKS, "timeout_seconds": 0.2, "retries": 1000,
               "remakes": 1000, "breakages_in_a_row": BREAKAGES_IN_A_ROW}, file)
with open("orders.json", "w") as file:
    json.dump({"orders": orders}, file)

places, loads, results = {}, collections.Counter(), {}
assembled, counts = set(), collections.Counter()
streaks, left_offline = collections.Counter(), set()


def move(pane, place):
    if pane in places:
        loads[places.pop(pane)] -= 1
    if place:
        places[pane] = place
        loads[place] += 1
        assert loads[place] <= RACKS.get(place, 1), f"{place} is overfull"


# Carries out one command, and returns the reports that answer it.
def obey(command):
    kind, pane = command["type"], command.get("pane")
    if kind == "start":
        move(pane, command["machine"])
        result = "broke" if rng.random() < 0.03 else "done"
        counts.update([command["stage"], result])
        streaks[command["machine"]] = streaks[command["machine"]] + 1 if result == "broke" else 0
        results[pane] = {"type": result, "machine": command["machine"], "pane": pane}
        return [] if rng.random() < 0.0003 else [results[pane]] * rng.choice([1, 1, 1, 2])
    if kind == "retry":
        counts["retry"] += 1
        return [results[pane]]
    if kind == "offline":
        counts["offline"] += 1
        machine = command["machine"]
        if streaks.pop(machine, 0) != BREAKAGES_IN_A_ROW:
            left_offline.remove(machine)  # The only other reason is that the last run left it so.
        return [{"type": "ready", "machine": machine}]
    if kind == "unload":
        move(pane, command["rack"])
    elif kind == "scrap":
        assert streaks[places[pane]] < BREAKAGES_IN_A_ROW, f"{places[pane]} is still online"
        move(pane, None)
    elif kind == "assemble":
        order = command["order"]
        assert order not in assembled and len(command["panes"]) == len(glass[order])
        assembled.add(order)
        for position, pane in enumerate(command["panes"], 1):
            assert pane.startswith(f"{order}/{position}#") and places[pane] == "assembly"
            move(pane, None)
    else:
        assert kind == "end", command
    return []


def run(stop_at=None):
    with open("log", "a") as log:
        program = subprocess.Popen(
            [os.environ["PROGRAM"], "--line", "line.json", "--state", "state", "orders.json"],
            stdin=subprocess.PIPE, stdout=subprocess.PIPE, stderr=log)
    for line in program.stdout:
        for report in obey(json.loads(line)):
            try:
                os.write(program.stdin.fileno(), json.dumps(report).encode() + b"\n")
            except BrokenPipeError:
                pass  # A repeated report may come after the program has ended.
        if len(assembled) == stop_at:
            program.send_signal(signal.SIGTERM)
            stop_at = None
    assert program.wait() == 0
    with open("state/record.json") as file:
        return json.load(file)


signal.alarm(300)
record = run(stop_at=ORDERS // 2)
recorded = {f"{unit['order']['id']}/{position}#{pane['attempt']}"
            for unit in record["open"] for position, pane in enumerate(unit["panes"], 1)
            if pane["place"] != "queued"}
assert record["status"] == "stopped" and record["waiting"] and recorded == set(places)

streaks.clear()
left_offline.update(record["offline"])
record = run()
assert assembled == set(glass) and not places and not record["open"]
assert counts["cutting"] == sum(map(len, glass.values())) + counts["broke"]
assert counts["retry"] > 0 and counts["offline"] > 0 and not left_offline
