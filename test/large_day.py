#!/usr/bin/env python3
# Plays a large day through the built program's real pipes, with breakages, repeated reports and
# lost jobs, and stops it with SIGTERM partway. A second run has to finish the day. Every other
# furnace takes loads, and half of those wait for a full one.
import collections, json, os, random, signal, subprocess, sys

ORDERS = int(sys.argv[1]) if len(sys.argv) > 1 else 20_000
MACHINES_PER_STAGE = int(sys.argv[2]) if len(sys.argv) > 2 else 20
PANES_PER_LOAD = int(sys.argv[3]) if len(sys.argv) > 3 else 4
RACKS = {"cut": 10, "tempered": 10, "assembly": 3 * MACHINES_PER_STAGE}
BREAKAGES_IN_A_ROW = 2

rng = random.Random(1)
glass = {f"U{n}": rng.choices(["4 clear", "4 low-e"], k=rng.choice([2, 3])) for n in range(ORDERS)}
LIMITS = {f"tempering{n}": PANES_PER_LOAD
          for n in range(0, MACHINES_PER_STAGE, 2) if PANES_PER_LOAD > 1}
SMALLEST = {name: PANES_PER_LOAD for name in list(LIMITS)[::2]}
machines = [{"name": f"{stage}{n}", "stage": stage, "panes_per_load": LIMITS.get(f"{stage}{n}", 1),
             "smallest_load": SMALLEST.get(f"{stage}{n}", 1)}
            for stage in ["cutting", "tempering", "washing"] for n in range(MACHINES_PER_STAGE)]
orders = [{"id": id, "width_mm": 600, "height_mm": 900, "glass": glass[id]} for id in glass]

# With this many retries and remakes, neither a slow computer nor bad luck can abandon an order.
with open("line.json", "w") as file:
    json.dump({"machines": machines, "racks": RACKS, "timeout_seconds": 0.2, "retries": 1000,
               "remakes": 1000, "breakages_in_a_row": BREAKAGES_IN_A_ROW}, file)
with open("orders.json", "w") as file:
    json.dump({"orders": orders}, file)

places, held, results = {}, collections.Counter(), {}
assembled, counts = set(), collections.Counter()
streaks, left_offline, due_offline = collections.Counter(), set(), {}
unfired, unreported, good_loads = [], collections.defaultdict(set), set()
fired_loads, fired_panes = collections.Counter(), collections.Counter()


def move(pane, place):
    if pane in places:
        held[places.pop(pane)] -= 1
    if place:
        places[pane] = place
        held[place] += 1
        assert held[place] <= RACKS.get(place, LIMITS.get(place, 1)), f"{place} is overfull"


# Returns the pane's report. The first time, it also works out whether the machine has to go offline.
def report_on(pane):
    report = results[pane]
    machine = report["machine"]
    if pane in unreported[machine]:
        unreported[machine].remove(pane)
        if report["type"] == "done":
            streaks[machine] = 0
            good_loads.add(machine)
        elif machine not in good_loads:
            streaks[machine] += 1
            if streaks[machine] >= BREAKAGES_IN_A_ROW and not unreported[machine]:
                due_offline[machine] = pane
    return report


# Does the jobs, and returns those of their reports that aren't lost.
def work(machine, jobs):
    assert held[machine] == len(jobs) and len({job["glass"] for job in jobs}) == 1
    good_loads.discard(machine)
    unreported[machine] = {job["pane"] for job in jobs}
    reports = []
    for job in rng.sample(jobs, len(jobs)):
        result = "broke" if rng.random() < 0.03 else "done"
        counts.update([job["stage"], result])
        results[job["pane"]] = {"type": result, "machine": machine, "pane": job["pane"]}
        if rng.random() >= 0.0003:
            reports += [report_on(job["pane"])] * rng.choice([1, 1, 1, 2])
    return reports


# Carries out one command, and returns the reports that answer it.
def obey(command):
    kind, pane, machine = command["type"], command.get("pane"), command.get("machine")
    assert not unfired or (kind in ("start", "fire") and machine == unfired[0]["machine"])
    if kind == "start":
        move(pane, machine)
        if machine not in LIMITS:
            return work(machine, [command])
        unfired.append(command)
        return []
    if kind == "fire":
        jobs = unfired.copy()
        unfired.clear()
        assert command["panes"] == [job["pane"] for job in jobs]
        assert len(jobs) >= SMALLEST.get(machine, 1) or not any(unreported.values())
        fired_loads[machine] += 1
        fired_panes[machine] += len(jobs)
        return work(machine, jobs)
    if kind == "retry":
        counts["retry"] += 1
        return [report_on(pane)]
    if kind == "offline":
        counts["offline"] += 1
        streaks[machine] = 0
        if not due_offline.pop(machine, None):
            left_offline.remove(machine)  # The only other reason is that the last run left it so.
        return [{"type": "ready", "machine": machine}]
    if kind == "unload":
        move(pane, command["rack"])
    elif kind == "scrap":
        assert due_offline.get(places[pane]) != pane, f"{places[pane]} is still online"
        move(pane, None)
    elif kind == "assemble":
        order = command["order"]
        assert order not in assembled and len(command["panes"]) == len(glass[order])
        assembled.add(order)
        for position, pane in enumerate(command["panes"], 1):
            assert pane.startswith(f"{order}/{position}#") and places[pane] == "assembly"
            move(pane, None)
    else:
        assert kind == "end", command
    return []


def run(stop_at=None):
    with open("log", "a") as log:
        program = subprocess.Popen(
            [os.environ["PROGRAM"], "--line", "line.json", "--state", "state", "orders.json"],
            stdin=subprocess.PIPE, stdout=subprocess.PIPE, stderr=log)
    for line in program.stdout:
        for report in obey(json.loads(line)):
            try:
                os.write(program.stdin.fileno(), json.dumps(report).encode() + b"\n")
            except BrokenPipeError:
                pass  # A repeated report may come after the program has ended.
        if len(assembled) == stop_at:
            program.send_signal(signal.SIGTERM)
            stop_at = None
    assert program.wait() == 0 and not due_offline
    with open("log") as log:
        assert log.read().splitlines()[-1 - len(LIMITS):-1] == [
            f'"{name}" was fired with {fired_loads[name]} load(s) and {fired_panes[name]} pane(s)'
            for name in LIMITS]
    with open("state/record.json") as file:
        return json.load(file)


signal.alarm(300)
record = run(stop_at=ORDERS // 2)
recorded = {f"{unit['order']['id']}/{position}#{pane['attempt']}"
            for unit in record["open"] for position, pane in enumerate(unit["panes"], 1)
            if pane["place"] != "queued"}
assert record["status"] == "stopped" and record["waiting"] and recorded == set(places)

for tally in [streaks, good_loads, fired_loads, fired_panes]:
    tally.clear()
left_offline.update(record["offline"])
record = run()
assert assembled == set(glass) and not places and not record["open"]
assert counts["cutting"] == sum(map(len, glass.values())) + counts["broke"]
assert counts["retry"] > 0 and counts["offline"] > 0 and not left_offline
assert not LIMITS or fired_panes.total() > fired_loads.total() > 0
assert not SMALLEST or fired_loads["tempering0"] > 0
