#!/usr/bin/env python3
# Plays a large day through the built program's real pipes, with breakages, repeated reports and
# lost jobs, and stops it with SIGTERM partway. A second run has to finish the day. Every other
# furnace takes loads, and half of those wait for a full one.
import collections, json, random, signal, sys
from harness import Run, new_folder, ready

ORDERS = int(sys.argv[1]) if len(sys.argv) > 1 else 20_000
MACHINES_PER_STAGE = int(sys.argv[2]) if len(sys.argv) > 2 else 20
PANES_PER_LOAD = int(sys.argv[3]) if len(sys.argv) > 3 else 4
RACKS = {"cut": 10, "tempered": 10, "assembly": 3 * MACHINES_PER_STAGE}
BREAKAGES_IN_A_ROW = 2

LIMITS = {f"tempering{n}": PANES_PER_LOAD
          for n in range(0, MACHINES_PER_STAGE, 2) if PANES_PER_LOAD > 1}
SMALLEST = {name: PANES_PER_LOAD for name in list(LIMITS)[::2]}
MACHINES = [{"name": f"{stage}{n}", "stage": stage, "panes_per_load": LIMITS.get(f"{stage}{n}", 1),
             "smallest_load": SMALLEST.get(f"{stage}{n}", 1)}
            for stage in ["cutting", "tempering", "washing"] for n in range(MACHINES_PER_STAGE)]

# With this many retries and remakes, neither a slow computer nor bad luck can abandon an order.
LINE = {"machines": MACHINES, "racks": RACKS, "timeout_seconds": 0.2, "retries": 1000,
        "remakes": 1000, "breakages_in_a_row": BREAKAGES_IN_A_ROW}


# What the program has to keep track of in one run. The next run starts with a new one.
class Shift:
    def __init__(self, left_offline):
        self.left_offline = set(left_offline)  # By the last run, and not yet announced in this one.
        self.due_offline = {}  # Each machine that has to go offline, and the pane that decided it.
        self.streaks = collections.Counter()
        self.good_loads = set()
        self.fired_loads = collections.Counter()
        self.fired_panes = collections.Counter()


# Follows the glass by the commands alone, through all of the day's runs.
class Factory:
    def __init__(self, glass, rng):
        self.glass = glass  # The kinds in each order.
        self.rng = rng
        self.places = {}
        self.held = collections.Counter()  # How many panes are at each place.
        self.unfired = []
        self.results = {}  # The report on each pane's latest job.
        self.unreported = collections.defaultdict(set)  # For each machine.
        self.assembled = set()
        self.counts = collections.Counter()  # Jobs by stage and by result, retries and offlines.

    def move(self, pane, place):
        if pane in self.places:
            self.held[self.places.pop(pane)] -= 1
        if place:
            self.places[pane] = place
            self.held[place] += 1
            capacity = RACKS.get(place, LIMITS.get(place, 1))
            assert self.held[place] <= capacity, f"{place} is overfull"

    # Returns the pane's report. The first time, it also works out whether its machine goes offline.
    def report_on(self, pane, shift):
        report = self.results[pane]
        machine = report["machine"]
        if pane in self.unreported[machine]:
            self.unreported[machine].remove(pane)
            if report["type"] == "done":
                shift.streaks[machine] = 0
                shift.good_loads.add(machine)
            elif machine not in shift.good_loads:
                shift.streaks[machine] += 1
                if shift.streaks[machine] >= BREAKAGES_IN_A_ROW and not self.unreported[machine]:
                    shift.due_offline[machine] = pane
        return report

    # Does the jobs, and returns those of their reports that aren't lost.
    def work(self, machine, jobs, shift):
        assert self.held[machine] == len(jobs) and len({job["glass"] for job in jobs}) == 1
        shift.good_loads.discard(machine)
        self.unreported[machine] = {job["pane"] for job in jobs}
        reports = []
        for job in self.rng.sample(jobs, len(jobs)):
            result = "broke" if self.rng.random() < 0.03 else "done"
            self.counts.update([job["stage"], result])
            self.results[job["pane"]] = {"type": result, "machine": machine, "pane": job["pane"]}
            if self.rng.random() >= 0.0003:
                reports += [self.report_on(job["pane"], shift)] * self.rng.choice([1, 1, 1, 2])
        return reports

    def fire(self, machine, panes, shift):
        jobs, self.unfired = self.unfired, []
        assert panes == [job["pane"] for job in jobs]
        assert len(jobs) >= SMALLEST.get(machine, 1) or not any(self.unreported.values())
        shift.fired_loads[machine] += 1
        shift.fired_panes[machine] += len(jobs)
        return self.work(machine, jobs, shift)

    def assemble(self, order, panes):
        assert order not in self.assembled and len(panes) == len(self.glass[order])
        self.assembled.add(order)
        for position, pane in enumerate(panes, 1):
            assert pane.startswith(f"{order}/{position}#") and self.places[pane] == "assembly"
            self.move(pane, None)

    # Carries out one command, and returns the reports that answer it.
    def obey(self, command, shift):
        kind, pane, machine = command["type"], command.get("pane"), command.get("machine")
        if self.unfired:
            assert kind in ("start", "fire") and machine == self.unfired[0]["machine"]
        if kind == "start":
            self.move(pane, machine)
            if machine not in LIMITS:
                return self.work(machine, [command], shift)
            self.unfired.append(command)
        elif kind == "fire":
            return self.fire(machine, command["panes"], shift)
        elif kind == "retry":
            self.counts["retry"] += 1
            return [self.report_on(pane, shift)]
        elif kind == "offline":
            self.counts["offline"] += 1
            shift.streaks[machine] = 0
            if not shift.due_offline.pop(machine, None):
                shift.left_offline.remove(machine)  # There's no other reason for it.
            return [ready(machine)]
        elif kind == "unload":
            self.move(pane, command["rack"])
        elif kind == "scrap":
            place = self.places[pane]
            assert shift.due_offline.get(place) != pane, f"{place} is still online"
            self.move(pane, None)
        elif kind == "assemble":
            self.assemble(command["order"], command["panes"])
        else:
            assert kind == "end", command
        return []


# Plays one run, which is stopped once `stop_at` units are assembled, and returns its record.
def play(folder, factory, shift, stop_at=None):
    with open(f"{folder}/log", "w") as log, Run(folder, log, time_limit=300) as run:
        for line in run.program.stdout:
            for report in factory.obey(json.loads(line), shift):
                try:
                    run.tell(report)
                except BrokenPipeError:
                    pass  # A repeated report may come after the program has ended.
            if len(factory.assembled) == stop_at:
                run.program.send_signal(signal.SIGTERM)
                stop_at = None
        assert run.program.wait() == 0 and not shift.due_offline and not shift.left_offline

    with open(f"{folder}/log") as log:
        assert log.read().splitlines()[-1 - len(LIMITS):-1] == [
            f'"{name}" was fired with {shift.fired_loads[name]} load(s)'
            f' and {shift.fired_panes[name]} pane(s)' for name in LIMITS]
    with open(f"{folder}/state/record.json") as file:
        return json.load(file)


def main():
    signal.alarm(300)  # For the whole day.
    rng = random.Random(1)
    glass = {f"U{n}": rng.choices(["4 clear", "4 low-e"], k=rng.choice([2, 3]))
             for n in range(ORDERS)}
    folder = new_folder(LINE, [{"id": id, "width_mm": 600, "height_mm": 900, "glass": glass[id]}
                               for id in glass])
    factory = Factory(glass, rng)

    record = play(folder, factory, Shift(left_offline=[]), stop_at=ORDERS // 2)
    recorded = {f"{unit['order']['id']}/{position}#{pane['attempt']}"
                for unit in record["open"] for position, pane in enumerate(unit["panes"], 1)
                if pane["place"] != "queued"}
    assert record["status"] == "stopped" and record["waiting"] and recorded == set(factory.places)

    shift = Shift(left_offline=record["offline"])
    record = play(folder, factory, shift)
    assert factory.assembled == set(glass) and not factory.places and not record["open"]
    assert factory.counts["cutting"] == sum(map(len, glass.values())) + factory.counts["broke"]
    assert factory.counts["retry"] > 0 and factory.counts["offline"] > 0
    assert not LIMITS or shift.fired_panes.total() > shift.fired_loads.total() > 0
    assert not SMALLEST or shift.fired_loads["tempering0"] > 0


main()
