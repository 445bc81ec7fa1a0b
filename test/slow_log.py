#!/usr/bin/env python3
# Stops the built program while nobody is reading its log, which a simulation can't do. Every line
# has to arrive in the end.
import concurrent.futures, fcntl, json, os, select, signal, subprocess, tempfile, threading, time

PAUSE = 7  # After a stop signal, the standard library's log only waits 5 s for its reader.
NOISE = 1300
SIGNALS = [signal.SIGTERM, signal.SIGINT, signal.SIGHUP]
LINE = {"machines": [{"name": "c1", "stage": "cutting"}, {"name": "c2", "stage": "cutting"},
                     {"name": "f", "stage": "tempering", "panes_per_load": 2},
                     {"name": "w", "stage": "washing"}],
        "racks": {"cut": 2, "tempered": 2, "assembly": 2}, "remakes": 0, "breakages_in_a_row": 1}
ORDERS = {"orders": [{"id": "A", "width_mm": 600, "height_mm": 900, "glass": ["4 clear"] * 2}]}

IGNORED = 'ignored a repeated, late or unknown report: "c1" is ready'
STOPPING = "stopping when the running jobs end, or at another signal"
BREAKAGE = ['"c1" has broken glass, 1 in a row, so it goes offline',
            '"c1" is offline until it\'s ready', "abandoned order A"]
FIRED = '"f" was fired with 0 load(s) and 0 pane(s)'
SKIPPED = "skipped the wait at a second signal, with jobs still running on c1, c2"
UNFINISHED = "0 assembled, 0 abandoned, 0 damaged, 1 unfinished"


class Run:
    def __enter__(self):
        self.folder = tempfile.mkdtemp(dir=".")
        for name, contents in [("line.json", LINE), ("orders.json", ORDERS)]:
            with open(f"{self.folder}/{name}", "w") as file:
                json.dump(contents, file)
        return self

    def start(self):
        self.program = subprocess.Popen(
            [os.environ["PROGRAM"], "--line", "line.json", "--state", "state", "orders.json"],
            cwd=self.folder, stdin=subprocess.PIPE, stdout=subprocess.PIPE, stderr=subprocess.PIPE)
        self.watchdog = threading.Timer(60, self.program.kill)
        self.watchdog.start()
        fcntl.fcntl(self.program.stdin, fcntl.F_SETPIPE_SZ, 1 << 20)

    def __exit__(self, *_):
        self.watchdog.cancel()
        self.program.kill()
        self.program.wait()

    def tell(self, *reports):
        os.write(self.program.stdin.fileno(),
                 "".join(json.dumps(report) + "\n" for report in reports).encode())

    def start_and_fill_log(self):
        self.start()
        assert b'"start"' in self.program.stdout.readline()
        self.tell(*[{"type": "ready", "machine": "c1"}] * NOISE)
        time.sleep(0.5)

    def read_log_later(self, exit_code):
        time.sleep(PAUSE)
        lines = self.program.stderr.read().decode().splitlines()
        assert self.program.wait() == exit_code, f"it exited with {self.program.returncode}"
        return lines


# A signal is logged too, but nothing says where it comes among the reports.
def expect_same(lines, route, expected):
    rest = [line for line in lines if line != STOPPING]
    assert rest == expected, f"{len(rest)} lines of {len(expected)}, ending {rest[-2:]}"
    assert lines.count(STOPPING) == (route != "report")


def stop(run, route):
    if route == "report":
        run.tell({"type": "stop"})
    else:
        run.program.send_signal(route)


def a_breakage_during_the_stop(run, route):
    run.start_and_fill_log()
    stop(run, route)
    run.tell({"type": "broke", "pane": "A/1#1"})
    expect_same(run.read_log_later(exit_code=1), route,
                [IGNORED] * NOISE + BREAKAGE
                + [FIRED, "0 assembled, 1 abandoned, 0 damaged, 0 unfinished"])


def a_second_signal(run, route):
    run.start_and_fill_log()

    # They differ, since a signal that comes again while the program is held up only counts once.
    stop(run, route)
    stop(run, SIGNALS[SIGNALS.index(route) - 1])
    expect_same(run.read_log_later(exit_code=0), route,
                [IGNORED] * NOISE + [SKIPPED, FIRED, UNFINISHED])


def a_hang_up_during_the_stop(run, route):
    run.start_and_fill_log()
    stop(run, route)
    run.program.stdin.close()
    expect_same(run.read_log_later(exit_code=3), route,
                [IGNORED] * NOISE
                + [FIRED, UNFINISHED, "sequencer: the machines' reports ended early"])


def a_stop_before_the_first_move(run, route):
    dropped = [f"U{n}" for n in range(NOISE)]
    os.mkdir(f"{run.folder}/state")
    with open(f"{run.folder}/state/record.json", "w") as file:
        json.dump({"status": "stopped", "open": [], "closed": [], "waiting": dropped,
                   "offline": []}, file)
    run.start()
    select.select([run.program.stderr], [], [])
    stop(run, route)
    expect_same(run.read_log_later(exit_code=0), route,
                [f"dropped waiting order {id}, which isn't in the orders file" for id in dropped]
                + [FIRED, UNFINISHED])


def check(case, route):
    with Run() as run:
        case(run, route)


signal.signal(signal.SIGHUP, signal.SIG_DFL)  # Under nohup, the program wouldn't get it.
cases = [(case, route)
         for case in [a_breakage_during_the_stop, a_hang_up_during_the_stop,
                      a_stop_before_the_first_move]
         for route in SIGNALS + ["report"]] + [(a_second_signal, route) for route in SIGNALS]
with concurrent.futures.ThreadPoolExecutor(len(cases)) as pool:
    runs = [(case, route, pool.submit(check, case, route)) for case, route in cases]
failures = [f"{case.__name__}, by {route!r}: {run.exception()}"
            for case, route, run in runs if run.exception()]
assert not failures, "\n" + "\n".join(failures)
