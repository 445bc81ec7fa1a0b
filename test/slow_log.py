#!/usr/bin/env python3
# Stops the built program while nobody is reading its log, which a simulation can't do. Every line
# has to arrive in the end.
import fcntl, json, os, signal, subprocess, tempfile, threading, time

PAUSE = 7  # After a stop signal, the standard library's log only waits 5 s for its reader.
NOISE = 1300
LINE = {"machines": [{"name": "c1", "stage": "cutting"}, {"name": "c2", "stage": "cutting"},
                     {"name": "f", "stage": "tempering", "panes_per_load": 2},
                     {"name": "w", "stage": "washing"}],
        "racks": {"cut": 2, "tempered": 2, "assembly": 2}, "remakes": 0, "breakages_in_a_row": 1}
ORDERS = {"orders": [{"id": "A", "width_mm": 600, "height_mm": 900, "glass": ["4 clear"] * 2}]}

IGNORED = 'ignored a repeated, late or unknown report: "c1" is ready'
STOPPING = "stopping when the running jobs end, or at another signal"
BREAKAGE = ['"c1" has broken glass, 1 in a row, so it goes offline',
            '"c1" is offline until it\'s ready', "abandoned order A"]
FIRED = '"f" was fired with 0 load(s) and 0 pane(s)'


class Run:
    def __enter__(self):
        self.folder = tempfile.mkdtemp(dir=".")
        for name, contents in [("line.json", LINE), ("orders.json", ORDERS)]:
            with open(f"{self.folder}/{name}", "w") as file:
                json.dump(contents, file)
        return self

    def start(self):
        self.program = subprocess.Popen(
            [os.environ["PROGRAM"], "--line", "line.json", "--state", "state", "orders.json"],
            cwd=self.folder, stdin=subprocess.PIPE, stdout=subprocess.PIPE, stderr=subprocess.PIPE)
        self.watchdog = threading.Timer(60, self.program.kill)
        self.watchdog.start()
        fcntl.fcntl(self.program.stdin, fcntl.F_SETPIPE_SZ, 1 << 20)

    def __exit__(self, *_):
        self.watchdog.cancel()
        self.program.kill()
        self.program.wait()

    def tell(self, *reports):
        os.write(self.program.stdin.fileno(),
                 "".join(json.dumps(report) + "\n" for report in reports).encode())

    def start_and_fill_log(self):
        self.start()
        assert b'"start"' in self.program.stdout.readline()
        self.tell(*[{"type": "ready", "machine": "c1"}] * NOISE)
        time.sleep(0.5)

    def read_log_later(self, exit_code):
        time.sleep(PAUSE)
        lines = self.program.stderr.read().decode().splitlines()
        assert self.program.wait() == exit_code, f"it exited with {self.program.returncode}"
        return lines


def expect_same(lines, expected):
    assert lines == expected, f"{len(lines)} lines of {len(expected)}, ending {lines[-6:]}"


def a_breakage_during_the_stop(run, stop):
    run.start_and_fill_log()
    run.program.send_signal(stop)
    run.tell({"type": "broke", "pane": "A/1#1"})
    lines = run.read_log_later(exit_code=1)

    # A signal and the reports come by different routes, so nothing says which is first.
    assert lines.count(STOPPING) == 1, f"{len(lines)} lines, and none says that it's stopping"
    expect_same([line for line in lines if line != STOPPING],
                [IGNORED] * NOISE + BREAKAGE
                + [FIRED, "0 assembled, 1 abandoned, 0 damaged, 0 unfinished"])


with Run() as run:
    a_breakage_during_the_stop(run, signal.SIGTERM)
