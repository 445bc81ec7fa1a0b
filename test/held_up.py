#!/usr/bin/env python3
# Holds the built program up while reports wait in its pipe, which a simulation can't do. It has to
# read them before it decides anything.
import concurrent.futures, fcntl, json, os, subprocess, tempfile, threading, time

TIMEOUT = 3
PIPE_SIZE = 1 << 20
LINE = {"machines": [{"name": stage, "stage": stage}
                     for stage in ["cutting", "tempering", "washing"]],
        "racks": {"cut": 2, "tempered": 2, "assembly": 2}, "timeout_seconds": TIMEOUT, "retries": 0}
ORDERS = {"orders": [{"id": "A", "width_mm": 600, "height_mm": 900, "glass": ["4 clear"] * 2}]}
NOISE = {"type": "ready", "machine": "washing"}  # It isn't offline, so this is only logged.


def done(machine, pane):
    return {"type": "done", "machine": machine, "pane": pane}


def broke(pane):
    return {"type": "broke", "pane": pane}


# A run whose log is full, so that the first line that it logs stops the whole program.
class Run:
    def __enter__(self):
        folder = tempfile.mkdtemp(dir=".")
        for name, contents in [("line.json", LINE), ("orders.json", ORDERS)]:
            with open(f"{folder}/{name}", "w") as file:
                json.dump(contents, file)

        self.log, log = os.pipe()
        os.write(log, b"\n" * fcntl.fcntl(log, fcntl.F_SETPIPE_SZ, PIPE_SIZE))
        self.program = subprocess.Popen(
            [os.environ["PROGRAM"], "--line", "line.json", "--state", "state", "orders.json"],
            cwd=folder, stdin=subprocess.PIPE, stdout=subprocess.PIPE, stderr=log)
        os.close(log)
        self.watchdog = threading.Timer(60, self.program.kill)
        self.watchdog.start()
        fcntl.fcntl(self.program.stdin, fcntl.F_SETPIPE_SZ, PIPE_SIZE)
        self.expect("start A/1#1")
        return self

    def __exit__(self, *_):
        self.watchdog.cancel()
        self.program.kill()
        self.program.wait()

    def tell(self, *reports):
        os.write(self.program.stdin.fileno(),
                 "".join(json.dumps(report) + "\n" for report in reports).encode())

    def expect(self, *expected):
        for text in expected:
            command = json.loads(self.program.stdout.readline())
            assert f"{command['type']} {command.get('pane')}" == text, f"{command} isn't {text}"

    # The program has these reports in hand when it's held up.
    def hold_up(self, *reports):
        self.tell(*reports, NOISE)
        time.sleep(0.3)

    def release(self):
        def read_log():
            while os.read(self.log, PIPE_SIZE):
                pass

        threading.Thread(target=read_log, daemon=True).start()


def a_report_in_time_counts(run, backlog):
    run.hold_up()
    run.tell(*backlog, done("cutting", "A/1#1"))
    time.sleep(TIMEOUT)
    run.release()
    run.expect("unload A/1#1")


def broken_glass_isnt_tempered(run, backlog):
    run.hold_up(done("cutting", "A/1#1"))
    run.tell(*backlog, broke("A/1#1"))
    run.release()
    run.expect("scrap A/1#1", "start A/1#2")


def broken_glass_isnt_assembled(run, backlog):
    run.tell(done("cutting", "A/1#1"))
    run.expect("unload A/1#1", "start A/2#1", "start A/1#1")
    for machine, pane in [("tempering", "A/1#1"), ("cutting", "A/2#1"), ("washing", "A/1#1"),
                          ("tempering", "A/2#1")]:
        run.tell(done(machine, pane))
        run.expect(f"unload {pane}")
        if machine != "washing":
            run.expect(f"start {pane}")

    run.hold_up(done("washing", "A/2#1"))
    run.tell(*backlog, broke("A/1#1"))
    run.release()
    run.expect("scrap A/1#1")


def no_job_starts_after_a_stop(run, backlog):
    run.hold_up(done("cutting", "A/1#1"))
    run.tell(*backlog, {"type": "stop"})
    run.release()
    run.expect("unload A/1#1", "end None")


# Catching up mustn't go on for ever, or one chattering machine would stop the line.
def endless_reports_dont_put_off_a_timeout(run, _backlog):
    run.release()
    chatter = subprocess.Popen(["yes", json.dumps(NOISE)], stdout=run.program.stdin)
    try:
        run.expect("offline None", "scrap A/1#1")
    finally:
        chatter.kill()
        chatter.wait()


# The largest backlog is more than the inbox or one read holds, and nearly fills the pipe.
def check(case, backlog_size):
    with Run() as run:
        case(run, [NOISE] * backlog_size)


cases = [(case, size)
         for case in [a_report_in_time_counts, broken_glass_isnt_tempered,
                      broken_glass_isnt_assembled, no_job_starts_after_a_stop]
         for size in [0, 20_000]] + [(endless_reports_dont_put_off_a_timeout, 0)]
with concurrent.futures.ThreadPoolExecutor(len(cases)) as pool:
    runs = [(case, size, pool.submit(check, case, size)) for case, size in cases]
failures = [f"{case.__name__}, behind {size} reports: {run.exception()}"
            for case, size, run in runs if run.exception()]
assert not failures, "\n" + "\n".join(failures)
