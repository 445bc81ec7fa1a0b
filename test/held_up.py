#!/usr/bin/env python3
# Holds the built program up while reports wait in its pipe, which a simulation can't do. It has to
# read them before it decides anything.
import fcntl, json, os, signal, subprocess, tempfile, threading, time

TIMEOUT = 3
PIPE_SIZE = 1 << 20
LINE = {"machines": [{"name": stage, "stage": stage}
                     for stage in ["cutting", "tempering", "washing"]],
        "racks": {"cut": 2, "tempered": 2, "assembly": 2}, "timeout_seconds": TIMEOUT, "retries": 0}
ORDERS = {"orders": [{"id": "A", "width_mm": 600, "height_mm": 900, "glass": ["4 clear"] * 2}]}
NOISE = {"type": "ready", "machine": "washing"}  # It isn't offline, so this is only logged.


def done(machine, pane):
    return {"type": "done", "machine": machine, "pane": pane}


# A run whose log is full, so that the first line that it logs stops the whole program.
class Run:
    def __enter__(self):
        folder = tempfile.mkdtemp(dir=".")
        for name, contents in [("line.json", LINE), ("orders.json", ORDERS)]:
            with open(f"{folder}/{name}", "w") as file:
                json.dump(contents, file)

        self.log, log = os.pipe()
        os.write(log, b"\n" * fcntl.fcntl(log, fcntl.F_SETPIPE_SZ, PIPE_SIZE))
        self.program = subprocess.Popen(
            [os.environ["PROGRAM"], "--line", "line.json", "--state", "state", "orders.json"],
            cwd=folder, stdin=subprocess.PIPE, stdout=subprocess.PIPE, stderr=log)
        os.close(log)
        fcntl.fcntl(self.program.stdin, fcntl.F_SETPIPE_SZ, PIPE_SIZE)
        self.expect("start A/1#1")
        return self

    def __exit__(self, *_):
        self.program.kill()
        self.program.wait()

    def tell(self, *reports):
        os.write(self.program.stdin.fileno(),
                 "".join(json.dumps(report) + "\n" for report in reports).encode())

    def expect(self, *expected):
        for text in expected:
            command = json.loads(self.program.stdout.readline())
            assert f"{command['type']} {command.get('pane')}" == text, f"{command} isn't {text}"

    def hold_up(self, *reports):
        self.tell(*reports, NOISE)
        time.sleep(0.3)

    def release(self):
        def read_log():
            while os.read(self.log, PIPE_SIZE):
                pass

        threading.Thread(target=read_log, daemon=True).start()


def a_report_in_time_counts():
    with Run() as run:
        run.hold_up()
        run.tell(done("cutting", "A/1#1"))
        time.sleep(TIMEOUT)
        run.release()
        run.expect("unload A/1#1")


signal.signal(signal.SIGALRM, lambda *_: exit("the program never answered"))
signal.alarm(120)
a_report_in_time_counts()
