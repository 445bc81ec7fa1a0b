# What the scripts in this folder share: a run of the built program, and a pool to try cases in.
import concurrent.futures, fcntl, json, os, subprocess, tempfile, threading

PIPE_SIZE = 1 << 20
ONE_ORDER = [{"id": "A", "width_mm": 600, "height_mm": 900, "glass": ["4 clear"] * 2}]


def done(machine, pane):
    return {"type": "done", "machine": machine, "pane": pane}


def broke(pane):
    return {"type": "broke", "pane": pane}


def ready(machine):
    return {"type": "ready", "machine": machine}


def write_json(path, contents):
    os.makedirs(os.path.dirname(path), exist_ok=True)
    with open(path, "w") as file:
        json.dump(contents, file)


# Makes a new folder with the files that a run needs.
def new_folder(line, orders, record=None):
    folder = tempfile.mkdtemp(dir=".")
    write_json(f"{folder}/line.json", line)
    write_json(f"{folder}/orders.json", {"orders": orders})
    if record:
        write_json(f"{folder}/state/record.json", record)
    return folder


# The program, running in such a folder. It's killed at the time limit, or when the `with` ends.
class Run:
    def __init__(self, folder, log=subprocess.PIPE, time_limit=60):
        self.program = subprocess.Popen(
            [os.environ["PROGRAM"], "--line", "line.json", "--state", "state", "orders.json"],
            cwd=folder, stdin=subprocess.PIPE, stdout=subprocess.PIPE, stderr=log)
        self.watchdog = threading.Timer(time_limit, self.program.kill)
        self.watchdog.start()

    def __enter__(self):
        return self

    def __exit__(self, *_):
        self.watchdog.cancel()
        self.program.kill()
        self.program.wait()

    # Lets a long backlog of reports wait while the program isn't reading.
    def widen_input(self):
        fcntl.fcntl(self.program.stdin, fcntl.F_SETPIPE_SZ, PIPE_SIZE)

    def tell(self, *reports):
        os.write(self.program.stdin.fileno(),
                 "".join(json.dumps(report) + "\n" for report in reports).encode())

    # Each of these is a command's type and its pane, as in "start A/1#1".
    def expect(self, *expected):
        for text in expected:
            command = json.loads(self.program.stdout.readline())
            assert f"{command['type']} {command.get('pane')}" == text, f"{command} isn't {text}"


# Each case is a function and its argument. They mostly wait, so they all run at once.
def check_all(cases):
    with concurrent.futures.ThreadPoolExecutor(len(cases)) as pool:
        results = [(case, argument, pool.submit(case, argument)) for case, argument in cases]
    failures = [f"{case.__name__}({argument!r}): {result.exception()!r}"
                for case, argument, result in results if result.exception()]
    assert not failures, "\n" + "\n".join(failures)
