# Plays the machines for a sequencer, and prints what the two sides say. Its arguments are the
# sequencer's command line. Some panes break, some reports come twice and some are lost.
import json, random, signal, subprocess, sys, threading

# Ctrl-C reaches the sequencer too, and it needs the machines until it has stopped.
signal.signal(signal.SIGINT, lambda *_: None)

with open(sys.argv[sys.argv.index("--line") + 1]) as file:
    machines = {machine["name"]: machine for machine in json.load(file)["machines"]}

sequencer = subprocess.Popen(sys.argv[1:], stdin=subprocess.PIPE, stdout=subprocess.PIPE, bufsize=0)
results = {}


def show(arrow, message):
    words = [" ".join(v) if isinstance(v, list) else str(v) for v in message.values()]
    sys.stdout.write(f"{arrow} {' '.join(words)}\n")


def send(report, after):
    def write():
        show("<-", report)
        try:
            sequencer.stdin.write(json.dumps(report).encode() + b"\n")
        except BrokenPipeError:
            pass  # The sequencer has ended.

    threading.Timer(after, write).start()


# A machine does each job once, and gives the same answer if it's asked again.
def work(machine, panes):
    is_furnace = machines[machine]["stage"] == "tempering"
    seconds = random.uniform(0.3, 0.4) if is_furnace else random.uniform(0.05, 0.1)
    for pane in panes:
        result = results.setdefault((machine, pane), random.choice(["broke"] + ["done"] * 9))
        for _ in range(random.choice([0, 2] + [1] * 8)):
            send({"type": result, "machine": machine, "pane": pane}, after=seconds)


for line in sequencer.stdout:
    command = json.loads(line)
    show("->", command)
    kind, machine = command["type"], command.get("machine")
    if kind == "fire":
        work(machine, command["panes"])
    elif kind == "retry" or (kind == "start" and machines[machine].get("panes_per_load", 1) == 1):
        work(machine, [command["pane"]])
    elif kind == "offline":
        send({"type": "ready", "machine": machine}, after=1)

sys.exit(sequencer.wait())
