# Plays the machines for a sequencer, and prints what the two sides say. Its arguments are the
# sequencer's command line. Some panes break, some reports come twice and some are lost.
import json, random, signal, subprocess, sys, threading

# Ctrl-C reaches the sequencer too, and it needs the machines until it has stopped.
signal.signal(signal.SIGINT, lambda *_: None)

sequencer = subprocess.Popen(sys.argv[1:], stdin=subprocess.PIPE, stdout=subprocess.PIPE, bufsize=0)
results = {}


def show(arrow, message):
    words = [" ".join(v) if isinstance(v, list) else str(v) for v in message.values()]
    sys.stdout.write(f"{arrow} {' '.join(words)}\n")


def send(report, after):
    def write():
        show("<-", report)
        try:
            sequencer.stdin.write(json.dumps(report).encode() + b"\n")
        except BrokenPipeError:
            pass  # The sequencer has ended.

    threading.Timer(after, write).start()


for line in sequencer.stdout:
    command = json.loads(line)
    show("->", command)
    if command["type"] in ("start", "retry"):
        # A machine does each job once, and gives the same answer if it's asked again.
        job = {"machine": command["machine"], "pane": command["pane"]}
        result = results.setdefault(tuple(job.values()), random.choice(["broke"] + ["done"] * 9))
        for _ in range(random.choice([0, 2] + [1] * 8)):
            send({"type": result, **job}, after=random.uniform(0.1, 0.4))
    elif command["type"] == "offline":
        send({"type": "ready", "machine": command["machine"]}, after=1)

sys.exit(sequencer.wait())
