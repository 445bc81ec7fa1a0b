#!/usr/bin/env python3
# Runs the demo as README.md says to, and presses Ctrl-C. That has to be a clean stop.
import json, os, signal, subprocess, sys

demo = os.path.join(os.path.dirname(os.path.abspath(__file__)), "..", "demo")
signal.alarm(60)
machines = subprocess.Popen(
    [sys.executable, "-u", f"{demo}/machines.py", os.environ["PROGRAM"],
     "--line", f"{demo}/line.json", "--state", "state", f"{demo}/orders.json"],
    stdout=subprocess.PIPE, start_new_session=True,
    preexec_fn=lambda: signal.signal(signal.SIGINT, signal.SIG_DFL))
assert machines.stdout.readline().startswith(b"-> start")

os.killpg(machines.pid, signal.SIGINT)  # A terminal sends it to both programs.
assert b"-> end\n" in machines.stdout.read() and machines.wait() == 0
with open("state/record.json") as file:
    assert json.load(file)["status"] == "stopped"
