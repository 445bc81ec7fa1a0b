#!/usr/bin/env python3
# Plays README.md's example on its own files. Each report waits for the commands that are shown
# before it, and not for a second, so a slow computer can't change the conversation.
import json, os, re
from harness import Run, new_folder

with open(os.path.join(os.path.dirname(os.path.abspath(__file__)), "..", "README.md")) as file:
    readme = file.read()
files = dict(re.findall(r"^cat > (\S+) <<'EOF'\n(.*?)^EOF$", readme, re.M | re.S))
*conversation, summary = re.search(r"^```text\n(.*?)^```", readme, re.M | re.S)[1].splitlines()
reports = [line[2:] for line in conversation if line.startswith("> ")]
assert reports == files["reports.jsonl"].splitlines()

folder = new_folder(json.loads(files["line.json"]), json.loads(files["orders.json"])["orders"])
with Run(folder) as run:
    for line in conversation:
        if line.startswith("> "):
            run.tell(json.loads(line[2:]))
        else:
            command = run.program.stdout.readline().decode()
            assert command == line + "\n", f"{command} isn't {line}"
    assert run.program.stderr.read().decode() == summary + "\n"
    assert run.program.stdout.read() == b"" and run.program.wait() == 0
