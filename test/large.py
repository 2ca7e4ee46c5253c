#!/usr/bin/env python3
"""Routes, prints, edits and saves a diagram of 1,000 boxes with the built program."""
import fcntl
import json
import os
import pty
import random
import select
import struct
import subprocess
import termios

PROGRAM = os.environ["PROGRAM"]
COLUMNS, ROWS = 40, 25


def large_diagram():
    rng = random.Random(1)
    boxes, connectors = [], []
    for row in range(ROWS):
        for column in range(COLUMNS):
            here = len(boxes)
            x, y = column * 24 + rng.randrange(5), row * 9 + rng.randrange(3)
            boxes.append({"x": x, "y": y, "label": f"box {here}"})
            reach = 12 if here % 20 == 0 else 3
            to_row = (row + rng.randint(1, reach)) % ROWS
            to_column = min(max(column + rng.randint(-reach, reach), 0), COLUMNS - 1)
            label = "calls" if here % 3 == 0 else ""
            connectors.append({"from": here, "to": to_row * COLUMNS + to_column, "label": label})
    groups = [{"name": f"group {n}", "boxes": [n, n + 1]} for n in range(0, len(boxes), 10)]
    return {"boxes": boxes, "groups": groups, "connectors": connectors}


def printed(name):
    run = subprocess.run([PROGRAM, name, "--print"], capture_output=True, check=True, timeout=60)
    assert run.stderr == b"", run.stderr
    return run.stdout.decode()


def type_into_editor(name, keys):
    ours, theirs = pty.openpty()
    fcntl.ioctl(theirs, termios.TIOCSWINSZ, struct.pack("HHHH", 50, 200, 0, 0))
    editor = subprocess.Popen([PROGRAM, name], stdin=theirs, stdout=theirs, start_new_session=True)
    try:
        output = b""
        while b"help" not in output:
            assert select.select([ours], [], [], 60)[0], "the editor didn't start"
            output += os.read(ours, 1 << 16)
        os.write(ours, keys)
        for _ in range(600):
            while select.select([ours], [], [], 0.1)[0]:
                os.read(ours, 1 << 16)
            if editor.poll() is not None:
                break
        assert editor.poll() == 0, "the editor didn't quit cleanly"
    finally:
        editor.kill()


with open("large.json", "w") as file:
    json.dump(large_diagram(), file)
text = printed("large.json")
assert sum(text.count(arrowhead) for arrowhead in "▲▼◄►") == COLUMNS * ROWS

type_into_editor("large.json", b"KKKKHHHHsx\rq")
with open("large.txt", encoding="utf-8") as file:
    assert file.read() == printed("large.json") != text

# The same boxes, with arrows of every kind.
mixed = large_diagram()
for n, connector in enumerate(mixed["connectors"]):
    connector["heads"] = ["one", "two", "zero", "one"][n % 4]
    if n % 10 == 3:
        connector["to_group"] = connector.pop("to") // 10
    elif n % 10 == 5:
        connector["to"] = connector["from"]
with open("mixed.json", "w") as file:
    json.dump(mixed, file)
type_into_editor("mixed.json", b"KKHHsq")
text = printed("mixed.json")
assert sum(text.count(arrowhead) for arrowhead in "▲▼◄►") == COLUMNS * ROWS

# The same again with every arrow dashed, which only takes strokes out of the text.
with open("mixed.json") as file:
    dashed = json.load(file)
for connector in dashed["connectors"]:
    connector["dashed"] = True
with open("dashed.json", "w") as file:
    json.dump(dashed, file)
type_into_editor("dashed.json", b"nosq")
with open("dashed.json") as file:
    assert file.read().count('"dashed":true') == COLUMNS * ROWS - 1
run = subprocess.run([PROGRAM, "dashed.json", "--print"], capture_output=True, check=True, timeout=60)
assert all(b"looks solid" in line for line in run.stderr.splitlines()), run.stderr
changes = set()
for solid_row, row in zip(text.splitlines(), run.stdout.decode().splitlines(), strict=True):
    changes |= {(a, b) for a, b in zip(solid_row, row.ljust(len(solid_row)), strict=True) if a != b}
assert changes == {("─", " "), ("│", " ")}, changes

# Empty space costs nothing, so boxes can be at opposite ends of the canvas.
with open("far.json", "w") as file:
    boxes = [{"x": 0, "y": -1_000_000}, {"x": 0, "y": 999_998}]
    json.dump({"boxes": boxes, "connectors": [{"from": 0, "to": 1, "label": "far"}]}, file)
assert printed("far.json").count("\n") == 2_000_001
with open("far.json", "w") as file:
    json.dump({"boxes": boxes, "connectors": [{"from": 0, "to": 1, "dashed": True}]}, file)
assert printed("far.json").count("\n\n") == 999_996
