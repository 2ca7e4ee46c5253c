#!/usr/bin/env python3
"""Routes, prints, edits and saves a diagram of 1,000 boxes with the built program."""
import json
import subprocess
import time

from helpers import COLUMNS, PROGRAM, ROWS, Editor, large_diagram, large_group, printed


def type_into_editor(name, keys):
    with Editor(name) as editor:
        editor.press(keys)
        assert editor.exit_code() == 0, "the editor didn't quit cleanly"


with open("large.json", "w") as file:
    json.dump(large_diagram(), file)
text = printed("large.json")
assert sum(text.count(arrowhead) for arrowhead in "▲▼◄►") == COLUMNS * ROWS

type_into_editor("large.json", b"KKKKHHHHsx\rq")
with open("large.txt", encoding="utf-8") as file:
    assert file.read() == printed("large.json") != text

# The same boxes, with arrows of every kind.
mixed = large_diagram()
for n, connector in enumerate(mixed["connectors"]):
    connector["heads"] = ["one", "two", "zero", "one"][n % 4]
    if n % 10 == 3:
        connector["to_group"] = connector.pop("to") // 10
    elif n % 10 == 5:
        connector["to"] = connector["from"]
with open("mixed.json", "w") as file:
    json.dump(mixed, file)
type_into_editor("mixed.json", b"KKHHsq")
text = printed("mixed.json")
assert sum(text.count(arrowhead) for arrowhead in "▲▼◄►") == COLUMNS * ROWS

# The same again with every arrow dashed, which only takes strokes out of the text.
with open("mixed.json") as file:
    dashed = json.load(file)
for connector in dashed["connectors"]:
    connector["dashed"] = True
with open("dashed.json", "w") as file:
    json.dump(dashed, file)
type_into_editor("dashed.json", b"nosq")
with open("dashed.json") as file:
    assert file.read().count('"dashed":true') == COLUMNS * ROWS - 1
run = subprocess.run([PROGRAM, "dashed.json", "--print"], capture_output=True, check=True, timeout=60)
assert all(b"looks solid" in line for line in run.stderr.splitlines()), run.stderr
changes = set()
for solid_row, row in zip(text.splitlines(), run.stdout.decode().splitlines(), strict=True):
    changes |= {(a, b) for a, b in zip(solid_row, row.ljust(len(solid_row)), strict=True) if a != b}
assert changes == {("─", " "), ("│", " ")}, changes


def seconds_for(name, keys):
    """How long the keys take, once the file is open. The result is saved."""
    with Editor(name) as editor:
        start = time.monotonic()
        editor.press(keys + b"?", until=b"go back")
        seconds = time.monotonic() - start
        editor.press(b" sq")
        assert editor.exit_code() == 0
    return seconds


# Nudging a group of all the boxes changes no line, and is no slower than redoing them all.
with open("group.json", "w") as file:
    json.dump(large_group(), file)
text = printed("group.json")
redoing = seconds_for("group.json", b"kkr")
nudging = seconds_for("group.json", b"L")
assert nudging <= redoing, (nudging, redoing)
assert printed("group.json") == text

# That's as quick if the group leaves a box behind, inside an outer group whose outline changes.
with open("group.json") as file:
    nested = json.load(file)
nested["boxes"].append({"x": 2000, "y": 0})
nested["groups"].append({"boxes": [COLUMNS * ROWS], "groups": [0]})
with open("nested.json", "w") as file:
    json.dump(nested, file)
nudging = seconds_for("nested.json", b"\tJ")
assert nudging <= redoing, (nudging, redoing)

# Empty space costs nothing, so boxes can be at opposite ends of the canvas.
with open("far.json", "w") as file:
    boxes = [{"x": 0, "y": -1_000_000}, {"x": 0, "y": 999_998}]
    json.dump({"boxes": boxes, "connectors": [{"from": 0, "to": 1, "label": "far"}]}, file)
assert printed("far.json").count("\n") == 2_000_001
with open("far.json", "w") as file:
    json.dump({"boxes": boxes, "connectors": [{"from": 0, "to": 1, "dashed": True}]}, file)
assert printed("far.json").count("\n\n") == 999_996
