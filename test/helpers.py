"""What the scripts share: a diagram of 1,000 boxes, and the built program on a terminal."""
import fcntl
import os
import pty
import random
import select
import struct
import subprocess
import termios
import time

PROGRAM = os.environ["PROGRAM"]
COLUMNS, ROWS = 40, 25


def large_diagram():
    rng = random.Random(1)
    boxes, connectors = [], []
    for row in range(ROWS):
        for column in range(COLUMNS):
            here = len(boxes)
            x, y = column * 24 + rng.randrange(5), row * 9 + rng.randrange(3)
            boxes.append({"x": x, "y": y, "label": f"box {here}"})
            reach = 12 if here % 20 == 0 else 3
            to_row = (row + rng.randint(1, reach)) % ROWS
            to_column = min(max(column + rng.randint(-reach, reach), 0), COLUMNS - 1)
            label = "calls" if here % 3 == 0 else ""
            connectors.append({"from": here, "to": to_row * COLUMNS + to_column, "label": label})
    groups = [{"name": f"group {n}", "boxes": [n, n + 1]} for n in range(0, len(boxes), 10)]
    return {"boxes": boxes, "groups": groups, "connectors": connectors}


def large_group():
    """The same, with one group that holds every box. The editor opens with the cursor on that."""
    return large_diagram() | {"groups": [{"boxes": list(range(COLUMNS * ROWS))}]}


def printed(name):
    run = subprocess.run([PROGRAM, name, "--print"], capture_output=True, check=True, timeout=60)
    assert run.stderr == b"", run.stderr
    return run.stdout.decode()


class Editor:
    """Opens a file for the length of a `with` block."""

    def __init__(self, name):
        ours, theirs = pty.openpty()
        self.terminal, self.far_end = open(ours, "r+b", buffering=0), open(theirs, "rb")
        fcntl.ioctl(theirs, termios.TIOCSWINSZ, struct.pack("HHHH", 50, 200, 0, 0))
        self.process = subprocess.Popen(
            [PROGRAM, name],
            stdin=theirs,
            stdout=theirs,
            stderr=subprocess.DEVNULL,
            start_new_session=True,
            preexec_fn=lambda: fcntl.ioctl(0, termios.TIOCSCTTY, 0),
        )
        self.output = b""

    def __enter__(self):
        self.press(b"", until=b"help")
        return self

    def __exit__(self, *_):
        self.process.kill()
        self.process.wait()
        self.terminal.close()
        self.far_end.close()

    def read(self, patience=0.02):
        if select.select([self.terminal], [], [], patience)[0]:
            self.output += self.terminal.read(1 << 16)

    def wait(self, seconds):
        deadline = time.monotonic() + seconds
        while time.monotonic() < deadline:
            self.read()

    def read_until(self, is_done, seconds, complaint):
        deadline = time.monotonic() + seconds
        while not is_done():
            assert time.monotonic() < deadline, complaint
            self.read()

    def press(self, keys, until=b""):
        """Types the keys, and waits until the editor has drawn that text."""
        self.output = b""
        self.terminal.write(keys)
        self.read_until(lambda: until in self.output, 60, f"the editor didn't show {until}")

    def exit_code(self, seconds=60):
        self.read_until(lambda: self.process.poll() is not None, seconds, "the editor didn't end")
        return self.process.returncode
