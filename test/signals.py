#!/usr/bin/env python3
"""Sends signals to the built program while it's busy. Only a real clock can show that it's in time."""
import json
import os
import resource
import signal
import time

from helpers import Editor, large_group

RESCUED = "boxes-rescued-1.json"


def check_rescued(name, keys, interrupt, is_entered=True):
    """Names the file's group, presses the keys, and interrupts the editor a second later."""
    with Editor(name) as editor:
        editor.press(b"eword", until=b"word")
        if is_entered:
            editor.press(b"\r", until=b"*")
        editor.press(keys)
        editor.wait(1)
        interrupt(editor)
    with open(RESCUED) as file:
        assert json.load(file)["groups"][0]["name"] == "word"
    os.remove(RESCUED)


def sending(sign):
    def interrupt(editor):
        editor.process.send_signal(sign)
        assert editor.exit_code(seconds=10) == -sign

    return interrupt


def closing_the_terminal(editor):
    editor.terminal.close()
    assert editor.process.wait(timeout=10) == -signal.SIGHUP


def sending_more_until_it_ends(editor):
    deadline = time.monotonic() + 10
    while editor.process.poll() is None and time.monotonic() < deadline:
        editor.process.send_signal(signal.SIGTERM)
        editor.read(patience=0.001)
    assert editor.process.poll() == -signal.SIGTERM


def jamming_the_terminal(editor):
    for _ in range(60):
        editor.terminal.write(b"\x0c")  # Each Ctrl-L draws the whole screen, which nobody reads.
        time.sleep(0.03)
    editor.process.send_signal(signal.SIGTERM)
    time.sleep(6)
    assert editor.exit_code() == -signal.SIGTERM


resource.setrlimit(resource.RLIMIT_CORE, (0, 0))  # SIGQUIT would leave one.
with open("group.json", "w") as file:
    json.dump(large_group(), file)
with Editor("group.json") as editor:
    editor.press(b"sq")
    assert editor.exit_code() == 0

for keys in [b"L", b"kk" + b"r" * 30]:
    for sign in [signal.SIGTERM, signal.SIGHUP]:
        check_rescued("group.json", keys, sending(sign))

# Each way to be busy, with each way to be stopped. The first is one key that takes far longer than
# the editor is given here, since it pastes the diagram over itself.
for keys in [b"ylllljjp", b"\t" + b"JK" * 2000]:
    signs = [signal.SIGTERM, signal.SIGINT, signal.SIGQUIT]
    for interrupt in [*map(sending, signs), closing_the_terminal, sending_more_until_it_ends]:
        check_rescued("group.json", keys, interrupt)

check_rescued("group.json", b"", sending_more_until_it_ends, is_entered=False)
check_rescued("group.json", b"", jamming_the_terminal)

with open("huge.json", "w") as file:
    json.dump({"boxes": [{"x": 0, "y": 0, "width": 6000, "height": 5000}], "groups": [{"boxes": [0]}]}, file)
check_rescued("huge.json", b"x\r", sending(signal.SIGTERM))
