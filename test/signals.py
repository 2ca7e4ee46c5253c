#!/usr/bin/env python3
"""Sends signals to the built program while it's busy. Only a real clock can show that it's in time."""
import json
import os
import signal
import time

from helpers import Editor, large_group

RESCUED = "boxes-rescued-1.json"


def rename_group(editor):
    editor.press(b"eword", until=b"Name of the group")
    editor.press(b"\r", until=b"*")


def check_rescued():
    with open(RESCUED) as file:
        assert [group["name"] for group in json.load(file)["groups"]] == ["word"]
    os.remove(RESCUED)


with open("group.json", "w") as file:
    json.dump(large_group(), file)
with Editor("group.json") as editor:
    editor.press(b"sq")
    assert editor.exit_code() == 0

for keys in [b"L", b"kk" + b"r" * 30]:
    for sign in [signal.SIGTERM, signal.SIGHUP]:
        with Editor("group.json") as editor:
            rename_group(editor)
            editor.press(keys)
            time.sleep(1)
            editor.process.send_signal(sign)
            assert editor.exit_code() == -sign
        check_rescued()
