#!/usr/bin/env python3
"""Holds one eye's run in the middle of its saves, and starts the other eye's in the same folder."""
import os
import signal
import time

from program import contents, start, write_headset
from samples import WIDE


def start_eye(eye, folder, mesh):
    return start(f"{eye}.json", "--out", folder, "--mesh", mesh)


def finish(process):
    process.communicate(timeout=60)
    assert process.returncode == 0, process


for eye, center_x in (("left", 1105), ("right", 1050)):
    write_headset(WIDE | {"center_x": center_x}, f"{eye}.json")
finish(start_eye("right", "alone", "alone/mesh.json"))

os.symlink("b", "link")
for folder, spelling, is_killed in (("a", "./a/.", False), ("b", "link", False), ("c", os.path.abspath("c"), True)):
    # The mesh is far larger than a pipe holds, so this run is stuck until it's read.
    with start_eye("left", folder, "/dev/stdout") as first:
        assert first.stdout.read(1) == b"{"
        with start_eye("right", spelling, f"{folder}/mesh.json") as second:
            time.sleep(2)
            saved_out_of_turn = list(contents(folder))
            if is_killed:
                first.kill()
            else:
                finish(first)
            finish(second)

    assert contents(folder) == contents("alone"), ("the folder isn't just the second run's", spelling)
    assert not saved_out_of_turn, spelling

# The turn lasts until the last file is saved, so the first run may be paused after any of them.
for name in contents("alone"):
    folder = f"after-{name}"
    with start_eye("left", folder, f"{folder}/mesh.json") as first:
        while not os.path.exists(f"{folder}/{name}") and first.poll() is None:
            time.sleep(0.0001)
        first.send_signal(signal.SIGSTOP)
        with start_eye("right", folder, f"{folder}/mesh.json") as second:
            time.sleep(1)
            first.send_signal(signal.SIGCONT)
            finish(first)
            finish(second)

    assert contents(folder) == contents("alone"), folder
