#!/usr/bin/env python3
"""Holds one eye's run in the middle of its saves, and starts the other eye's in the same folder."""
import json
import os
import pathlib
import signal
import subprocess
import time

from model import HEADSETS


def start(eye, folder, mesh):
    command = [os.environ["PROGRAM"], f"{eye}.json", "--out", folder, "--mesh", mesh]
    return subprocess.Popen(command, stdout=subprocess.PIPE)


def finish(process):
    process.communicate(timeout=60)
    assert process.returncode == 0, process


def contents(folder):
    return {path.name: path.read_bytes() for path in pathlib.Path(folder).iterdir()}


wide = json.loads((HEADSETS / "wide.json").read_text())
for eye, center_x in (("left", 1105), ("right", 1050)):
    pathlib.Path(f"{eye}.json").write_text(json.dumps(wide | {"center_x": center_x}))
finish(start("right", "alone", "alone/mesh.json"))

os.symlink("b", "link")
for folder, spelling, is_killed in (("a", "./a/.", False), ("b", "link", False), ("c", os.path.abspath("c"), True)):
    # The mesh is far larger than a pipe holds, so this run is stuck until it's read.
    with start("left", folder, "/dev/stdout") as first:
        assert first.stdout.read(1) == b"{"
        with start("right", spelling, f"{folder}/mesh.json") as second:
            time.sleep(2)
            saved_out_of_turn = list(contents(folder))
            if is_killed:
                first.kill()
            else:
                finish(first)
            finish(second)

    assert contents(folder) == contents("alone"), ("the folder isn't just the second run's", spelling)
    assert not saved_out_of_turn, spelling

# The turn lasts until the last file is saved, so the first run may be paused after any of them.
for name in contents("alone"):
    folder = f"after-{name}"
    with start("left", folder, f"{folder}/mesh.json") as first:
        while not os.path.exists(f"{folder}/{name}") and first.poll() is None:
            time.sleep(0.0001)
        first.send_signal(signal.SIGSTOP)
        with start("right", folder, f"{folder}/mesh.json") as second:
            time.sleep(1)
            first.send_signal(signal.SIGCONT)
            finish(first)
            finish(second)

    assert contents(folder) == contents("alone"), folder
