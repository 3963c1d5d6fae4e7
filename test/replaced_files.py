#!/usr/bin/env python3
"""Gives --mesh files with random contents. It must replace just those that are empty or begin like a mesh."""
import os
import pathlib
import random
import re
import shutil
import subprocess

from model import HEADSETS

REPLACEABLE = re.compile(rb'\Z|[ \t\r\n]*\{[ \t\r\n]*"vertices"')
REFUSAL = b"lenswarp: --mesh would replace a file that isn't a mesh\n"
CALIBRATION = (HEADSETS / "folding.json").read_bytes()
COMMAND = [os.environ["PROGRAM"], HEADSETS / "wide.json", "--tolerance", "50", "--mesh"]


def random_contents(rng):
    """Returns the start of a mesh, which may be cut short or have one part wrong."""

    def space():
        # The longer ones put a token across the end of a read.
        size = rng.choice([0, 1, 5, 4096 - rng.randrange(12), 200_000])
        return bytes(rng.choices(b" \t\r\n", k=size))

    parts = [space(), b"{", space(), b'"', b"vertices", b'"', rng.choice([b"", b": []}", b"\xff"])]
    at = rng.randrange(len(parts))
    wrong = rng.choice([b"", b" ", b"\f", b"\v", b"\0", b"\xef\xbb\xbf", b"[", b"{", b"Vertices", CALIBRATION])
    return b"".join(rng.choice([parts, parts[:at], parts[:at] + [wrong] + parts[at:], parts[:at] + [wrong] + parts[at + 1 :]]))


file = pathlib.Path("file")
summary = subprocess.check_output([*COMMAND, file])
mesh = file.read_bytes()
os.symlink(file, "link")

rng = random.Random(1)
for contents in [b"", b"\n", CALIBRATION, mesh] + [random_contents(rng) for _ in range(150)]:
    file.write_bytes(contents)
    options = [rng.choice(["file", "link"]), *rng.choice([[], ["--out", "o"]])]
    ran = subprocess.run(COMMAND + options, capture_output=True)
    context = (options, re.sub(rb"[ \t\r\n]+", b" ", contents)[:40], ran.returncode, ran.stderr)
    if REPLACEABLE.match(contents):
        assert (ran.returncode, ran.stdout, file.read_bytes()) == (0, summary, mesh), context
        shutil.rmtree("o", ignore_errors=True)
    else:
        assert (ran.returncode, ran.stdout, ran.stderr) == (2, b"", REFUSAL), context
        assert file.read_bytes() == contents and not any(pathlib.Path("o").glob("*")), context

# A descriptor is judged by its file too.
file.write_bytes(CALIBRATION)
with file.open("rb") as stream:
    ran = subprocess.run([*COMMAND, "/dev/stdin"], stdin=stream, capture_output=True)
assert (ran.returncode, ran.stderr, file.read_bytes()) == (2, REFUSAL, CALIBRATION), ran

# Standard output is only added to, so its file may hold anything.
for name in ("/dev/stdout", "/dev/fd/1"):
    file.write_bytes(b"log\n")
    with file.open("ab") as stream:
        subprocess.run([*COMMAND, name], stdout=stream, check=True)
    assert file.read_bytes() == b"log\n" + mesh + summary, name
