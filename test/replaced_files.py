#!/usr/bin/env python3
"""Gives --mesh files with random contents. It must replace just those that are empty or begin like a mesh."""
import os
import pathlib
import random
import re
import shutil

from program import contents, printed, refusal, run, run_ok
from samples import FOLDING_FILE, WIDE_FILE

REPLACEABLE = re.compile(rb'\Z|[ \t\r\n]*\{[ \t\r\n]*"vertices"')
REFUSAL = refusal(2, "--mesh would replace a file that isn't a mesh")
CALIBRATION = FOLDING_FILE.read_bytes()
ARGUMENTS = [WIDE_FILE, "--tolerance", 50, "--mesh"]


def random_contents(rng):
    """Returns the start of a mesh, which may be cut short or have one part wrong."""

    def space():
        # The longer ones put a token across the end of a read.
        size = rng.choice([0, 1, 5, 4096 - rng.randrange(12), 200_000])
        return bytes(rng.choices(b" \t\r\n", k=size))

    parts = [space(), b"{", space(), b'"', b"vertices", b'"', rng.choice([b"", b": []}", b"\xff"])]
    at = rng.randrange(len(parts))
    wrong = rng.choice([b"", b" ", b"\f", b"\v", b"\0", b"\xef\xbb\xbf", b"[", b"{", b"Vertices", CALIBRATION])
    return b"".join(rng.choice([parts, parts[:at], parts[:at] + [wrong] + parts[at:], parts[:at] + [wrong] + parts[at + 1 :]]))


file = pathlib.Path("file")
summary = run_ok(*ARGUMENTS, file)
mesh = file.read_bytes()
os.symlink(file, "link")

rng = random.Random(1)
for held in [b"", b"\n", CALIBRATION, mesh] + [random_contents(rng) for _ in range(150)]:
    file.write_bytes(held)
    options = [rng.choice(["file", "link"]), *rng.choice([[], ["--out", "o"]])]
    result = run(*ARGUMENTS, *options)
    context = (options, re.sub(rb"[ \t\r\n]+", b" ", held)[:40], result)
    if REPLACEABLE.match(held):
        assert result == printed(summary) and file.read_bytes() == mesh, context
        shutil.rmtree("o", ignore_errors=True)
    else:
        assert result == REFUSAL, context
        assert file.read_bytes() == held and not contents("o"), context

# A descriptor is judged by its file too.
file.write_bytes(CALIBRATION)
with file.open("rb") as stream:
    result = run(*ARGUMENTS, "/dev/stdin", stdin=stream)
assert result == REFUSAL and file.read_bytes() == CALIBRATION, result

# Standard output is only added to, so its file may hold anything.
for name in ("/dev/stdout", "/dev/fd/1"):
    file.write_bytes(b"log\n")
    with file.open("ab") as stream:
        run_ok(*ARGUMENTS, name, stdout=stream)
    assert file.read_bytes() == b"log\n" + mesh + summary.encode(), name
