#!/usr/bin/env python3
"""Puts random things where the four files go. A run must save each of them, or change nothing."""
import collections
import os
import pathlib
import random
import socket
import tempfile

from program import contents, printed, refusal, run
from samples import WIDE_FILE

MESH = "mesh.json"
OUT_NAMES = ["tables.csv", "placements.csv", "maps.svg"]
NOT_A_FILE = "it's a pipe, a socket or a device that can't be used here"
UNSAVABLE = {"folder": "it's a folder", "pipe": NOT_A_FILE, "socket": NOT_A_FILE}


def save(names):
    mesh = ["--mesh", f"o/{MESH}"] if MESH in names else []
    return run(WIDE_FILE, "--tolerance", 50, "--out", "o", *mesh, timeout=60)


def make(kind, path):
    if kind == "file":
        path.write_text('{"vertices": []}')
    elif kind == "folder":
        path.mkdir()
    elif kind == "pipe":
        os.mkfifo(path)
    elif kind == "socket":
        with socket.socket(socket.AF_UNIX) as listener:
            listener.bind(str(path))


def make_alias(original, path, rng):
    if original.exists() and rng.random() < 0.5:
        os.link(original.resolve(), path)
    else:
        path.symlink_to(rng.choice([original.name, f"../o/{original.name}", original.resolve()]))


def fill(folder, names, rng):
    """Returns the kind of thing that each name leads to."""
    kinds = {}
    for name in names:
        kinds[name] = rng.choice(["missing", "file"] * 6 + list(UNSAVABLE))
        path = folder / name
        while rng.random() < 0.3:
            path.symlink_to(path.name + "-target")
            path = folder / (path.name + "-target")
        others = [other for other in kinds if other != name and kinds[other] not in UNSAVABLE]
        if others and rng.random() < 0.15:
            other = rng.choice(others)
            kinds[name] = kinds[other]
            make_alias(folder / other, path, rng)
        else:
            make(kinds[name], path)
    return kinds


def identity(path):
    return path.stat().st_ino if path.exists() else path.resolve()


def expected_message(folder, kinds):
    out_files = {identity(folder / name) for name in OUT_NAMES}
    if MESH in kinds and identity(folder / MESH) in out_files:
        return "--mesh would replace a file of --out"
    for name, kind in kinds.items():
        if kind in UNSAVABLE:
            return f'"o/{name}": {UNSAVABLE[kind]}'
    return "two files of --out are the same file" if len(out_files) < 3 else None


out = pathlib.Path("o")
summary = save([MESH] + OUT_NAMES).stdout
outputs = contents(out)

rng = random.Random(1)
endings = collections.Counter()
for names in [OUT_NAMES, [MESH] + OUT_NAMES] * 75:
    with tempfile.TemporaryDirectory() as scratch:
        os.chdir(scratch)
        out.mkdir()
        kinds = fill(out, names, rng)
        before = contents(out)
        message = expected_message(out, kinds)

        result = save(names)
        if message:
            assert result == refusal(2, message), (kinds, result)
            assert contents(out) == before, ("a refused run changed the folder", kinds)
        else:
            assert result == printed(summary), (kinds, result)
            assert contents(out) == before | {(out / name).resolve().name: outputs[name] for name in names}, kinds
        endings[message] += 1

# Files were saved, both clashes were met, and each name was refused for each reason.
assert len(endings) == 11 and endings[None] >= 30, endings
