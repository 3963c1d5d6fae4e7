#!/usr/bin/env python3
"""Runs the built program on a real disk, with many spellings of --mesh and --out."""
import pathlib
import shutil
import subprocess
import tempfile

from model import HEADSETS

HEADSET = "lenswarp: --mesh would replace the headset file\n"
OUT = "lenswarp: --mesh would replace a file of --out\n"
SAME = "lenswarp: two files of --out are the same file\n"

# Each case has a shell command that sets it up, the options, and the refusal if there is one.
CASES = [
    ("", "--mesh $PWD/lens.json", HEADSET),
    ("ln -s lens.json m", "--mesh m", HEADSET),
    ("ln lens.json m", "--mesh m", HEADSET),
    ("", "--out r --mesh r/../lens.json", HEADSET),
    ("", "--out r --mesh r/../r/tables.csv", OUT),
    ("", "--out r/. --mesh $PWD/r//maps.svg", OUT),
    ("", "--out . --mesh placements.csv", OUT),
    ("ln -s r link", "--out r --mesh link/tables.csv", OUT),
    ("mkdir r; ln -s r link", "--out link --mesh r/tables.csv", OUT),
    ("ln -s r/tables.csv n; ln -s n m", "--out r --mesh m", OUT),
    ("mkdir r; ln -s m r/maps.svg", "--out r/. --mesh r/m", OUT),
    ("mkdir r; echo old > m; ln m r/maps.svg", "--out r --mesh m", OUT),
    ("mkdir r; ln -s tables.csv r/placements.csv", "--out r", SAME),
    ("cp lens.json other; ln other m", "--mesh m", "lenswarp: --mesh would replace a file that isn't a mesh\n"),
    ("", "--out r --mesh r/deeper/m", 'lenswarp: "r/deeper/m": no such file or folder\n'),
    ("", "--out r --mesh r", 'lenswarp: "r": it\'s a folder\n'),
    ("", "--out r --mesh r/", 'lenswarp: "r/": the path or the operation is invalid\n'),
    ("mkdir r; ln -s new/ r/maps.svg", "--out r --mesh m", 'lenswarp: "r/maps.svg": the path or the operation is invalid\n'),
    ("mkdir -p r/maps.svg", "--out r --mesh /dev/stdout", 'lenswarp: "r/maps.svg": it\'s a folder\n'),
    ("", "--out lens.json --mesh m", 'lenswarp: "lens.json": it isn\'t a folder\n'),
    ("", "--out r/. --mesh r/./m", ""),
    ("", "--out r --mesh tables.csv", ""),
    ("ln -s r link", "--out r --mesh link/m", ""),
    ("ln -s elsewhere m", "--out r --mesh m", ""),
]


def contents(folder):
    return {path: path.read_bytes() for path in folder.rglob("*") if path.is_file()}


for setup, options, refusal in CASES:
    with tempfile.TemporaryDirectory() as name:
        folder = pathlib.Path(name)
        shutil.copy(HEADSETS / "wide.json", folder / "lens.json")
        subprocess.run(setup, shell=True, cwd=folder, check=True)
        before = contents(folder)

        command = f'"$PROGRAM" lens.json --tolerance 50 {options}'
        done = subprocess.run(command, shell=True, cwd=folder, capture_output=True, encoding="utf-8")
        assert (done.returncode, done.stderr) == (2 if refusal else 0, refusal), (options, done)
        if refusal:
            assert done.stdout == "" and contents(folder) == before, options
        else:
            assert (folder / options.split()[-1]).read_text().startswith('{"vertices":'), options
            assert (folder / "r/tables.csv").read_text().startswith("color,"), options
