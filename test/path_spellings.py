#!/usr/bin/env python3
"""Runs the built program on a real disk, with many spellings of --mesh and --out."""
import pathlib
import shutil
import subprocess
import tempfile

from program import contents, refusal, run
from samples import WIDE_FILE

HEADSET = "--mesh would replace the headset file"
OUT = "--mesh would replace a file of --out"
SAME = "two files of --out are the same file"

# Each case has a shell command that sets it up, the options, and the refusal if there is one.
CASES = [
    ("", "--mesh $PWD/lens.json", HEADSET),
    ("ln -s lens.json m", "--mesh m", HEADSET),
    ("ln lens.json m", "--mesh m", HEADSET),
    ("", "--out r --mesh r/../lens.json", HEADSET),
    ("", "--out r --mesh r/../r/tables.csv", OUT),
    ("", "--out r/. --mesh $PWD/r//maps.svg", OUT),
    ("", "--out . --mesh placements.csv", OUT),
    ("ln -s r link", "--out r --mesh link/tables.csv", OUT),
    ("mkdir r; ln -s r link", "--out link --mesh r/tables.csv", OUT),
    ("ln -s r/tables.csv n; ln -s n m", "--out r --mesh m", OUT),
    ("mkdir r; ln -s m r/maps.svg", "--out r/. --mesh r/m", OUT),
    ("mkdir r; echo old > m; ln m r/maps.svg", "--out r --mesh m", OUT),
    ("mkdir r; ln -s tables.csv r/placements.csv", "--out r", SAME),
    ("cp lens.json other; ln other m", "--mesh m", "--mesh would replace a file that isn't a mesh"),
    ("", "--out r --mesh r/deeper/m", '"r/deeper/m": no such file or folder'),
    ("", "--out r --mesh r", '"r": it\'s a folder'),
    ("", "--out r --mesh r/", '"r/": the path or the operation is invalid'),
    ("mkdir r; ln -s new/ r/maps.svg", "--out r --mesh m", '"r/maps.svg": the path or the operation is invalid'),
    ("mkdir -p r/maps.svg", "--out r --mesh /dev/stdout", '"r/maps.svg": it\'s a folder'),
    ("", "--out lens.json --mesh m", '"lens.json": it isn\'t a folder'),
    ("", "--out r/. --mesh r/./m", None),
    ("", "--out r --mesh tables.csv", None),
    ("ln -s r link", "--out r --mesh link/m", None),
    ("ln -s elsewhere m", "--out r --mesh m", None),
]

for setup, options, message in CASES:
    with tempfile.TemporaryDirectory() as name:
        folder = pathlib.Path(name)
        shutil.copy(WIDE_FILE, folder / "lens.json")
        subprocess.run(setup, shell=True, cwd=folder, check=True)
        before = contents(folder)

        arguments = [word.replace("$PWD", name) for word in options.split()]
        result = run("lens.json", "--tolerance", 50, *arguments, cwd=folder)
        if message:
            assert result == refusal(2, message), (options, result)

            # The --out folder is made before the paths are judged, so it may be left, empty.
            after = contents(folder)
            if "r" not in before and (folder / "r").is_dir():
                del after["r"]
            assert after == before, options
        else:
            assert (result.exit_code, result.stderr) == (0, ""), (options, result)
            assert (folder / options.split()[-1]).read_text().startswith('{"vertices":'), options
            assert (folder / "r/tables.csv").read_text().startswith("color,"), options
