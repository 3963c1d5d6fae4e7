"""Runs the built program, $PROGRAM, and reads what it prints and saves."""
import collections
import csv
import json
import os
import pathlib
import re
import subprocess

Result = collections.namedtuple("Result", "exit_code stdout stderr")


def printed(summary):
    return Result(0, summary, "")


def refusal(exit_code, message):
    return Result(exit_code, "", f"lenswarp: {message}\n")


def command(arguments):
    return [os.environ["PROGRAM"], *map(str, arguments)]


def start(*arguments):
    """Returns the running process, whose output goes to a pipe."""
    return subprocess.Popen(command(arguments), stdout=subprocess.PIPE)


def run(*arguments, stdout=subprocess.PIPE, **options):
    """Returns the run's Result. The options are those of subprocess.run."""
    ran = subprocess.run(command(arguments), stdout=stdout, stderr=subprocess.PIPE, **options)
    return Result(ran.returncode, (ran.stdout or b"").decode(), ran.stderr.decode())


def run_ok(*arguments, **options):
    """Like run, for a run that has to succeed. Returns what it prints."""
    result = run(*arguments, **options)
    assert result.exit_code == 0, (arguments, result)
    return result.stdout


def write_headset(headset, name="headset.json"):
    pathlib.Path(name).write_text(json.dumps(headset))
    return name


def run_with_out(headset, tolerance):
    """Saves the headset's results in out/, for saved_rows to read. Returns the summary."""
    return run_ok(write_headset(headset), "--tolerance", tolerance, "--out", "out")


def printed_usable_radius(summary):
    return float(re.match(r"Usable viewing radius: (\S+) px", summary)[1])


def saved_rows(name):
    with open(f"out/{name}") as file:
        yield from csv.DictReader(file)


def saved_entries(color):
    return [
        (float(row["view_radius"]), float(row["panel_radius"]))
        for row in saved_rows("tables.csv")
        if row["color"] == color
    ]


def contents(folder):
    """Returns all that's below a folder, by path: a link's target, a file's bytes, or else a mode."""

    def content(path):
        if path.is_symlink():
            return path.readlink()
        return path.read_bytes() if path.is_file() else path.stat().st_mode

    return {str(path.relative_to(folder)): content(path) for path in pathlib.Path(folder).rglob("*")}
