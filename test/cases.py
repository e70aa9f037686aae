"""Runs one of the owner's cases through the built program. Their tracks are in tracks/."""
import os
import pathlib
import re
import subprocess

here = pathlib.Path(__file__).resolve().parent
example = (here.parent / "example" / "upload.txt").read_text()
ALPHA, BRAVO, CHARLIE = re.split(r"^set .*\n +start .*\n", example, flags=re.M)[1:]


def track(name, first=0, end=None):
    lines = (here / "tracks" / f"{name}.txt").read_text().splitlines(keepends=True)
    return "".join(lines[first:end])


def check(options, schedule, sets, positions, code, report="", error=""):
    """Tries the track as a file and as a pipe. Each set is a name, a start and its other keys."""
    upload = f"schedule {schedule}\nlimit 2\n" + "".join("set %s\nstart %d\n%s" % each for each in sets)
    pathlib.Path("upload").write_text(upload)
    pathlib.Path("track").write_text(positions)
    for name in ["track", "-"]:
        command = [os.environ["PROGRAM"], *options.split(), "upload", name]
        run = subprocess.run(command, input=positions, text=True, capture_output=True)
        assert (run.returncode, run.stdout) == (code, report), run
        assert error in run.stderr and bool(error) == bool(run.stderr), run
