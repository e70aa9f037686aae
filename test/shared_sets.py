#!/usr/bin/env -S python3 -B
"""Judges so many sets that each part's are shared among cores, and each of them alone."""
import pathlib
import re
import subprocess
import sys

from program import run

COPIES = 300

example = pathlib.Path(__file__).resolve().parent.parent / "example"
pathlib.Path("track").write_bytes(subprocess.check_output([sys.executable, example / "track.py"]))
header, *bodies = re.split(r"^set .*\n", (example / "upload.txt").read_text(), flags=re.M)


def verdicts(sets, arguments="upload track", before=""):
    """Returns what the report says of each set, without its name."""
    pathlib.Path("upload").write_text(header + "".join(f"set s{n}\n{body}" for n, body in enumerate(sets)))
    outcome = run(arguments, before)
    assert (outcome.code, outcome.stderr) == (1, ""), outcome
    return re.split(r"\n  s\d+: ", outcome.stdout.split("\n\n")[0])[1:]


alone = [verdicts([body])[0] for body in bodies]
assert alone[0].startswith("usable 0 to 15214 "), alone
for command in [("upload track", ""), ("upload -", "cat track |"), ("upload track", "STET_CORES=1")]:
    together = verdicts(bodies * COPIES, *command)
    assert together == alone * COPIES, (command, set(together), alone)

# The same for a track that has to be filled.
sparse = ("--step 300 upload -", "awk '$1 % 300 == 0' track |")
alone = [verdicts([body], *sparse)[0] for body in bodies]
assert alone[0].startswith("usable 0 to 15214 "), alone
assert verdicts(bodies * COPIES, *sparse) == alone * COPIES
