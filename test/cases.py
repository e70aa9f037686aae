#!/usr/bin/env -S python3 -B
"""Runs each case in cases.jsonl through the built program, with its track in a file and in a pipe.

The cases are in the owner's format, so to add one, append its line as it came. `about` is optional.
The owner's own files are rewritten between tickets, which is why no test reads them.
"""
import json
import pathlib
import shlex

from program import run

for number, line in enumerate(pathlib.Path(__file__).with_name("cases.jsonl").read_text().splitlines(), 1):
    case = json.loads(line)
    *options, upload_name, track_name = case["args"]
    track = case["input"] if track_name == "-" else case["files"][track_name]
    pathlib.Path("upload").write_bytes(case["files"][upload_name].encode())
    pathlib.Path("track").write_bytes(track.encode())

    error = case.get("error_has", "")
    for source, piped in [("track", None), ("-", track)]:
        outcome = run(shlex.join([*options, "upload", source]), piped=piped)
        failure = (f"case {number}", case.get("about"), source, outcome)
        assert (outcome.code, outcome.stdout) == (case["exit"], case.get("output", "")), failure
        assert error in outcome.stderr and bool(error) == bool(outcome.stderr), failure
