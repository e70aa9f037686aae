#!/usr/bin/env -S python3 -B
"""Gives the track on every kind of standard input. A file is only read if changes to it can be told."""
import itertools
import os
import pathlib
import socket

from hovering import hovering, track_line
from program import run

TRACK = ("# a track\n" + track_line(0) + track_line(1)).encode()
pathlib.Path("upload").write_text("schedule 0 1\nlimit 2\n" + hovering("a"))


def run_on(descriptor, options="", name="-"):
    """Runs the program with this as its standard input, and then closes it."""
    outcome = run(f"{options} upload {name}", stdin=descriptor)
    os.close(descriptor)
    return outcome


def opened(flags, contents=TRACK):
    pathlib.Path("track").write_bytes(contents)
    return os.open("track", flags)


def refused(reason):
    return 2, "", f"orbitcheck: track: {reason}\n"


report = run_on(opened(os.O_RDONLY), name="track")
assert report.code == 0, report

modes = [os.O_RDONLY, os.O_RDWR, os.O_RDWR | os.O_APPEND, os.O_WRONLY]
offsets = [0, 1, TRACK.index(b"\n") + 1, len(TRACK)]
for flags, offset, is_removed, options in itertools.product(modes, offsets, [False, True], ["", "--step 2"]):
    descriptor = opened(flags)
    os.lseek(descriptor, offset, os.SEEK_SET)
    if (flags, offset) == (os.O_RDONLY, 0):
        expected = run_on(os.dup(descriptor), options, "track")
    else:
        expected = refused("standard input is a file that's open for writing, or that has been partly read")
    if is_removed:
        os.remove("track")
    outcome = run_on(descriptor, options)
    assert outcome == expected, (flags, offset, is_removed, options, outcome)

for descriptor in [opened(os.O_RDONLY, b""), os.open(os.devnull, os.O_RDWR)]:
    assert run_on(descriptor) == refused("the track has no positions")

# What has been read from these can't change, so it doesn't matter that they have writers.
reader, writer = os.pipe()
os.write(writer, TRACK)
os.close(writer)
os.read(reader, offsets[2])
assert run_on(reader) == report

near, far = socket.socketpair()
far.sendall(TRACK)
far.shutdown(socket.SHUT_WR)
assert run_on(near.detach()) == report

keyboard, terminal = os.openpty()
os.write(keyboard, TRACK + b"\x04")
assert run_on(terminal) == report
