#!/usr/bin/env python3
"""Gives the track on every kind of standard input. A file is only read if changes to it can be told."""
import itertools
import os
import pathlib
import socket
import subprocess

ORBIT = "epoch 0\nsemi_major_axis 42164174.4178\neccentricity 0\ninclination 0\nnode 0\nperigee 0\nmean_anomaly 0\n"
TRACK = b"# a track\n0 42164174.4178 0 0\n1 42164174.4178 0 0\n"
pathlib.Path("upload").write_text(f"schedule 0 1\nlimit 2\nset a\nstart 0\n{ORBIT}")


def run(options, descriptor, name="-"):
    command = [os.environ["PROGRAM"], *options, "upload", name]
    done = subprocess.run(command, stdin=descriptor, text=True, capture_output=True)
    os.close(descriptor)
    return done.returncode, done.stdout, done.stderr


def opened(flags, contents=TRACK):
    pathlib.Path("track").write_bytes(contents)
    return os.open("track", flags)


def refused(reason):
    return 2, "", f"orbitcheck: track: {reason}\n"


report = run([], opened(os.O_RDONLY), "track")
assert report[0] == 0, report

modes = [os.O_RDONLY, os.O_RDWR, os.O_RDWR | os.O_APPEND, os.O_WRONLY]
offsets = [0, 1, TRACK.index(b"\n") + 1, len(TRACK)]
for flags, offset, is_removed, options in itertools.product(modes, offsets, [False, True], [[], ["--step", "2"]]):
    descriptor = opened(flags)
    os.lseek(descriptor, offset, os.SEEK_SET)
    if (flags, offset) == (os.O_RDONLY, 0):
        expected = run(options, os.dup(descriptor), "track")
    else:
        expected = refused("standard input is a file that's open for writing, or that has been partly read")
    if is_removed:
        os.remove("track")
    outcome = run(options, descriptor)
    assert outcome == expected, (flags, offset, is_removed, options, outcome)

for descriptor in [opened(os.O_RDONLY, b""), os.open(os.devnull, os.O_RDWR)]:
    assert run([], descriptor) == refused("the track has no positions")

# What has been read from these can't change, so it doesn't matter that they have writers.
reader, writer = os.pipe()
os.write(writer, TRACK)
os.close(writer)
os.read(reader, offsets[2])
assert run([], reader) == report

near, far = socket.socketpair()
far.sendall(TRACK)
far.shutdown(socket.SHUT_WR)
assert run([], near.detach()) == report

keyboard, terminal = os.openpty()
os.write(keyboard, TRACK + b"\x04")
assert run([], terminal) == report
