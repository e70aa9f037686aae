#!/usr/bin/env -S python3 -B
"""Writes to the inputs of the built program, in the ways that only a real system shows."""
import mmap
import os
import pathlib
import signal
import tempfile
import time

from hovering import hovering, track_line
from program import finish, run, start

UPLOAD = "schedule 0 2\nlimit 2\n" + hovering("a")
UNUSABLE = hovering("b", height=50)
WRITER = "a program has it open for writing"
CHANGED = "it has changed since it was read"
USED = "standard input is a file that's open for writing, or that has been partly read"

# Both tracks fail, but the start of LATE and the end of EARLY would pass. The comments take a while to read.
EARLY, LATE = (
    (track_line(0) + track_line(1, sideways=first) + "#\n" * 2_000_000 + track_line(2, sideways=last)).encode()
    for first, last in [(9, 0), (0, 9)]
)
upload, track = pathlib.Path("upload"), pathlib.Path("track")


def reset():
    for path, contents in [(upload, UPLOAD.encode()), (track, LATE)]:
        path.unlink(missing_ok=True)
        path.write_bytes(contents)


def bytes_read(process):
    try:
        return int(pathlib.Path(f"/proc/{process.pid}/io").read_text().split()[1])
    except PermissionError:  # Only root may ask once the program has ended.
        return len(LATE)


def run_with(change, arguments="upload track"):
    """Stops the program between the track's two ends, and makes the change."""
    for _ in range(100):
        reset()
        process = start(arguments, "STET_CORES=1")  # One core reads the track in order.
        while process.poll() is None and bytes_read(process) < len(LATE) // 8:
            pass
        if process.returncode is None:
            os.kill(process.pid, signal.SIGSTOP)
            os.waitid(os.P_PID, process.pid, os.WSTOPPED | os.WEXITED | os.WNOWAIT)
            is_in_time = bytes_read(process) < len(LATE) * 3 // 4
            if is_in_time:
                time.sleep(0.02)  # Two changes within a tick of the disk's clock may get the same time.
                change()
            os.kill(process.pid, signal.SIGCONT)
            if is_in_time:
                return finish(process)
        finish(process)
    raise AssertionError("the program was never caught in the middle of the track")


def expect_refusal(outcome, name, reason):
    code, stdout, stderr = outcome
    assert (code, stdout) == (2, ""), outcome
    assert stderr.startswith(f"orbitcheck: {name}: ") and stderr.endswith(f": {reason}\n"), outcome
    assert stderr.count("\n") == 1, outcome


def overwrite_keeping_time():
    before = track.stat()
    with open(track, "r+b") as file:
        file.write(EARLY)
    os.utime(track, ns=(before.st_atime_ns, before.st_mtime_ns))


reset()
undisturbed = run("upload track")
assert undisturbed.code == 1 and "FAIL: 2 s covered" in undisturbed.stdout, undisturbed

# A write may be under way.
with open(track, "r+b"):
    expect_refusal(run("upload track"), "track", WRITER)

# A memory map is a writer even once its file has been closed.
with open(track, "r+b") as file:
    mapped = mmap.mmap(file.fileno(), 0)
with mapped:
    expect_refusal(run("upload track"), "track", WRITER)

expect_refusal(run_with(overwrite_keeping_time), "track", CHANGED)

# The upload's writer hasn't yet added its last set.
reset()
with open(upload, "a") as file:
    expect_refusal(run("upload track"), "upload", WRITER)
    file.write(UNUSABLE)

# The upload has been read by now, but the run isn't over.
expect_refusal(run_with(lambda: upload.write_text(UPLOAD + UNUSABLE)), "upload", CHANGED)


def replace(path):
    pathlib.Path("new").write_bytes(EARLY)
    os.rename("new", path)


def relink():
    os.symlink(upload, "new")
    os.rename("new", "link")


# These set the file's time of last change, but leave its bytes alone.
for path in [upload, track]:
    for touch in [replace, os.remove, lambda p: os.rename(p, "old"), lambda p: os.chmod(p, 0o400)]:
        assert run_with(lambda: touch(path)) == undisturbed
expect_refusal(run_with(lambda: (overwrite_keeping_time(), replace(track))), "track", CHANGED)

# A writer that comes late and writes nothing changes nothing.
writers = []
assert run_with(lambda: writers.append(open(track, "r+b"))) == undisturbed
writers.pop().close()

# A link is followed, but only once.
os.symlink(track, "link")
expect_refusal(run("upload link 3>> track"), "track", WRITER)
assert run_with(relink, "upload link") == undisturbed

# The program's limits don't let it ask about the writers of these, but their times still tell.
for arguments in ["upload - < track", "upload /dev/stdin < track", "/dev/fd/3 /proc/self/fd/4 3< upload 4< track"]:
    reset()
    assert run(arguments) == undisturbed, arguments
    assert run_with(lambda: replace(track), arguments) == undisturbed, arguments
    expect_refusal(run_with(overwrite_keeping_time, arguments), "track", CHANGED)

# Standard input is open for writing too, or its first line has been read.
reset()
expect_refusal(run("upload - <> track"), "track", USED)
with open(track, "rb", buffering=0) as file:
    file.readline()
    expect_refusal(run("upload -", stdin=file), "track", USED)

# A pipe has a writer, and is read all the same.
reset()
os.mkfifo("fifo")
for arguments, path in [("fifo track", upload), ("upload fifo", track)]:
    process = start(arguments)
    pathlib.Path("fifo").write_bytes(path.read_bytes())
    assert finish(process) == undisturbed, arguments


def overwrite_through_map():
    with open(track, "r+b") as file:
        writers.append(mmap.mmap(file.fileno(), 0))
    assert writers[0][:] == LATE
    writers[0][:] = EARLY


# On a disk in memory, writing to mapped pages that have been read changes none of the file's times.
if os.access("/dev/shm", os.W_OK):
    with tempfile.TemporaryDirectory(dir="/dev/shm") as folder:
        track = pathlib.Path(folder, "track")
        expect_refusal(run_with(overwrite_through_map, f"upload {track}"), "track", CHANGED)
