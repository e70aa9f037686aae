"""Starts the built program, for the scripts. Each script runs in an empty folder."""
import collections
import subprocess
from subprocess import PIPE

Outcome = collections.namedtuple("Outcome", "code stdout stderr")


def start(arguments, before="", stdin=None):
    """Both texts are the shell's. So `arguments` may redirect, and `before` may be a setting or a pipe."""
    command = f'{before} exec "$PROGRAM" {arguments}'
    return subprocess.Popen(command, shell=True, stdin=stdin, stdout=PIPE, stderr=PIPE)


def finish(process, piped=None):
    stdout, stderr = process.communicate(None if piped is None else piped.encode())
    return Outcome(process.returncode, stdout.decode(), stderr.decode())


def run(arguments, before="", stdin=None, piped=None):
    """Standard input is the open file `stdin`, or a pipe that holds the text `piped`."""
    return finish(start(arguments, before, stdin if piped is None else PIPE), piped)
