"""Runs the built program and times it, for the scripts in this folder."""
import os
import resource
import subprocess
import time
from typing import NamedTuple


class Run(NamedTuple):
    returncode: int
    stdout: str
    stderr: str
    seconds: float  # Of processor time, which the scripts that run beside this one hardly change.
    elapsed: float  # By the clock.


def processor_seconds():
    usage = resource.getrusage(resource.RUSAGE_CHILDREN)
    return usage.ru_utime + usage.ru_stime


def run(text, file=None, keeps_output=True, timeout=60):
    """Gives the program a song, in `file` if one is named and otherwise on standard input."""
    command, song = [os.environ["PROGRAM"]], text.encode()
    if file:
        with open(file, "wb") as saved:
            saved.write(song)
        command, song = [*command, file], b""

    output = subprocess.PIPE if keeps_output else subprocess.DEVNULL
    before, start = processor_seconds(), time.perf_counter()
    done = subprocess.run(
        command, input=song, stdout=output, stderr=subprocess.PIPE, timeout=timeout)
    seconds, elapsed = processor_seconds() - before, time.perf_counter() - start
    return Run(
        done.returncode, (done.stdout or b"").decode(), done.stderr.decode(), seconds, elapsed)


def voice(text, **options):
    """Runs a song that has to have an arrangement."""
    done = run(text, **options)
    assert done.returncode == 0, done.stderr
    return done
