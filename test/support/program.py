"""Runs the built program, $PROGRAM."""
import functools
import json
import os
import subprocess
from fractions import Fraction

from .reading import percent_full, read_pieces


class Run:
    """What the program made of a job. With no effort, it uses its default."""

    def __init__(self, job, effort=None):
        source = json.dumps(job)
        options = [] if effort is None else ["--effort", str(effort)]
        before = children_seconds()
        done = subprocess.run([os.environ["PROGRAM"], "-", *options], input=source,
                              capture_output=True, text=True)
        self.seconds = children_seconds() - before
        self.exit_code, self.output, self.errors = done.returncode, done.stdout, done.stderr
        self.job = json.loads(source, parse_float=Fraction)  # in exact numbers

    @functools.cached_property
    def pieces(self):
        return read_pieces(self.job, self.output)

    @property
    def percent_full(self):
        return percent_full(self.job, self.pieces)


def children_seconds():
    """The processor's time, which other scripts that are running don't add to."""
    times = os.times()
    return times.children_user + times.children_system
