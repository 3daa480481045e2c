"""Runs the built program, $PROGRAM."""
import json
import os
import subprocess
from fractions import Fraction


def plan(job, *options):
    """Runs the program on a job, and returns the job in exact numbers, and the run."""
    source = json.dumps(job)
    command = [os.environ["PROGRAM"], "-", *options]
    run = subprocess.run(command, input=source, capture_output=True, text=True)
    return json.loads(source, parse_float=Fraction), run
