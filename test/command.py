"""Runs the built program, $PROGRAM, for the Python scripts."""
import csv
import os
import subprocess
from typing import NamedTuple


class Chain(NamedTuple):
    sensors: int
    per_line: int
    spacing: float  # meters

    def options(self):
        return f"--sensors {self.sensors} --per-line {self.per_line} --spacing {self.spacing}".split()


class Printed(NamedTuple):
    stdout: str
    stderr: str

    def rows(self):
        return list(csv.DictReader(self.stdout.splitlines()))


def run(chain, *arguments, lines=(), exit_code=0):
    """Gives the program these lines on standard input, and checks its exit code."""
    command = [os.environ["PROGRAM"], *chain.options(), *arguments]
    done = subprocess.run(command, input="".join(lines), capture_output=True, text=True)
    assert done.returncode == exit_code, (command[:10], done.returncode, done.stderr[-500:])
    return Printed(done.stdout, done.stderr)
