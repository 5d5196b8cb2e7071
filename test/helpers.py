"""What the scripts here share: making surveys, and running the built program on them.

A body is a tuple of its bust, waist, hip and back, in millimeters.
"""
import contextlib
import io
import os
import pathlib
import runpy
import subprocess
import sys
from unittest import mock

MAKE_BODIES = pathlib.Path(__file__).resolve().parent.parent / "examples" / "make_bodies.py"
MEASURES = ["bust", "waist", "hip", "back"]


def adults(count, seed=1):
    """Runs make_bodies.py in this process, as starting Python would take most of the time."""
    arguments = mock.patch.object(sys, "argv", [MAKE_BODIES.name, str(count), str(seed)])
    with arguments, contextlib.redirect_stdout(io.StringIO()) as survey:
        runpy.run_path(str(MAKE_BODIES))
    header, *rows = [line.split(",") for line in survey.getvalue().splitlines()]
    assert header == MEASURES, header
    return [tuple(map(int, row)) for row in rows]


def report_on(bodies, *options):
    """The report of a run that has to succeed. Each length is written as `str` writes it."""
    survey = "\n".join(",".join(map(str, row)) for row in [MEASURES, *bodies])
    command = [os.environ["PROGRAM"], "-", *options]
    run = subprocess.run(command, input=survey, text=True, capture_output=True)
    assert run.returncode == 0, (command, run.returncode, run.stderr)
    return run.stdout
