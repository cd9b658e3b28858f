"""Runs the built program, for the scripts in this folder."""
import os
import pathlib
import subprocess

EXAMPLE = pathlib.Path(__file__).parent / ".." / "example"


def run(wind, background, *options, out="out.png", **streams):
    """Returns the finished process, whatever its exit code. The streams go to subprocess.run."""
    arguments = [os.environ["PROGRAM"], wind, background, "-o", out, *options]
    return subprocess.run(arguments, stderr=subprocess.PIPE, timeout=120, **streams)


def draw(forecast, background, *options):
    """Draws out.png, and returns the warnings. The forecast is a Path, or else text to pipe in."""
    if isinstance(forecast, pathlib.Path):
        outcome = run(forecast, background, *options)
    else:
        outcome = run("-", background, *options, input=forecast.encode())
    assert outcome.returncode == 0, (background, options, outcome.stderr)
    return outcome.stderr.decode()
