"""Runs the built command, which PROGRAM names, against a museum from demo/museum.py."""
import os
import pathlib
import subprocess
import sys
import time

sys.path.insert(0, str(pathlib.Path(__file__).resolve().parents[2] / "demo"))
from museum import Museum, exhibit  # The scripts import these from here.


def run(museum, arguments, title=None):
    """Returns the exit code and the answer. `museum.requests` then has just this run's requests."""
    return timed_run(museum, arguments, title)[:2]


def timed_run(museum, arguments, title=None):
    """Returns the exit code, the answer and how many seconds it took. It allows no errors."""
    museum.requests.clear()
    settings = {**os.environ, **museum.serve(0)}
    command = [os.environ["PROGRAM"], *arguments.split()]
    began = time.monotonic()
    done = subprocess.run(command, env=settings, capture_output=True, text=True)
    seconds = time.monotonic() - began
    print(f"{title or arguments}: {len(museum.requests)} requests in {seconds:.1f} s", flush=True)
    assert done.stderr == "", done.stderr
    return done.returncode, done.stdout, seconds
