"""Runs the built program, $PROGRAM."""

import os
import subprocess
import time


def run(network, *options, stderr=None):
    """Returns the output, or raises CalledProcessError if the exit code isn't 0."""
    command = [os.environ["PROGRAM"], *options, "-"]
    return subprocess.check_output(
        command, input=network.to_json(), stderr=stderr, encoding="utf-8"
    )


def timed_run(network, *options):
    start = time.monotonic()
    return run(network, *options), time.monotonic() - start
