"""Runs the built program, $PROGRAM."""

import os
import subprocess


def run(network, *options, stderr=None):
    """Returns the output, or raises CalledProcessError if the exit code isn't 0."""
    command = [os.environ["PROGRAM"], *options, "-"]
    return subprocess.check_output(
        command, input=network.to_json(), stderr=stderr, encoding="utf-8"
    )
