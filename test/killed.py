#!/usr/bin/env python3
"""However and whenever Python dies during its work, the command exits with 4 and prints no plan."""

import itertools
import os
import pathlib
import resource
import signal
import subprocess
import time

from support.networks import Network

# A full mesh of nine stations has a million paths. Python's memory grows to about 500 MB as it
# lists and converts them, so that shows how far it has got, on a fast machine or a slow one.
STATIONS = "abcdefghi"
MESH = Network(
    allowances={name: 1 for name in STATIONS},
    links={a + b: (a, b) for a, b in itertools.combinations(STATIONS, 2)},
    max_hops=len(STATIONS),
)


def descendants(pid):
    for children in pathlib.Path(f"/proc/{pid}/task").glob("*/children"):
        for child in map(int, children.read_text().split()):
            yield child
            yield from descendants(child)


def megabytes_used(pid):
    pages = int(pathlib.Path(f"/proc/{pid}/statm").read_text().split()[1])
    return pages * os.sysconf("SC_PAGE_SIZE") / 2**20


def wait_for_python(command, megabytes):
    """Returns the id of the command's Python process, once that has grown to this size."""
    while command.poll() is None:
        try:
            for pid in descendants(command.pid):
                if megabytes_used(pid) >= megabytes:
                    return pid
        except (FileNotFoundError, ProcessLookupError):
            pass  # A process or a thread ended while it was being looked at.
        time.sleep(0.005)
    raise AssertionError(f"the command ended before Python had used {megabytes} MB")


resource.setrlimit(resource.RLIMIT_CORE, (0, 0))
pathlib.Path("mesh.json").write_text(MESH.to_json())
for death, megabytes in itertools.product([signal.SIGKILL, signal.SIGSEGV], [40, 150, 300]):
    with subprocess.Popen(
        [os.environ["PROGRAM"], "mesh.json"], stdout=subprocess.PIPE, stderr=subprocess.PIPE
    ) as command:
        os.kill(wait_for_python(command, megabytes), death)
        output, errors = command.communicate()
    assert (command.returncode, output) == (4, b""), (death, megabytes, command.returncode, errors)
    assert b"probes: the old module" in errors, errors
