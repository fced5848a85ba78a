#!/usr/bin/env python3
# Runs the built program, $PROGRAM, under low limits on open files and on threads. However few cores
# those leave room for, it has to print just what it does without them.
import itertools
import os
import resource
import subprocess

from helpers import PROGRAM

LEAST_FILES = 7  # README.md gives this floor.

DATA = b"a\tb\tccc\n" * 900_000
EXPECTED = {"": b"a       b       ccc\n" * 900_000, "--columns": b"19\n" * 900_000}


def check(limit, value, way, option, inherited=0):
    def set_limit():
        for descriptor in range(3, 3 + inherited):
            os.dup2(2, descriptor)
        resource.setrlimit(limit, (value, value))

    with open("large", "rb") as file:
        result = subprocess.run(
            [PROGRAM, *option.split(), *(["large"] if way == "named" else [])],
            **({"input": DATA} if way == "pipe" else {"stdin": file}),
            env={**os.environ, "STET_CORES": "8"},  # This asks for every core, on any machine.
            preexec_fn=set_limit,
            close_fds=False,
            capture_output=True,
            timeout=60,
        )
    case = (value, way, option, inherited, result.returncode, result.stderr)
    assert (result.returncode, result.stderr) == (0, b"") and result.stdout == EXPECTED[option], case


with open("large", "wb") as file:
    file.write(DATA)

# Descriptors that this script was given would count against the limit too.
for descriptor in range(3, 64):
    try:
        os.set_inheritable(descriptor, False)
    except OSError:
        pass

for way, option in itertools.product(["named", "redirected", "pipe"], EXPECTED):
    for files in range(LEAST_FILES, 24):
        check(resource.RLIMIT_NOFILE, files, way, option)
    for files in range(LEAST_FILES, 11):
        check(resource.RLIMIT_NOFILE, files + 20, way, option, inherited=20)

    # The system doesn't hold root to this limit.
    check(resource.RLIMIT_NPROC, 1, way, option)
