#!/usr/bin/env python3
# Runs the built program, $PROGRAM, on a line whose column doesn't fit in 32 bits.
import subprocess

from helpers import PROGRAM

with subprocess.Popen([PROGRAM, "--columns"], stdin=subprocess.PIPE, stdout=subprocess.PIPE) as tool:
    mebibyte = b"x" * (1 << 20)
    for _ in range(4096):
        tool.stdin.write(mebibyte)
    report, _ = tool.communicate(b"x\t")
assert (tool.returncode, int(report)) == (0, (1 << 32) + 8), report
