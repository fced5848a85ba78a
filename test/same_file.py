#!/usr/bin/env python3
# Gives the built program, $PROGRAM, every mix of ways to reach one file as both its input and its
# output. The program must never change the file.
import itertools
import os
import pty
import subprocess

from helpers import PROGRAM

INPUTS = [
    "{run} f",
    "{run} ../here/./f",
    "{run} soft",
    "{run} hard",
    "{run} < f",
    "{run} - < hard",
    "{run} 0<> f",
    "{run} /dev/stdin < f",
    "{run} /dev/fd/3 3< f",
    "(read line; {run}) < f",
    "(rm f soft hard; {run}) < f",
]
OPTIONS = ["", "--columns", "--terminal", "--trim", "--trim --terminal --columns", "--every 1000"]

# The last is large enough for several cores.
CONTENTS = [b"", b"a\tb\n" * 3, b"a\tb\n" * 300_000]


def shell(command):
    # The limit on a file's size would stop a run that read its own output.
    command = f"ulimit -f 20000; {command}"
    return subprocess.run(command, shell=True, stdin=subprocess.DEVNULL, capture_output=True, timeout=60)


# Returns the result, and what the file holds afterward, even if it has lost its names.
def run_on(contents, command):
    for name in os.listdir():
        os.remove(name)
    with open("f", "w+b", buffering=0) as file:
        file.write(contents)
        os.symlink("f", "soft")
        os.link("f", "hard")
        result = shell(command)
        file.seek(0)
        return result, file.read()


def check_refusals():
    outputs = [">> f", "1<> f", ">> soft", "1<> hard"]
    for source, output, options, contents in itertools.product(INPUTS, outputs, OPTIONS, CONTENTS):
        command = f"exec {output}; " + source.format(run=f'"$PROGRAM" {options}')
        result, after = run_on(contents, command)
        assert after == contents, f"{command} changed its input"
        assert result.returncode == 2 and b"is also the output" in result.stderr, (command, result)


def check_that_an_emptied_file_is_explained():
    result, _ = run_on(CONTENTS[1], '"$PROGRAM" f > f')
    assert result.returncode == 2 and b"emptied" in result.stderr, result


def check_that_the_message_stays_out():
    for source, output in itertools.product(INPUTS, [">> f 2>&1", "1<> f 2<> hard"]):
        command = f"exec {output}; " + source.format(run='"$PROGRAM"')
        result, after = run_on(CONTENTS[1], command)
        assert (result.returncode, after) == (2, CONTENTS[1]), command


def check_that_other_files_are_written():
    for source, output in itertools.product(INPUTS, ["> g", ">> g 2>&1", "1<> g"]):
        command = f"exec {output}; " + source.format(run='"$PROGRAM" --every 2')
        result, after = run_on(CONTENTS[1], command)
        assert (result.returncode, after) == (0, CONTENTS[1]), (command, result)
        with open("g", "rb") as file:
            assert file.read() == b"a b\n" * (2 if "read" in source else 3), command


def check_that_a_device_may_be_both():
    for command in ['"$PROGRAM" /dev/null > /dev/null', '"$PROGRAM" < /dev/null > /dev/null']:
        assert shell(command).returncode == 0, command
    keyboard, terminal = pty.openpty()
    os.write(keyboard, b"a\tb\n\x04")
    subprocess.run([PROGRAM], stdin=terminal, stdout=terminal, check=True, timeout=60)
    shown = b""
    while shown.count(b"\n") < 2:
        shown += os.read(keyboard, 100)
    assert shown == b"a\tb\r\na       b\r\n", shown


os.mkdir("here")
os.chdir("here")
check_refusals()
check_that_an_emptied_file_is_explained()
check_that_the_message_stays_out()
check_that_other_files_are_written()
check_that_a_device_may_be_both()
