#!/usr/bin/env python3
# Runs the built program, $PROGRAM, with --terminal on large inputs, and compares it with an expander
# that finds escape sequences by a regular expression.
import random
import re
import select
import subprocess
import tempfile
import unicodedata

from helpers import PROGRAM, processor_seconds

COMMAND = [PROGRAM, "--terminal"]

# This matches a sequence, which may be cut short, or else one character.
TOKEN = re.compile(
    r"\x1b(?:\[[\x20-\x3f]*[\x40-\x7e]?|[\]PX^_k][^\x07\x1b\t\r\n]*\x07?|[\x20-\x2f]*[\x30-\x7e]?)|.",
    re.DOTALL,
)
MOVE = re.compile(r"\x1b\[([0-9]*)([CDGEFb])")
POSITION = re.compile(r"\x1b\[[0-9]*(?:;([0-9]*))?[Hf]")


def count_of(digits):
    return min(int(digits or 0) or 1, 9999)


def column_after(token, column):
    if token == "\t":
        return column + 8 - column % 8
    if token in ("\r", "\n"):
        return 0
    if token == "\b":
        return max(column - 1, 0)
    if move := MOVE.fullmatch(token):
        count = count_of(move[1])
        right, left = column + count, max(column - count, 0)
        return {"C": right, "b": right, "D": left, "G": count - 1, "E": 0, "F": 0}[move[2]]
    if position := POSITION.fullmatch(token):
        return count_of(position[1]) - 1
    category = unicodedata.category(token[0])
    if category in ("Cc", "Mn"):  # ESC is a control character.
        return column
    return column + (2 if category != "Cs" and unicodedata.east_asian_width(token) in "WF" else 1)


# Returns the text and the report for data that ends with LF.
def reference(data):
    out, report, column, furthest = [], [], 0, 0
    for token in TOKEN.findall(data.decode(errors="surrogateescape")):
        after = column_after(token, column)
        out.append(" " * (after - column) if token == "\t" else token)
        column, furthest = after, max(furthest, after)
        if token == "\n":
            report.append(f"{furthest}\n")
            furthest = 0
    return "".join(out).encode(errors="surrogateescape"), "".join(report).encode()


def expect_from_file_and_pipe(data, text, report):
    with open("capture", "wb") as file:
        file.write(data)
    for flags, expected in [([], text), (["--columns"], report)]:
        assert subprocess.check_output([*COMMAND, *flags, "capture"]) == expected, ("file", flags)
        assert subprocess.check_output([*COMMAND, *flags], input=data) == expected, ("pipe", flags)


def check_damaged_capture():
    words = ["\t", "\t", "\t", "\n", "\r", "\b", "\a", "\0", "\x7f", "\x9b", "\x9c", "漢", "é", "\u0301"]
    words += ["\x1b", "\x1b", "\x1b[", "\x1b[", "\x1b[1;31m", "\x1b[7C", "\x1b[2D", "\x1b[30G", "x" * 70]
    words += ["0", "3", "12", "99999", "\x1b[2;", "\x1b[4;21H", *"[]PX^_k\\(;; ?CDGEFHfbm"]
    pieces = [word.encode() for word in words] + [b"\xff", b"\xe6\xbc"]
    data = b"".join(random.Random(1).choices(pieces, k=300_000)) + b"\n"
    text, report = reference(data)

    # Each copy meets the boundaries between reads at different places.
    expect_from_file_and_pipe(data * 10, text * 10, report * 10)


def check_long_sequences():
    size = 5_000_000
    lines = [
        (b"\x1b[" + b"0" * size + b"3C", 3),
        (b"\x1b[" + b"9" * size + b"C", 9999),
        (b"\x1b[" + b"9" * size + b";" + b"0" * size + b"4H", 3),
        (b"\x1b[" + b"1;" * size + b"m", 0),
        (b"\x1b]" + "漢x".encode() * size + b"\a", 0),
        (b"\x1b" + b"(" * size + b"B", 0),
    ]
    expect_from_file_and_pipe(
        b"".join(line + b"\t\n" for line, _ in lines),
        b"".join(line + b" " * (8 - column % 8) + b"\n" for line, column in lines),
        b"8\n10000\n8\n8\n8\n8\n",
    )


def check_slow_pipe():
    with subprocess.Popen(COMMAND, stdin=subprocess.PIPE, stdout=subprocess.PIPE, bufsize=0) as tool:
        for byte in b"\x1b[31ma\x1b]0;title\x1b\\\x1b[2C\t":
            tool.stdin.write(bytes([byte]))
            assert select.select([tool.stdout], [], [], 30)[0], "output waits for more input"
            assert tool.stdout.read(100) == (b" " * 5 if byte == ord("\t") else bytes([byte]))
        tool.stdin.close()
        assert tool.wait(30) == 0


def check_a_gigabyte_is_quick():
    # This takes a second or two. The limit leaves room for a slower machine.
    line = b"\x1b[32m+\x1b[m\t\x1b[32m" + b"a line that was added, " * 3 + b"\t// why\x1b[m\n"
    before = processor_seconds()
    with tempfile.TemporaryFile(dir=".") as report:
        with subprocess.Popen([*COMMAND, "--columns"], stdin=subprocess.PIPE, stdout=report) as tool:
            for _ in range(1100):
                tool.stdin.write(line * 10_000)
        report.seek(0)
        assert tool.returncode == 0 and report.read() == b"86\n" * 11_000_000
    assert processor_seconds() - before < 30, "a gigabyte takes too long"


check_damaged_capture()
check_long_sequences()
check_slow_pipe()
check_a_gigabyte_is_quick()
