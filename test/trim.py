#!/usr/bin/env python3
# Runs the built program, $PROGRAM, with --trim on large inputs and slow pipes.
import random
import re
import select
import subprocess
import tempfile

from helpers import PROGRAM, processor_seconds, run

TRAILING = re.compile(rb"(?<!\t)\t+(?=[\n\r]|\Z)")

# In a capture, color codes, ESC [K, ESC [0K and ESC (B may come after any of those tabs.
RUN = re.compile(rb"\t(?:\t+|\x1b\[[\x20-\x3f]*m|\x1b\[0?K|\x1b\(B)*")


def replace_trailing(data, replacement, flags):
    def replace(run):
        is_trailing = data[run.end() : run.end() + 1] in (b"", b"\n", b"\r")
        return run[0].replace(b"\t", replacement) if is_trailing else run[0]

    return RUN.sub(replace, data) if "--terminal" in flags else TRAILING.sub(replacement, data)


def check_against_untrimmed(flags):
    words = ["\t", "\t", "\t", "\t" * 9, "\n", "\r\n", "\r", " ", "x", "y" * 70, "\0", "\b", "漢", "\u0301"]
    words += ["\x1b", "\x1b[", "\x1b]", "\x1b[31m", "\x1b[7C", "3", "D"]
    words += ["\x1b[K", "\x1b[0K", "\x1b(B", "\x1b(", "0", "K"]
    pieces = [word.encode() for word in words] + [b"\xe6", b"\xbc", b"\xf0\x9f"]
    long_runs = b"".join(b"a" + b"\t" * 300_000 + end for end in [b"\n", b"b", b"\r"])
    long_runs += b"".join(b"a" + b"\t\t\x1b[1m\x1b[K\x1b(B" * 30_000 + end for end in [b"\n", b"b"])
    data = (b"".join(random.Random(1).choices(pieces, k=300_000)) + long_runs) * 3 + b"\n\t"
    with open("listing", "wb") as file:
        file.write(data)

    # For a report, a DEL takes no columns, and keeps a line of nothing but tabs from vanishing.
    text = run(flags, replace_trailing(data, b"", flags))
    report = run([*flags, "--columns"], replace_trailing(data, b"\x7f", flags))
    for options, expected in [([*flags, "--trim"], text), ([*flags, "--trim", "--columns"], report)]:
        assert run([*options, "listing"]) == expected, ("file", options)
        assert run(options, data) == expected, ("pipe", options)
    assert report.count(b"\n") == run([*flags, "--columns"], data).count(b"\n"), "the lines differ"


def check_slow_pipe(flags):
    pipes = {"stdin": subprocess.PIPE, "stdout": subprocess.PIPE, "bufsize": 0}
    with subprocess.Popen([PROGRAM, "--trim", "--every", "4", *flags], **pipes) as tool:
        for sent, expected in [
            (b"a\tb\t\t\t\t\t", b"a   b"),
            (b"\t\r", b"\r"),
            (b"c\t", b"c"),
            (b"\xe6", b"   "),  # One byte of a character shows that the tab isn't trailing.
            (b"\xbc\xa2\t", "漢".encode()),
        ]:
            tool.stdin.write(sent)
            assert select.select([tool.stdout], [], [], 30)[0], "output waits for more input"
            assert tool.stdout.read(100) == expected, sent
        tool.stdin.close()
        assert tool.stdout.read() == b"" and tool.wait(30) == 0


# Returns the report for many copies of a block, and then an end.
def quick_report(block, copies, end=b""):
    # Each run takes a few seconds at most. The limit leaves room for a slower machine.
    before = processor_seconds()
    with tempfile.TemporaryFile(dir=".") as report:
        with subprocess.Popen([PROGRAM, "--trim", "--columns"], stdin=subprocess.PIPE, stdout=report) as tool:
            for _ in range(copies):
                tool.stdin.write(block)
            tool.stdin.write(end)
        assert tool.returncode == 0 and processor_seconds() - before < 30, "it failed or took too long"
        report.seek(0)
        return report.read()


def check_full_size():
    line = b"LOOP\tMOVE\tA_LONG_OPERAND,ANOTHER_LONG_OPERAND\t\t\r\n"
    assert quick_report(line * 10_000, 2100) == b"51\n" * 21_000_000
    assert quick_report(b"\t" * 10**6, 1000, b"\na") == b"0\n1\n"
    assert quick_report(b"\t" * 10**6, 100, b"a") == b"800000001\n"


for flags in [[], ["--terminal"]]:
    check_against_untrimmed([*flags, "--stops", "6,7,40,300", "--every", "5"])
    check_slow_pipe(flags)
check_full_size()
