#!/usr/bin/env python3
# Runs the built program, $PROGRAM, on large inputs, and compares it with an expander that's based on
# Python's own UTF-8 decoder and Unicode tables.
import functools
import random
import select
import subprocess
import unicodedata

from helpers import PROGRAM, processor_seconds, run

STOPS, INTERVAL = [6, 7, 40, 300], 5
OPTIONS = ["--stops", ",".join(map(str, STOPS)), "--every", str(INTERVAL)]


@functools.cache
def width(char):
    category = unicodedata.category(char)
    if category in ("Mn", "Me", "Cc"):
        return 0
    if category == "Cs":  # This stands for a byte that isn't UTF-8.
        return 1
    return 2 if unicodedata.east_asian_width(char) in "WF" else 1


def reference(data, stops=STOPS, interval=INTERVAL):
    out, report = [], []
    for line in data.splitlines(keepends=True):  # Bytes split at LF, CR LF and CR.
        column = 0
        for char in line.decode(errors="surrogateescape"):
            if char == "\t":
                stop = next((stop for stop in stops if stop > column), stops[-1])
                while stop <= column:
                    stop += interval
                out.append(" " * (stop - column))
                column = stop
            else:
                out.append(char)
                column += width(char)
        report.append(f"{column}\n")
    return "".join(out).encode(errors="surrogateescape"), "".join(report).encode()


def check_mixed_text():
    rng = random.Random(1)
    words = ["\t", "\t", "\t", "\n", "\r\n", "\r", " ", "x", "LABEL", "y" * 70, "\0", "é", "漢字", "한"]
    words += ["Ａ", "ｱ", "😀", "𠀀", "\u0301", "\u3099", "\u20dd"]
    pieces = [word.encode() for word in words] + [b"\xff", b"\xe6\xbc", b"\xf0\x9f"]
    data = b"".join(rng.choices(pieces, k=300_000)) + b"\n"
    text, report = reference(data)

    # Each copy meets the boundaries between reads at different places.
    copies = 25
    with open("mixed", "wb") as file:
        file.write(data * copies)
    assert run([*OPTIONS, "mixed"]) == text * copies, "a file's text differs"
    assert run(OPTIONS, data * copies) == text * copies, "a pipe's text differs"
    assert run([*OPTIONS, "--columns", "mixed"]) == report * copies, "the columns differ"
    assert run([*OPTIONS, "--columns"], data * copies) == report * copies, "a pipe's columns differ"
    with open("mixed", "rb", buffering=0) as file:
        assert subprocess.check_output([PROGRAM, *OPTIONS], stdin=file) == text * copies, "< FILE differs"
        file.seek(len(data))
        rest = subprocess.check_output([PROGRAM, *OPTIONS], stdin=file)
        assert rest == text * (copies - 1), "a partly read file differs"


def check_tables():
    # These columns fit in a byte, so they take the vector code, as the processor really runs it.
    rng = random.Random(2)
    numbers = [str(rng.randrange(10**digits)) for digits in range(1, 7) for _ in range(9)]
    words = ["", "MOV", "a longer field, with spaces", "café", "e\u0301", "東京", "か\u3099", "ｶﾅ", "😀"]
    for fields, count, ending, stops, interval in [
        (numbers, 10, "\n", [12, 24], 10),
        (words, 4, "\r\n", [10, 16, 35], 8),
        (["", "", "", "x" * 70], 3, "\n", [8], 8),
    ]:
        data = "".join("\t".join(rng.choices(fields, k=count)) + ending for _ in range(5000)).encode()
        options = ["--stops", ",".join(map(str, stops)), "--every", str(interval)]
        copies = 20
        with open("table", "wb") as file:
            file.write(data * copies)
        for flags, expected in zip([[], ["--columns"]], reference(data, stops, interval)):
            assert run([*options, *flags, "table"]) == expected * copies, (stops, flags)
            assert run([*options, *flags], data * copies) == expected * copies, (stops, flags)


def check_every_width():
    # Python's tables may be older than Unicode 17, which has since changed only U+1171E of these.
    widths = {}
    for char in map(chr, range(0x20, 0x110000)):
        category, east_asian = unicodedata.category(char), unicodedata.east_asian_width(char)
        if category in ("Cs", "Cn", "Cf") or char == "\U0001171e":
            continue
        if category in ("Mn", "Me") or east_asian != "N":
            widths[char] = width(char)
    data = "".join(f"{char}\t|\n" for char in widths).encode()
    lines = run(["--every", "4"], data).split(b"\n")[:-1]
    columns = run(["--columns"], data.replace(b"\t", b"")).split()
    assert len(lines) == len(columns) == len(widths) > 200_000
    for (char, expected), line, column in zip(widths.items(), lines, columns):
        assert line == f"{char}{' ' * (4 - expected)}|".encode(), f"U+{ord(char):X} before a tab"
        assert int(column) == expected + 1, f"U+{ord(char):X} in a report"


def check_open_pipes():
    pipes = {"stdin": subprocess.PIPE, "stdout": subprocess.PIPE, "bufsize": 0}
    with subprocess.Popen([PROGRAM], **pipes) as tool:
        # This is enough input for a second core to start, partway through a line.
        for number in range(400):
            tool.stdin.write(b"x" * 4001)
            tool.stdin.write(b"\t" * (number % 2))
            expected = b"x" * 4001 + b" " * (6 * (number % 2))
            while expected:
                assert select.select([tool.stdout], [], [], 30)[0], "output waits for more input"
                arrived = tool.stdout.read(len(expected))
                assert arrived and expected.startswith(arrived), "the text differs"
                expected = expected[len(arrived) :]
        tool.stdout.close()
        tool.stdin.write(b"\n")
        assert tool.wait(30) == 141, "a core that waits for input keeps the program running"


def check_utf16():
    # Each is large enough for several cores, and the last has a mark at the start of every piece.
    text = "\ufeff" + "LOOP\tMOVE\n" * 200_000
    later = b"ab" + b"\xff\xfe" * 10**6
    for data, expected in [(text.encode("utf-16-le"), b""), (text.encode("utf-16-be"), b""), (later, later)]:
        with open("wide", "wb") as file:
            file.write(data)
        for command in ['"$PROGRAM" wide', '"$PROGRAM" < wide', 'cat wide | "$PROGRAM"']:
            result = subprocess.run(command, shell=True, capture_output=True)
            assert result.returncode == (0 if expected else 2), (command, data[:2])
            assert result.stdout == expected, (command, data[:2])

    # The input starts where the reading does.
    with open("wide", "rb", buffering=0) as file:
        file.seek(2)
        result = subprocess.run([PROGRAM], stdin=file, capture_output=True)
        assert (result.returncode, result.stdout) == (2, b""), "a partly read file"


def check_wide_tabs():
    assert run(["--every", "10000000"], b"a\tb\t") == b"a".ljust(10**7) + b"b".ljust(10**7)
    assert run(["--stops", f"2,{1 << 56}"], b"a\tb") == b"a b"


def check_far_stops_are_quick():
    # Each run takes a second or two at most. The limit leaves room for a slower machine.
    line, copies = b"label\tsome ordinary words in a line of a report with one tab\n", 1_500_000
    with open("report", "wb") as file:
        file.write(line * copies)
    for far in [300, 999_999, 1 << 56]:
        for flags, expected in zip([[], ["--columns"]], reference(line, [8, far])):
            before = processor_seconds()
            assert run(["--stops", f"8,{far}", *flags, "report"]) == expected * copies, (far, flags)
            assert processor_seconds() - before < 10, f"a stop at {far} slows it down"


check_mixed_text()
check_tables()
check_every_width()
check_open_pipes()
check_utf16()
check_wide_tabs()
check_far_stops_are_quick()
