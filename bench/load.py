#!/usr/bin/env python3
# Times builds of the command on seven kinds of 1 GB file: from the file, from a pipe, and for its
# final columns. It writes the files into FOLDER if they aren't there, and discards the output.
#
#     bench/load.py FOLDER PROGRAM...
import os
import random
import statistics
import subprocess
import sys
import time

FILE_BYTES = 10**9
ROUNDS = 5

rng = random.Random(1)
WORDS = "the report of a quarterly total is carried if return self.count += x[i]; value (next) { } // buffer".split()
OPCODES = ["MOV", "LDA", "JMP", "ADD", "CALL", "RET", "PUSH", "CMP"]
JAPANESE = ["東京", "大阪府", "株式会社", "さくら", "データ", "、", "表示幅", "か\u3099", "ｶﾅ", "山田太郎", "（株）"]
LATIN = ["café", "Zürich", "señor", "Łódź", "naïve", "e\u0301te\u0301", "Ångström"]


def words(size):
    text = rng.choice(WORDS)
    while len(text) < size:
        text += " " + rng.choice(WORDS)
    return text[:size]


def source():
    depth = rng.randrange(6)
    return "\t" * depth + words(rng.randint(max(20 - 8 * depth, 4), 130 - 8 * depth - rng.randrange(50))) + "\n"


def assembler():
    label = f"L{rng.randrange(10 ** rng.randint(1, 6))}:" if rng.random() < 0.3 else ""
    return f"{label}\t{rng.choice(OPCODES)}\t{words(rng.randint(2, 20))}\t; {words(rng.randint(5, 60))}\r\n"


def numbers():
    return "\t".join(str(rng.randrange(10 ** rng.randint(1, 6))) for _ in range(10)) + "\n"


def japanese():
    def field():
        return " ".join(rng.choice(rng.choice([JAPANESE, LATIN, WORDS])) for _ in range(rng.randint(1, 3)))

    return "\t".join(field() for _ in range(4)) + "\n"


def capture():
    line = words(rng.randint(70, 120))
    if rng.randrange(20) == 0:
        at = rng.randrange(len(line))
        line = line[:at] + "\t" + line[at:]
    return line + "\n"


def colored():
    return f"\x1b[3{rng.randint(1, 2)}m+{source()[:-1]}\x1b[m\n"


def listing():
    line = assembler()
    return line if rng.random() < 0.5 else line[: line.index("\t;")] + "\t\r\n"


OPTIONS = {
    source: [],
    assembler: ["--stops", "10,16,35"],
    numbers: ["--stops", "12,24", "--every", "10"],
    japanese: ["--stops", "20,40"],
    capture: [],
    colored: ["--terminal"],
    listing: ["--trim", "--stops", "10,16,35"],
}


def make_file(path, line):
    # There are too many lines for a processor to learn their branches.
    sample = "".join(line() for _ in range(200_000)).encode()
    with open(path, "wb") as file:
        while file.tell() < FILE_BYTES:
            file.write(sample)


def milliseconds(command, path, way):
    start = time.perf_counter()
    if way == "pipe":
        with subprocess.Popen(["cat", path], stdout=subprocess.PIPE) as cat:
            subprocess.run(command, stdin=cat.stdout, stdout=subprocess.DEVNULL, check=True)
    else:
        flags = ["--columns"] if way == "columns" else []
        subprocess.run([*command, *flags, path], stdout=subprocess.DEVNULL, check=True)
    return (time.perf_counter() - start) * 1000


folder, *programs = sys.argv[1:]
totals = [0] * len(programs)
for line, options in OPTIONS.items():
    path = os.path.join(folder, line.__name__)
    if not os.path.exists(path):
        make_file(path, line)
    for way in ["file", "pipe", "columns"]:
        # The programs take turns, so that a busy machine slows them alike.
        rounds = [[milliseconds([program, *options], path, way) for program in programs] for _ in range(ROUNDS)]
        medians = [statistics.median(times) for times in zip(*rounds)]
        totals = [total + median for total, median in zip(totals, medians)]
        print(f"{line.__name__:10}{way:8}", *(f"{median:6.0f} ms" for median in medians))
print(f"{'total':18}", *(f"{total:6.0f} ms" for total in totals))
