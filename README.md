# tabstops

Turns tabs into spaces, using a list of tab stops and a repeating interval after the last one. East
Asian wide characters count as two columns and combining marks as none, so the output lines up on
screen.

Build it with `stet build -o tmp/tabstops`, and then:

    $ printf 'LOOP\tMOVE\tA,B\n漢字\tJMP\tLOOP\t; again\n' | tmp/tabstops --stops 6,12 --every 10
    LOOP  MOVE  A,B
    漢字  JMP   LOOP      ; again
    $ printf 'a\tb\n漢字\n' | tmp/tabstops --columns
    9
    4

`tabstops [options] [FILE]` reads FILE, or standard input if that's missing or `-`.

| Option | Meaning |
|-|-|
| `-s`, `--stops LIST` | The stops' columns, in rising order. Columns count from 0, so a stop at 6 has 6 columns before it. |
| `-e`, `--every N` | The distance between stops after the last listed one, or from column 0 if there's no list. It's 8 by default. |
| `-c`, `--columns` | Print each line's final column instead of its text. |

Input is read as UTF-8. Any other byte passes through and takes one column. LF, CR LF and CR each end
a line. Files and lines may be of any length, but a tab's spaces have to fit in memory.

It exits with 2 for a bad option or input that can't be read, and with 3 if output can't be written.

## What's proved

These are proved of the expander that takes one character at a time (src/plain.stet), for any text,
any stops and any starting column, unless a column overflows 64 bits or memory runs out:

- Each tab advances to the first stop strictly beyond the current column, with that many spaces.
- The output has no tabs, and every other byte passes through unchanged and in order.
- A line ending resets the column to zero.

## What's only tested

- That copying tab-free runs whole (src/fast.stet), as the command does, gives the same output and
  the same final columns as expanding one character at a time.
- The widths of characters beyond printable ASCII, which come from Unicode 17's tables, and that the
  column is the sum of the widths.
- That each line's final column is reported once, including after CR LF or with no line ending.
- That cutting the input into pieces changes nothing.
- Reading the options and the input, and writing the output.

## Speed

bench/bench.stet times both expanders on 16 MB files in memory. On one x86-64 machine:

| File | By character | By run | By run, with final columns |
|-|-:|-:|-:|
| Prose with few tabs | 450 MB/s | 19 GB/s | 3.0 GB/s |
| Indented source code | 420 MB/s | 2.5 GB/s | 920 MB/s |
| Assembler listing | 370 MB/s | 2.1 GB/s | 1.1 GB/s |
| Table of numbers | 220 MB/s | 670 MB/s | 510 MB/s |
| Japanese | 470 MB/s | 2.1 GB/s | 590 MB/s |
