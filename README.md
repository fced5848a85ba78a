# tabstops

Turns tabs into spaces, using a list of tab stops and a repeating interval after the last one. East
Asian wide characters count as two columns and combining marks as none, so the output lines up on
screen.

Build it with `stet build -o tmp/tabstops`, and then:

    $ printf 'LOOP\tMOVE\tA,B\n漢字\tJMP\tLOOP\t; again\n' | tmp/tabstops --stops 6,12 --every 10
    LOOP  MOVE  A,B
    漢字  JMP   LOOP      ; again
    $ printf 'a\tb\n漢字\n' | tmp/tabstops --columns
    9
    4

`tabstops [options] [FILE]` reads FILE, or standard input if that's missing or `-`.

| Option | Meaning |
|-|-|
| `-s`, `--stops LIST` | The stops' columns, in rising order. Columns count from 0, so a stop at 6 has 6 columns before it. |
| `-e`, `--every N` | The distance between stops after the last listed one, or from column 0 if there's no list. It's 8 by default. |
| `-c`, `--columns` | Print each line's final column instead of its text. |

Input is read as UTF-8. Any other byte passes through and takes one column. LF, CR LF and CR each end
a line. Files and lines may be of any length, but a tab's spaces have to fit in memory to be printed.

It exits with 2 for a bad option or input that can't be read, and with 3 if output can't be written.

## What's proved

src/meaning.stet says what an expansion should give, and the claims tie the code to that. They hold
for any bytes, any stops and any starting column, unless a column overflows 64 bits or memory runs
out. They take the claims of Stet's own libraries as given.

**Copying tab-free runs whole gives the same output and the same final columns as expanding one
character at a time,** and doesn't crash or hang where that wouldn't. This covers every stage of
src/fast.stet, including the vector code. Of both expanders:

- Each tab advances to the first stop strictly beyond the current column, with that many spaces.
- The output has no tabs, and every other byte passes through unchanged and in order.
- A line ending resets the column to zero, and any other character moves it by its width. What that
  width is, for a character beyond ASCII, is only tested.
- With `--columns`, each line is reported once, in order, with the column that it reached. CR LF ends
  one line.

**It makes no difference how the input is split.**

- For a file under 1 MiB or a pipe under 512 KiB, a run that succeeds prints exactly the expansion of
  the whole input, however that arrives, including the final column of a last line with no ending
  (src/stream.stet). This supposes that a file doesn't change while it's read. A longer input usually
  goes to the code for several cores, even on a machine with one, or with `STET_CORES=1`.
- Pieces that are cut at any bytes give that same output if they're finished in order, although
  their later lines are expanded first (`expand_in_pieces` in src/pieces.stet).
- On several cores, a file's numbered pieces have all of its bytes, once each. A core finishes the
  piece that it started, with the carry that its turn gave it, and passes on the carry that it left
  (src/relay.stet). The proof stops there, and doesn't cover a whole run on several cores.

## What's checked as it runs

- On several cores, pieces are written one at a time and in the order of their numbers. The program
  would stop rather than write one out of its turn.

## What's only tested

- That wide characters take two columns, and combining marks none. The widths come from Unicode 17's
  tables, and test/large.py compares every such character that Python knows of with Python's. Spacing
  marks, such as many Indic vowel signs, are an exception, and do take a column (see NOTES.md).
- The rest of a run on several cores: that every piece is dealt out and has the right number, that a
  pipe is read in order and passes from one core to two without loss, and that every turn comes.
- That far stops don't make a run very slow, or make `--columns` take more memory.
- That output keeps up with a slow pipe, and what's printed when a read or a write fails.
- Reading the options, opening the input, choosing how many cores to use, and the exit codes.

## Speed

A file of 1 MiB or more is expanded on up to eight cores, and a long pipe on two. Set `STET_CORES` to
use fewer. If stops are more than 256 columns apart, text is expanded on one core, and a gap of many
thousands can slow it to about the speed of taking one character at a time.

bench/load.py times the command on 1 GB files that are in the page cache, and discards the output. On
four x86-64 cores with AVX-512, each run takes under 5 MB of memory, and:

| File | From the file | From a pipe | With `--columns` |
|-|-:|-:|-:|
| Indented source code | 0.10 s | 0.3 s | 0.08 s |
| Assembler listing | 0.09 s | 0.3 s | 0.07 s |
| Table of numbers | 0.14 s | 0.3 s | 0.09 s |
| Japanese and accented Latin | 0.11 s | 0.3 s | 0.08 s |
| Terminal capture with few tabs | 0.05 s | 0.3 s | 0.05 s |

It takes about 0.3 s just to read that much from a pipe. With only AVX2, the runs take up to four
times as long.

bench/bench.stet times both expanders on 16 MB files in memory, on one of those cores:

| File | By character | By run | By run, for final columns |
|-|-:|-:|-:|
| Prose with few tabs | 450 MB/s | 8.5 GB/s | 9.9 GB/s |
| Indented source code | 380 MB/s | 3.4 GB/s | 6.1 GB/s |
| Assembler listing | 330 MB/s | 3.1 GB/s | 6.5 GB/s |
| Table of numbers | 210 MB/s | 2.0 GB/s | 4.1 GB/s |
| Japanese | 500 MB/s | 3.7 GB/s | 5.4 GB/s |

src/fast.stet works on a few kilobytes at a time. src/marks.stet lists their tabs and line endings,
src/widths.stet measures the runs between those, and src/near.stet works out the columns and copies
the runs. src/relay.stet deals a large input out to the cores, in pieces (src/pieces.stet).

Each of those stages has its own claims, with its lemmas in src/proofs/. src/views.stet ties a stage's
slice to the whole input, src/batches.stet says what a list of marks stands for, and src/cuts.stet
says where an input can be cut.
