# tabstops

Turns tabs into spaces, using a list of tab stops and a repeating interval after the last one. East
Asian wide characters count as two columns and combining marks as none, so the output lines up on
screen.

Build it with `stet build --stack 262144 -o tmp/tabstops`, and then:

    $ printf 'LOOP\tMOVE\tA,B\n漢字\tJMP\tLOOP\t; again\n' | tmp/tabstops --stops 6,12 --every 10
    LOOP  MOVE  A,B
    漢字  JMP   LOOP      ; again
    $ printf 'a\tb\n漢字\n' | tmp/tabstops --columns
    9
    4

`tabstops [options] [FILE]` reads FILE, or standard input if that's missing or `-`.

| Option | Meaning |
|-|-|
| `-s`, `--stops LIST` | The stops' columns, in rising order. Columns count from 0, so a stop at 6 has 6 columns before it. A second `--stops` replaces the first. |
| `-e`, `--every N` | The distance between stops after the last listed one, or from column 0 if there's no list. It's 8 by default. |
| `-c`, `--columns` | Print each line's final column instead of its text. |
| `--terminal` | Count columns as a terminal does, for captures with colors or progress bars. |
| `--trim` | Leave out trailing tabs. |

Input is read as UTF-8. Any other byte passes through and takes one column. LF, CR LF and CR each end
a line. Files and lines may be of any length, but a tab's spaces have to fit in memory to be printed.

**Convert other encodings first,** as with `iconv`. Input that starts with UTF-16's byte-order mark, FF
FE or FE FF, is refused, and nothing is printed. No other encoding is guessed at. So UTF-16 without
that mark comes out garbled, and an older encoding such as code page 437 may come out of line, with no
warning.

It exits with 2 for a bad option or for input that's refused or can't be read, and with 3 if output
can't be written.

**It won't write to its own input.** If the output is the same regular file, by any name or link, it
writes nothing, says so and exits with 2. A terminal or /dev/null may be both. But `tabstops f > f`
still loses f, because the shell empties it before the command starts. It can't see past a pipe, as in
`cat f | tabstops >> f`, and it can't check at all where /dev/stdout leads nowhere, as without /proc.

## Terminal captures

Without `--terminal`, ESC and backspace take no columns, and the rest of a color code counts as text.
With it, escape sequences and moves still pass through unchanged, but count as they do on screen:

    $ printf '\033[31mFAIL\033[0m\tx\n10%%\r100%%\rok\n' | tmp/tabstops --terminal --columns
    9
    4

**Nothing in an escape sequence takes a column.** A sequence may be of any length, and is one of:

- ESC `[`, any bytes from 0x20 to 0x3F, and one from 0x40 to 0x7E, as in colors.
- ESC and one of `] P X ^ _ k`, and then everything up to a BEL or the next ESC, as in titles and links.
- Otherwise ESC, any bytes from 0x20 to 0x2F, and one from 0x30 to 0x7E, as in ESC `(B`.

A tab, CR, LF or ESC cuts any sequence short, as does any other byte that doesn't fit its form. That
byte then counts as usual, and what came before it moves nothing. Input may end within a sequence.

**Later tabs start from where a move leads.** Going left stops at column 0.

| Move | Where it goes |
|-|-|
| Backspace | One column left, even after a wide character |
| CR | To column 0 of the same line |
| ESC `[nC` | n columns right |
| ESC `[nD` | n columns left |
| ESC `[nG` | To column n − 1 |
| ESC `[nE`, ESC `[nF` | To column 0 |
| ESC `[r;nH`, ESC `[r;nf` | To column n − 1, or without the semicolon and n to column 0 |
| ESC `[nb`, which repeats a character | n columns right |

r and n are digits alone, or missing. If n is missing or 0 it means 1, and above 9999 it means 9999. No
other sequence moves the column, and nor does any other form of these.

**`--columns` says how wide a screen each line needs,** which is the furthest column that it reached,
by text, tab or move. Only LF ends a line. A last line without one is reported if it has any bytes.

**Its limits:** rows, wrapping and saved positions aren't followed, so a move to another row only
changes the column. ESC `[nb` goes n columns right whatever came before it, so it's wrong if it repeats
a wide character, or if there's nothing to repeat. And after a CR or a move, a tab's spaces erase
earlier text that the tab itself would have skipped over.

## Trailing tabs

A tab is trailing if only tabs come between it and an LF, a CR or the end of the input. With `--trim`,
it makes no spaces and doesn't move the column. Other tabs are expanded as usual:

    $ printf 'RTS\t\t\n\t\nNOP\t; wait\t\n' | tmp/tabstops --trim --columns
    3
    0
    14

- Spaces are text. They stay, and a tab before one isn't trailing.
- A line of nothing but tabs comes out empty, and keeps its ending. `--columns` reports it as 0, even
  a last one with no ending.
- On a slow pipe, output waits at a tab until it's known whether that tab is trailing. All that came
  before it is printed at once. A run of tabs may be of any length.

**With `--terminal` too,** a tab is still trailing if color codes, ESC `[K`, ESC `[0K` or ESC `(B` come
between it and its line's end, or the end of the input. Those are the usual ways to end a color, and
they pass through. Any other sequence keeps the tab, as does one that's cut short. A color code is ESC
`[`, any bytes from 0x20 to 0x3F, and `m`. These sequences wait with the tab that they follow, so they
have to fit in memory: a megabyte of them in a row takes about 12 MB.

## Tight limits

If a limit on open files, threads or memory leaves no room for more cores, it uses fewer, and prints
the same. Two floors remain:

- **Open files:** `ulimit -n 7`, and one more for each descriptor that it inherits beyond the usual
  three. With fewer it prints nothing, and exits with 2.
- **Address space:** about `ulimit -v 50000` if it's built as above, and 62000 without `--stack`. With
  less it exits with 102. That's measured on x86-64 Linux, and stops that are hundreds of columns apart
  need a megabyte or two more. Stet reserves this much at the start of any program that can use several
  cores, so only giving those up would lower it.

## What's proved

The rules below are proved for any bytes and any stops, with these limits:

- **A large input is only partly covered, unless you use `--terminal` or `--trim`.** A file of 1 MiB or
  more, or a pipe of 512 KiB or more, usually goes to the code for several cores, even with
  `STET_CORES=1`. Expanding its pieces is proved, but the run as a whole is only tested.
- The proofs say what a run prints if it succeeds. That it does succeed, and doesn't crash or hang, is
  only tested.
- How wide a character is, beyond ASCII, is only tested.
- They suppose that a file doesn't change while it's read, that columns fit in 64 bits, that memory
  doesn't run out, and that Stet's own libraries do what they claim.

### Refused input

- With any options and any size of input, nothing is printed until the input has passed both checks,
  for the output's own file and for UTF-16 (src/main.stet). Telling that two files are one is only
  tested.
- Unless a read fails, an input is refused as UTF-16 just if it starts with FF FE or FE FF, however it
  arrives (src/source.stet).

### Without `--terminal` or `--trim`

**Copying tab-free runs whole gives the same output and the same final columns as expanding one
character at a time,** and that copying doesn't crash or hang where the slower way wouldn't. This
includes the vector code (src/fast.stet). With either way (src/meaning.stet):

- Each tab becomes the spaces up to the first stop strictly beyond the current column.
- No tab is left, and every other byte passes through unchanged and in order.
- A line ending resets the column to zero, and any other character moves it by its width.
- With `--columns`, each line is reported once, in order, with the column that it reached. CR LF ends
  one line, and a last line with no ending is reported too.

**It makes no difference how the input is split as it arrives** (src/stream.stet). For a large input,
just these parts of that rule are proved (src/pieces.stet and src/relay.stet):

- Wherever the input is cut into pieces, their outputs add up to the right one, if they're put
  together in order.
- A file's pieces hold each of its bytes once.
- Each piece carries on from the column that the piece written before it left.

### With `--terminal`

**Copying tab-free runs whole gives the same output and columns as expanding one character at a
time,** and that copying doesn't crash or hang where the slower way wouldn't (src/terminal.stet). These
rules hold however long the input is and however it arrives (src/captures.stet and
src/capture_rules.stet):

- Each tab becomes the spaces up to the first stop strictly beyond the current column.
- No tab is left, and every other byte passes through unchanged and in order.
- Sequences end, are cut short and move the column as "Terminal captures" says
  (src/escape_rules.stet). A broken sequence never affects the next line.
- The number that's reported for a line is the furthest column that it reached.
- Putting a color code between two characters, outside any sequence, never changes how many spaces a
  tab becomes, or the number for a line.
- On input with no ESC, no backspace and no CR except just before LF, `--terminal` changes nothing.

### With `--trim`

These rules hold with `--terminal` or without, however long the input is and however it arrives
(src/listings.stet and src/trim_rules.stet). "Trailing tabs" above says which tabs are trailing.

- **A trailing tab prints nothing, and every other byte prints the same as without `--trim`.**
- With `--columns`, trailing tabs add nothing to a line's number.
- Visible text never moves. From the last LF or CR up to any visible character, the output is byte for
  byte what it is without `--trim`.
- `--columns` reports as many lines as it does without `--trim`.
- No tab is left, and every other byte passes through unchanged and in order.
- On input with no trailing tabs, `--trim` changes nothing.
- The last two rules of `--terminal` above, on color codes and on ordinary input, still hold.

## What's checked as it runs

- On several cores, pieces are written one at a time and in order. The program would stop rather than
  write one out of its turn.

## What's only tested

- That wide characters take two columns, and combining marks none. The widths come from Unicode 17's
  tables, and test/large.py compares every such character that Python knows of with Python's. Spacing
  marks, such as many Indic vowel signs, are an exception, and do take a column (see NOTES.md).
- The rest of a run on several cores: that no piece is skipped or mistaken for another, that a pipe is
  read in order and loses nothing when a second core joins in, and that the very end is printed, such as
  the number for a last line with no ending.
- That a run doesn't crash, hang or refuse good input, with any options. That includes `--trim` with
  trailing tabs of any length or width.
- That a low limit on open files or threads only costs cores. The floor on address space was only
  measured by hand.
- That far stops don't make a run very slow, or make `--columns` take more memory.
- That a gigabyte takes seconds with `--terminal` or `--trim`. Their memory was only measured by hand.
- That output keeps up with a slow pipe, even within an escape sequence or up to a tab that waits, and
  what's printed when a read or a write fails.
- Telling whether the output is the file that's being read.
- Reading the options, opening the input, choosing how many cores to use, and the exit codes.

## Speed

A file of 1 MiB or more is expanded on up to eight cores, and a long pipe on two. Set `STET_CORES` to
use fewer. If stops are more than 256 columns apart, text is expanded on one core, and a gap of many
thousands can slow it to about the speed of taking one character at a time.

bench/load.py times the command on 1 GB files that are in the page cache, and discards the output. On
four x86-64 cores with AVX-512, each run takes under 5 MB of memory, and:

| File | From the file | From a pipe | With `--columns` |
|-|-:|-:|-:|
| Indented source code | 0.10 s | 0.3 s | 0.08 s |
| Assembler listing | 0.09 s | 0.3 s | 0.07 s |
| Table of numbers | 0.14 s | 0.3 s | 0.09 s |
| Japanese and accented Latin | 0.11 s | 0.3 s | 0.08 s |
| Terminal capture with few tabs | 0.05 s | 0.3 s | 0.05 s |

It takes about 0.3 s just to read that much from a pipe. With only AVX2, the runs take up to four
times as long.

`--terminal` always uses one core, and under 3 MB of memory. On a machine that takes about twice as
long as the table says, 1 GB of source code with color on every line takes 1.6 s from a file and 1.9 s
from a pipe. A table of numbers takes 5 s.

`--trim` always uses one core too. On a machine that's about as fast as the table says, a 1 GB listing
takes 1.3 s from a file and 1.4 s from a pipe, in under 3 MB of memory. A gigabyte of tabs that turn
out not to be trailing takes 8 s, in 3 MB.

bench/bench.stet times both expanders on 16 MB files in memory, on one of those cores:

| File | By character | By run | By run, for final columns |
|-|-:|-:|-:|
| Prose with few tabs | 450 MB/s | 8.5 GB/s | 9.9 GB/s |
| Indented source code | 380 MB/s | 3.4 GB/s | 6.1 GB/s |
| Assembler listing | 330 MB/s | 3.1 GB/s | 6.5 GB/s |
| Table of numbers | 210 MB/s | 2.0 GB/s | 4.1 GB/s |
| Japanese | 500 MB/s | 3.7 GB/s | 5.4 GB/s |

src/fast.stet works on a few kilobytes at a time. src/marks.stet lists their tabs and line endings,
src/widths.stet measures the runs between those, and src/near.stet works out the columns and copies
the runs. src/relay.stet deals a large input out to the cores, in pieces (src/pieces.stet), and
src/crew.stet starts as many cores as the system allows.

Each of those stages has its own claims, with its lemmas in src/proofs/. src/views.stet ties a stage's
slice to the whole input, src/batches.stet says what a list of marks stands for, and src/cuts.stet
says where an input can be cut.

`--terminal` uses none of those stages. src/terminal.stet follows the column, and src/escapes.stet
finds the sequences.

`--trim` comes before either expander. src/trim.stet takes the trailing tabs out of each piece, and
holds those that it can't yet tell about.
