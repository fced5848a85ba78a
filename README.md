# tabstops

tabstops is a command that turns tabs into spaces. It's for people who convert old source code,
assembler listings, fixed-width reports or terminal captures, whose tab stops aren't always eight
columns apart. You give it a list of stops, and an interval that repeats after the last one. East
Asian wide characters count as two columns and combining marks as none, so the output lines up on
screen.

## Running it

Build it in this folder, and then give it some text:

    $ stet build -o tmp/tabstops
    $ printf 'LOOP\tMOVE\tA,B\n漢字\tJMP\tLOOP\t; again\n' | tmp/tabstops --stops 6,12 --every 10
    LOOP  MOVE  A,B
    漢字  JMP   LOOP      ; again

It can also report the column that each line reaches:

    $ printf 'a\tb\n漢字\n' | tmp/tabstops --columns
    9
    4

`tabstops [options] [FILE]` reads FILE, or standard input if that's missing or `-`, and prints the
result to standard output.

| Option | Meaning |
|-|-|
| `-s`, `--stops LIST` | This lists the stops' columns, in rising order. Columns count from 0, so a stop at 6 has 6 columns before it. A second `--stops` replaces the first. |
| `-e`, `--every N` | This sets the distance between stops after the last listed one, or from column 0 if there's no list. It's 8 by default. |
| `-c`, `--columns` | This prints each line's final column instead of its text. |
| `--terminal` | This counts columns as a terminal does, for captures with colors or progress bars. |
| `--trim` | This leaves out trailing tabs. |

Input is read as UTF-8. Any other byte passes through and takes one column. LF, CR LF and CR each end
a line. Files and lines may be of any length, but a tab's spaces have to fit in memory to be printed.

**Convert other encodings first,** as with `iconv`. Input that starts with UTF-16's byte-order mark, FF
FE or FE FF, is refused, and nothing is printed. No other encoding is guessed at. So UTF-16 without
that mark comes out garbled, and an older encoding such as code page 437 may come out of line, with no
warning.

It exits with 2 for a bad option or for input that's refused or can't be read, and with 3 if output
can't be written.

**It won't write to its own input.** If the output is the same regular file, by any name or link, it
writes nothing, says so and exits with 2. A terminal or /dev/null may be both. But `tabstops f > f`
still loses f, because the shell empties it before the command starts. It can't see past a pipe, as in
`cat f | tabstops >> f`, and it can't check at all where /dev/stdout leads nowhere, as without /proc.

## Terminal captures

Without `--terminal`, ESC and backspace take no columns, and the rest of a color code counts as text.
With it, escape sequences and moves still pass through unchanged, but count as they do on screen:

    $ printf '\033[31mFAIL\033[0m\tx\n10%%\r100%%\rok\n' | tmp/tabstops --terminal --columns
    9
    4

**Nothing in an escape sequence takes a column.** A sequence may be of any length, and is one of:

- ESC `[`, any bytes from 0x20 to 0x3F, and one from 0x40 to 0x7E, as in colors.
- ESC and one of `] P X ^ _ k`, and then everything up to a BEL or the next ESC, as in titles and links.
- Otherwise ESC, any bytes from 0x20 to 0x2F, and one from 0x30 to 0x7E, as in ESC `(B`.

A tab, CR, LF or ESC cuts any sequence short, as does any other byte that doesn't fit its form. That
byte then counts as usual, and what came before it moves nothing. Input may end within a sequence.

**Later tabs start from where a move leads.** Going left stops at column 0.

| Move | Where it goes |
|-|-|
| Backspace | One column left, even after a wide character |
| CR | To column 0 of the same line |
| ESC `[nC` | n columns right |
| ESC `[nD` | n columns left |
| ESC `[nG` | To column n − 1 |
| ESC `[nE`, ESC `[nF` | To column 0 |
| ESC `[r;nH`, ESC `[r;nf` | To column n − 1, or without the semicolon and n to column 0 |
| ESC `[nb`, which repeats a character | n columns right |

r and n are digits alone, or missing. If n is missing or 0 it means 1, and above 9999 it means 9999. No
other sequence moves the column, and nor does any other form of these.

**`--columns` says how wide a screen each line needs,** which is the furthest column that it reached,
by text, tab or move. Only LF ends a line. A last line without one is reported if it has any bytes.

**Its limits:** rows, wrapping and saved positions aren't followed, so a move to another row only
changes the column. ESC `[nb` goes n columns right whatever came before it, so it's wrong if it repeats
a wide character, or if there's nothing to repeat. And after a CR or a move, a tab's spaces erase
earlier text that the tab itself would have skipped over.

## Trailing tabs

A tab is trailing if only tabs come between it and an LF, a CR or the end of the input. With `--trim`,
it makes no spaces and doesn't move the column. Other tabs are expanded as usual:

    $ printf 'RTS\t\t\n\t\nNOP\t; wait\t\n' | tmp/tabstops --trim --columns
    3
    0
    14

- Spaces are text. They stay, and a tab before one isn't trailing.
- A line of nothing but tabs comes out empty, and keeps its ending. `--columns` reports it as 0, even
  a last one with no ending.
- On a slow pipe, output waits at a tab until it's known whether that tab is trailing. All that came
  before it is printed at once. A run of tabs may be of any length.

**With `--terminal` too,** a tab is still trailing if color codes, ESC `[K`, ESC `[0K` or ESC `(B` come
between it and its line's end, or the end of the input. Those are the usual ways to end a color, and
they pass through. Any other sequence keeps the tab, as does one that's cut short. A color code is ESC
`[`, any bytes from 0x20 to 0x3F, and `m`. These sequences wait with the tab that they follow, so they
have to fit in memory: a megabyte of them in a row takes about 12 MB.

## Limits on open files and memory

If a limit on open files, threads or memory leaves no room for more cores, it uses fewer, and prints
the same. It can't go below these two floors:

- **It needs seven open files** (`ulimit -n 7`), and one more for each descriptor that it inherits
  beyond the usual three. With fewer it prints nothing, and exits with 2.
- **It needs about 62 MB of address space** (`ulimit -v 62000`). If you build it with smaller stacks,
  by `stet build --stack 262144 -o tmp/tabstops`, it needs about 50 MB (`ulimit -v 50000`). With less
  it exits with 102. Those figures are for x86-64 Linux, and stops that are hundreds of columns apart
  need a megabyte or two more.

## What's proved, and what's only tested

Stet's prover has checked the rules below for any bytes and any stops. `stet prove --thorough` checks
them again, and `stet test --thorough --scripts` runs the tests.

**With any options, these rules are proved:**

- Each tab becomes the spaces up to the first stop strictly beyond the current column, unless `--trim`
  leaves it out.
- No tab is left, and every other byte passes through unchanged and in order.
- Copying tab-free runs whole, as the program does for speed, gives the same output and the same
  columns as expanding one character at a time. It doesn't crash or hang where the slower way wouldn't.
- It makes no difference how the input is split as it arrives.
- Nothing is printed until the input has passed both checks, for the output's own file and for UTF-16.
- Unless a read fails, an input is refused as UTF-16 just if it starts with FF FE or FE FF.

**Without `--terminal`, so are these:**

- A line ending resets the column to zero, and any other character but a tab moves it by its width.
- `--columns` reports each line once, in order, with the column that it reached. CR LF ends one line,
  and a last line with no ending is reported too.

**With `--terminal`, so are these:**

- Sequences end, are cut short and move the column as "Terminal captures" says. A broken sequence
  never affects the next line.
- The number that's reported for a line is the furthest column that it reached.
- Putting a color code between two characters, outside any sequence, never changes how many spaces a
  tab becomes, or the number for a line.
- On input with no ESC, no backspace and no CR except just before LF, `--terminal` changes nothing.

**With `--trim`, so are these:**

- A trailing tab prints nothing, and adds nothing to its line's number. In the text, every other byte
  prints the same as without `--trim`.
- Visible text never moves. From the last LF or CR up to any visible character, the output is byte for
  byte what it is without `--trim`.
- `--columns` reports as many lines as it does without `--trim`.
- On input with no trailing tabs, `--trim` changes nothing.

**The proofs have these limits:**

- They say what a run prints if it succeeds. They suppose that a file doesn't change while it's read,
  that columns fit in 64 bits, that memory doesn't run out, and that Stet's own libraries do what they
  claim.
- A large input is only partly covered, unless you use `--terminal` or `--trim`. A file of 1 MiB or
  more, or a pipe of 512 KiB or more, usually goes to the code for several cores, even with
  `STET_CORES=1`. There the two rules on refused input are proved in full. For the others, it's proved
  that a file's pieces hold each of its bytes once, that each piece carries on from the one written
  before it, and that the pieces' outputs add up to the right one if they're put together in order.
  That order is checked on every write, and the program would stop rather than break it.

**These things are only tested:**

- The rest of a run on several cores is right. No piece is skipped or mistaken for another, a pipe is
  read in order and loses nothing when a second core joins in, and the very end is printed, such as the
  number for a last line with no ending.
- Beyond ASCII, wide characters take two columns, and combining marks none. The widths come from
  Unicode 17's tables, and are compared with Python's. Spacing marks, such as many Indic vowel signs,
  are an exception, and do take a column. NOTES.md has the other odd cases, such as emoji.
- A run doesn't crash, hang or refuse good input, with any options. That includes `--trim` with
  trailing tabs of any length or width.
- The program can tell whether its output is the file that it's reading.
- Output keeps up with a slow pipe, even within an escape sequence or up to a tab that waits.
- A read or a write that fails is reported, and the right text is printed before it.
- A low limit on open files or threads only costs cores.
- Far stops don't make a run very slow, or make `--columns` take more memory, and a gigabyte takes
  seconds with `--terminal` or `--trim`.
- The options are read, the input is opened, and the cores and the exit code are chosen as this page
  says.

The other figures for memory and address space were only measured by hand.

## Speed

A file of 1 MiB or more is expanded on up to eight cores, and a long pipe on two. Set `STET_CORES` to
use fewer. `--terminal` and `--trim` always use one core. So does text whose stops are more than 256
columns apart, and a gap of many thousands can slow it to about the speed of taking one character at a
time.

All of these timings come from one virtual machine, which has four x86-64 cores with AVX-512. A
processor with only AVX2 can take up to four times as long. bench/load.py times the command on 1 GB
files that are in the page cache, and discards the output:

| File | From the file | From a pipe | With `--columns` |
|-|-:|-:|-:|
| Indented source code | 0.2 s | 0.5 s | 0.2 s |
| Assembler listing | 0.2 s | 0.5 s | 0.1 s |
| Table of numbers | 0.4 s | 0.8 s | 0.2 s |
| Japanese and accented Latin | 0.3 s | 0.7 s | 0.2 s |
| Terminal capture with few tabs | 0.1 s | 0.5 s | 0.1 s |
| Colored source code, with `--terminal` | 1.6 s | 1.6 s | 1.4 s |
| Assembler listing, with `--trim` | 1.8 s | 1.9 s | 1.7 s |

Each of those runs takes at most about 5 MB of memory. Text that's dense with tabs is slower on one
core. The table of numbers takes 6 s with `--terminal`, and a gigabyte of tabs that turn out not to be
trailing takes 8 s with `--trim`.

bench/bench.stet compares copying runs whole with expanding one character at a time. It uses 16 MB
files in memory, on one core:

| File | By character | By run | By run, for final columns |
|-|-:|-:|-:|
| Prose with few tabs | 240 MB/s | 4.4 GB/s | 2.9 GB/s |
| Indented source code | 180 MB/s | 1.4 GB/s | 2.1 GB/s |
| Assembler listing | 180 MB/s | 1.5 GB/s | 2.7 GB/s |
| Table of numbers | 200 MB/s | 1.3 GB/s | 1.9 GB/s |
| Japanese | 410 MB/s | 2.3 GB/s | 2.5 GB/s |

## A map of the code

These files are in src/. Each module's tests are beside it, and the scripts in test/ run the built
program.

- **The command** is main.stet, which reads the options into settings.stet and stops.stet. source.stet
  opens and vets the input, and sharing.stet decides whether it goes to one core or to several.
- **On one core,** stream.stet has the loop. It takes pieces from reading.stet, or with `--trim` from
  trim.stet, which takes the trailing tabs out. expanders.stet hands each piece to the right expander.
- **On several cores,** relay.stet deals the input out, pieces.stet expands each piece, and crew.stet
  starts as many cores as the system allows. cuts.stet says where an input can be cut.
- **Without `--terminal`,** the expander is fast.stet, which is proved to match plain.stet. It works on
  a few kilobytes at a time. marks.stet lists their tabs and line endings, widths.stet measures the
  runs between those, and near.stet works out the columns and copies the runs.
- **With `--terminal`,** the expander is terminal.stet, and escapes.stet finds the sequences. All of
  the expanders take their widths from columns.stet.
- **What should be printed** is defined in meaning.stet, for `--terminal` in captures.stet, and for
  `--trim` in listings.stet. stream.stet is proved to print just that.
- **The users' rules** are claims in plain.stet, meaning.stet, main.stet and source.stet, and in
  capture_rules.stet, escape_rules.stet, trim_rules.stet and piece_rules.stet. The lemmas behind the
  claims are mostly in src/proofs/. Only proofs use views.stet and batches.stet.
