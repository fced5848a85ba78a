# Notes

## Open questions
- **Should terminal control codes move the column?** The spec names terminal captures, but gives
  widths only to single characters. So a backspace or an escape takes no columns, and the rest of an
  escape sequence, such as the `[31m` of a color, counts as ordinary text. Tabs after those won't
  line up on screen.
- **Is a CR by itself a line ending?** It's taken as one, since old Mac files end their lines so,
  and a terminal returns to column 0 there. A report of columns can then have more lines than
  `wc -l` counts.
- **Do spacing combining marks (category Mc, such as the Devanagari vowel sign ा) take no columns?**
  The spec says that combining marks take none, so that the output lines up on screen. Terminals
  give these a column, so they get one here too, or two for the few that are also wide.
- **Should a stop or an interval have a smaller limit than 2^56?** The spec gives none. If a tab's
  spaces don't fit in memory, printing them runs out of it, and exits with 102. With `--columns`, a
  column of 2^63 or more stops the program with a panic, and 101. A limit such as a million would
  turn both into a message about the option, but would refuse lists that work today.
- **Should a second `--stops` add to the first?** It replaces it without a warning, so `-s 2 -s 5` is
  `-s 5`. GNU expand joins its lists.
- **Should the output be refused if it's the input file?** Telling would need access to more than the
  files that are named. `tabstops f > f` loses f, since the shell empties it first.
  `(read line; tabstops >> f) < f` reads its own output until the disk is full.

## Rules that must always hold
1. The output and each line's final column are what I'd get by expanding one character at a time.
2. Each tab takes me to the first stop strictly beyond the current column.
3. No tab is left in the output.
4. Everything that isn't a tab comes out unchanged and in order.
5. A line ending puts me back at column 0.
6. Wide characters take two columns, and combining marks take none.
7. It makes no difference how my input is split as it arrives.

## Other rules
- A last line without a line ending gets none added, and still has its final column reported.
- Empty input has no lines.
- A byte-order mark passes through, and takes no columns.
- Characters of ambiguous East Asian width take one column.
- An emoji made of several characters takes the sum of their widths.
- Form feed, vertical tab, U+0085, U+2028 and U+2029 don't end a line.
- A stop or an interval is from 1 to 2^56, the largest size of a list.
- A file is read up to the size that it had at the start. If it shrinks meanwhile, that's an error.
  But standard input that's partly read already, or open for writing too, is read like a pipe, to
  wherever it ends, even if it's a file.
- Output keeps up with a slow pipe or a terminal, and doesn't wait for a line to end.
- Spaces around a column in `--stops` are ignored.
- If the output's reader goes away, the program ends quietly with 141.
