# Notes

## Rules that must always hold
1. The output and each line's reported column are what I'd get by expanding one character at a time,
   with any options, and however my input is split as it arrives.
2. Each tab takes me to the first stop strictly beyond the current column. The one exception is a
   trailing tab with `--trim`, which makes no spaces and doesn't move the column. A tab is trailing
   if only tabs come between it and an LF, a CR or the end of the input. With `--terminal`, color
   codes, ESC `[K`, ESC `[0K` and ESC `(B` may come between too, but no other sequence, and none
   that's cut short.
3. No tab is left in the output, even one that was within an escape sequence, and everything else
   comes out unchanged and in order.
4. A line ending puts me back at column 0.
5. Wide characters take two columns, and combining marks take none. With `--terminal`, nothing in an
   escape sequence takes a column.
6. With `--terminal`, putting a color code between two characters, outside any sequence, never
   changes how many spaces a tab becomes, or the number reported for a line.
7. On input with no ESC, no backspace and no CR except just before LF, `--terminal` changes nothing.
8. `--trim` never moves visible text to another column, and never changes how many lines `--columns`
   reports.
9. An input is refused if it's also the output, or if its first two bytes are FF FE or FE FF, however
   it arrives. A refused input prints nothing, and nothing ever goes into the file that's being read.

## Other rules
- Empty input has no lines.
- UTF-8's byte-order mark takes no columns. UTF-16's passes through as two bytes anywhere but at the
  start, which for standard input that's partly read is where the reading starts.
- The spacing marks, which do take a column, are those of category Mc, such as the Devanagari vowel
  sign ा. The few that are also wide take two.
- Characters of ambiguous East Asian width take one column.
- An emoji made of several characters takes the sum of their widths.
- Form feed, vertical tab, U+0085, U+2028 and U+2029 don't end a line.
- A stop or an interval is from 1 to 2^56, the largest size of a list. Printing a tab whose spaces
  don't fit in memory exits with 102, and a column of 2^63 or more exits with 101. With `--trim`,
  a trailing tab can cause neither.
- Spaces around a column in `--stops` are ignored.
- A file is read up to the size that it had at the start. If it shrinks meanwhile, that's an error.
  But standard input that's partly read already, or open for writing too, is read like a pipe, to
  wherever it ends, even if it's a file.
- If the input is both standard output and standard error, as in `tabstops f >> f 2>&1`, it exits
  with 2 and no message, since that would go into the file too (rule 9).
- If /dev/stdout is there but can't be looked at, it writes nothing, and exits with 2.
- If the output's reader goes away, the program ends quietly with 141.
- On a slow pipe, the first bytes of a UTF-8 character wait for the rest of it, and an FF or FE that
  starts the input waits for the next byte. Nothing else waits, apart from what `--trim` holds.
- With `--trim`, a line of nothing but tabs between a CR and an LF comes out as CR LF, which a later
  run would read as one line ending. `--columns` counts the input's lines, and so reports both.
- With `--terminal`, the one-character forms of ESC `[` and the like, from U+0080 to U+009F, neither
  start a sequence nor end a title.
