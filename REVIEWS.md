# Reviews

## 2027-01-07, at 9e00a85

**No bug found.**

### What was tried

- 13,700 random inputs against a new model in Python, with every mix of options and random stops, from
  files and from pipes in uneven pieces, on one to four cores. They had broken UTF-8, broken escape
  sequences and all three line endings, and 76 were over 1 MiB. Every answer matched.
- Every character's width against the C library's. Only 146 rare ones differ, such as the trigrams
  and the Arabic number signs.
- Bad and extreme options. Links, named pipes, sockets, non-blocking pipes, a terminal, files in /proc,
  a partly read standard input, and the program piped into itself.
- A file cut short, replaced or appended to during a run, a read that fails partway, a full disk, a
  slow reader, a slow writer, and stopping and resuming. Each failed read or write was reported.
- A 5 GiB line, and a 1 GB listing, which took 3 s and under 3 MB with `--trim`. Fourteen kinds of
  awkward 50 MB input, with far stops or 20,000 stops, took at most 1.5 s each.

Not tried: a processor without AVX-512.

### For the owner to decide

README.md or NOTES.md names each of these gaps, so none counts as a bug. Each was seen, with exit 0.

1. **Should `--trim --terminal` look past more than color codes?** The usual ways to end a color keep
   the tab, so its spaces stay and `--columns` says 8 where the line looks 1 wide. That happens for `a`,
   tab and then ESC `[m` ESC `[K` LF (from `grep --color`), ESC `(B` ESC `[m` LF (from `tput sgr0`), or
   ESC `[0m` as the input's last bytes.
2. **Or should it look past none, as the ticket says?** `a`, tab, ESC `[0m`, LF is trimmed and reported
   as 1, where the ticket's definition gives 8. This is the open question in NOTES.md. It also lifts
   the bound on memory: 50 MB of tab, ESC `[0m` over and over took 433 MB.
3. **May `--trim` lose a blank line?** `a` CR tab LF `b` LF has three lines, and `--trim --columns`
   reports three. The trimmed text is `a` CR LF `b` LF, which has two.
4. **Should UTF-16 input be refused?** It's read as UTF-8, so each added space is a single byte and
   the text is damaged without a warning. `a`, tab, `b` in UTF-16 comes back as `a`, two daggers (†), a
   space and `b`.
5. **Should an emoji of several characters count as one?** The family 👨‍👩‍👧 takes 6 columns, and ❤️ takes 1.
   A terminal that draws each as one picture gives both 2, so later fields don't line up there.

The owner has already accepted these, which were also seen: `tabstops f > f` empties f, saved
positions aren't followed, and after a CR a tab's spaces erase earlier text.

## 2027-01-07, at 902e515

**No bug found.** The code is the same as in the review above, so this one looked where that didn't.

### What was tried

- The code for processors without AVX-512: a build with `--no-avx512`, and the usual build under
  valgrind. 8,100 random inputs matched a new model in Python, without `--terminal`, on one to eight
  cores. Their stops were near columns 64, 128, 191 and 255, and 1,100 were about 512 KiB or more,
  with characters, CR LF and runs of tabs cut at the pieces' edges.
- Four 1 GB files on that build. Each took under 5 MB, and at most 6 s, or 12 s with `--trim
  --terminal` and a color code after every tab.
- 29,000 runs with two to eight cores' worth of threads crowded onto one, two or four busy processors.
  None hung, or lost or reordered a piece.
- About 6,000 real files with tabs, against the model, and the 5,300 in plain ASCII against GNU `expand`.
- Real output of `grep`, `git diff` and `script`, drawn in tmux before and after `--terminal`. The
  screens were the same.
- Ctrl-D at a terminal after a waiting tab or half a character. A pipe that turns slow, or whose reader
  leaves, after the second core has joined in.
- Odd file names and ways to write options, files in /sys, deleted files, /dev/stdin, closed
  descriptors, signals, and appending the output to its own file. Runs that were stopped by low limits
  on open files, memory or file size each said so, and didn't exit with 0.

Not tried: a processor without AVX2, or one that isn't x86-64.

### For the owner to decide

The five questions above are still open. README.md names each of these gaps too, so none counts as a
bug. Each was seen, with exit 0.

6. **Should text in an older encoding be refused, or have an option?** It mostly lines up, but where
   two of its bytes happen to be valid UTF-8 they count as one character, with no warning. In a DOS
   report (code page 437), `─┐` is such a pair. So `┌──┐`, tab, `x` puts the `x` in column 9, while
   `│ab│`, tab, `x` on the next line puts it in column 8. `目录` in GBK and `치킨` in EUC-KR each
   push it to column 10. Converting with `iconv` first would avoid that.
7. **Should `--terminal` follow more sequences?** These leave later fields out of line in tmux:

   | Before a tab and `x` | What the sequence is | Column of `x` before | After |
   |-|-|-:|-:|
   | ESC `k` `make` ESC `\` `ok` | A window's title, for screen or tmux | 8 | 4 |
   | `-` ESC `[4b` | A repeated character, from `tput rep` | 8 | 12 |
   | `abc` ESC `[E` `ok`, or with ESC `[F` | To the start of the next or previous row | 8 | 5 |
   | `abc` ESC `[H` ESC `[2J` ESC `[3J` `ok` | From `tput clear` | 8 | 5 |
   | ESC `[1;4H` `ok` | To a row and a column | 8 | 11 |

8. **Should it refuse to write to its own input?** Besides the accepted `tabstops f > f`,
   `tabstops f 1<> f` overwrites text that it hasn't read yet. That gave the right answer for a 2.6 KB
   file, so it looks safe when tried, but it damaged files of 650 KB and 10 MB.
