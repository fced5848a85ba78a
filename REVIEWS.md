# Reviews

## 2027-01-07, at 9e00a85

**No bug found.**

### What was tried

- 13,700 random inputs against a new model in Python, with every mix of options and random stops, from
  files and from pipes in uneven pieces, on one to four cores. They had broken UTF-8, broken escape
  sequences and all three line endings, and 76 were over 1 MiB. Every answer matched.
- Every character's width against the C library's. Only 146 rare ones differ, such as the trigrams
  and the Arabic number signs.
- Bad and extreme options. Links, named pipes, sockets, non-blocking pipes, a terminal, files in /proc,
  a partly read standard input, and the program piped into itself.
- A file cut short, replaced or appended to during a run, a read that fails partway, a full disk, a
  slow reader, a slow writer, and stopping and resuming. Each failed read or write was reported.
- A 5 GiB line, and a 1 GB listing, which took 3 s and under 3 MB with `--trim`. Fourteen kinds of
  awkward 50 MB input, with far stops or 20,000 stops, took at most 1.5 s each.

Not tried: a processor without AVX-512.

### For the owner to decide

README.md or NOTES.md names each of these gaps, so none counts as a bug. Each was seen, with exit 0.

1. **Should `--trim --terminal` look past more than color codes?** The usual ways to end a color keep
   the tab, so its spaces stay and `--columns` says 8 where the line looks 1 wide. That happens for `a`,
   tab and then ESC `[m` ESC `[K` LF (from `grep --color`), ESC `(B` ESC `[m` LF (from `tput sgr0`), or
   ESC `[0m` as the input's last bytes.
2. **Or should it look past none, as the ticket says?** `a`, tab, ESC `[0m`, LF is trimmed and reported
   as 1, where the ticket's definition gives 8. This is the open question in NOTES.md. It also lifts
   the bound on memory: 50 MB of tab, ESC `[0m` over and over took 433 MB.
3. **May `--trim` lose a blank line?** `a` CR tab LF `b` LF has three lines, and `--trim --columns`
   reports three. The trimmed text is `a` CR LF `b` LF, which has two.
4. **Should UTF-16 input be refused?** It's read as UTF-8, so each added space is a single byte and
   the text is damaged without a warning. `a`, tab, `b` in UTF-16 comes back as `a`, two daggers (†), a
   space and `b`.
5. **Should an emoji of several characters count as one?** The family 👨‍👩‍👧 takes 6 columns, and ❤️ takes 1.
   A terminal that draws each as one picture gives both 2, so later fields don't line up there.

The owner has already accepted these, which were also seen: `tabstops f > f` empties f, saved
positions aren't followed, and after a CR a tab's spaces erase earlier text.
