# Reviews

## 2027-01-07, at decea9a: no bug found

Tried on the built program:
- 1,400 random lists of 2 to 9 songs, mixing `--pick`, `--must`, `--skip` and `--gap`, with limits at
  an exact fit and a second either side, and lengths up to 2^59 seconds. A separate model agreed with
  every refusal, row, start and total. Each of the 1,294 sheets had the lowest cost possible.
- Odd lists: a byte-order mark, CRLF, bare CR, UTF-16, stray quotes, wide and multi-line titles, the
  same list twice, a file cut short, linked, piped or replaced during the search, and a sheet fed back in.
- Good, bad and huge gaps, a full or closed output, and Ctrl-C during the search.
- A best order planted in 40 songs and hidden among 100, which all six runs found, and a list of ties.
  In a run with 785 restarts, the kept cost never rose and each restart had that cost.
- Up to 100,000 songs, 1,000 of them in one set, 178 musts, and 10,000 chains for three rounds. No run
  took over 10 seconds.

### For the owner to decide
None of these breaks a stated rule, but each could hurt a user. The first three give no warning.

1. **Ditto marks in a list that's typed by hand can lose songs.** With a `notes` column, these rows
   give a sheet with B and E. C and D are neither played nor listed as left out. CSV reads all that's
   between the two marks as one cell, and that column is ignored. Should a cell that holds what looks
   like a song's row be refused?

       B,C,100,3:00,"
       C,C,100,3:00,x
       D,C,100,3:00,"
       E,C,100,3:00,x

2. **A look-alike title gets past a skip, or is played twice.** List "Slow River" twice, once with a
   no-break space, as text pasted from a web page may have. With `--skip "slow river"`, the sheet has
   "Slow River" both in the set and under "Skipped:". Without the skip, titles that differ only by a
   no-break or doubled space are all played. README.md says that look-alikes are different songs.
   Should spaces inside a title be an exception?
3. **A set can wind down, even with the example list.** With examples/songs.csv and
   `--opener "Red Diesel" --closer "Blue Enamel" --limit 45:00 --pick`, the tempos were 152, 150, 146,
   140, 138, 132, 130, 128, 124, 126, 134 and 76. README.md says that a short set may not build, and
   it's rare: 2 of 234 sets of 45:00 didn't, both with these pins. Should the sheet say when it happens?
4. **Pauses count against the limit,** which is the open question in NOTES.md. At 27:00, `--gap 0:20`
   drops "Kitchen Radio" from README.md's set. The sheet does list it as left out. This looks right,
   since the "Length:" line could otherwise be over the limit.
