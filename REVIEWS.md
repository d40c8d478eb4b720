# Reviews

The owner has answered questions 1 to 7 below. The first led to the limit on cells of several lines,
and the others changed nothing in the program. README.md has the answers.

## 2027-01-07, at decea9a: no bug found

Tried on the built program:
- 1,400 random lists of 2 to 9 songs, mixing `--pick`, `--must`, `--skip` and `--gap`, with limits at
  an exact fit and a second either side, and lengths up to 2^59 seconds. A separate model agreed with
  every refusal, row, start and total. Each of the 1,294 sheets had the lowest cost possible.
- Odd lists: a byte-order mark, CRLF, bare CR, UTF-16, stray quotes, wide and multi-line titles, the
  same list twice, a file cut short, linked, piped or replaced during the search, and a sheet fed back in.
- Good, bad and huge gaps, a full or closed output, and Ctrl-C during the search.
- A best order planted in 40 songs and hidden among 100, which all six runs found, and a list of ties.
  In a run with 785 restarts, the kept cost never rose and each restart had that cost.
- Up to 100,000 songs, 1,000 of them in one set, 178 musts, and 10,000 chains for three rounds. No run
  took over 10 seconds.

### For the owner to decide
None of these breaks a stated rule, but each could hurt a user. The first three give no warning.

1. **Ditto marks in a list that's typed by hand can lose songs.** With a `notes` column, these rows
   give a sheet with B and E. C and D are neither played nor listed as left out. CSV reads all that's
   between the two marks as one cell, and that column is ignored. Should a cell that holds what looks
   like a song's row be refused?

       B,C,100,3:00,"
       C,C,100,3:00,x
       D,C,100,3:00,"
       E,C,100,3:00,x

2. **A look-alike title gets past a skip, or is played twice.** List "Slow River" twice, once with a
   no-break space, as text pasted from a web page may have. With `--skip "slow river"`, the sheet has
   "Slow River" both in the set and under "Skipped:". Without the skip, titles that differ only by a
   no-break or doubled space are all played. README.md says that look-alikes are different songs.
   Should spaces inside a title be an exception?
3. **A set can wind down, even with the example list.** With examples/songs.csv and
   `--opener "Red Diesel" --closer "Blue Enamel" --limit 45:00 --pick`, the tempos were 152, 150, 146,
   140, 138, 132, 130, 128, 124, 126, 134 and 76. README.md says that a short set may not build, and
   it's rare: 2 of 234 sets of 45:00 didn't, both with these pins. Should the sheet say when it happens?
4. **Pauses count against the limit,** which is the open question in NOTES.md. At 27:00, `--gap 0:20`
   drops "Kitchen Radio" from README.md's set. The sheet does list it as left out. This looks right,
   since the "Length:" line could otherwise be over the limit.

## 2027-01-07, at 78d9d8d: no bug found

This second review looked where the first didn't. Tried on the built program:
- `--pick` on 210 lists of 10 to 45 songs, against a separate exact search. They had musts, gaps, long
  jams or short interludes. 209 sheets had the lowest cost possible, and one had 543 for 524.
- About 300 runs with one medley added to a list of 40 to 200 songs, beside the same list without it.
- The default search on up to 2,000 songs and sets of up to 358, with many short songs, a mistyped
  length or tempo, and titles of 2,000 letters. The slowest run took 13 seconds.
- 280 spellings of keys, against their semitones. Odd keys, tempos and times, titles that look like
  options or like the sheet, accents typed both ways, the line in a message, and limits and gaps
  near 2^63 seconds.
- Repeated, empty and misspelled options, one seed on one, two and four cores, `--verbose` into a
  closed, full or slow output, and a search that was paused for 40 seconds.

### For the owner to decide
The four questions above are still open, and these are new. None of them gives a warning. The first
two add one row to examples/songs.csv, and use
`--opener "Lights Up" --closer "Last Train Home" --pick`.

5. **One long medley can make `--pick` miss a set that it otherwise always finds.** With
   `Medley,C,110,40:00` and `--limit 60:00`, 11 runs of 20 played the medley, at a cost of 227. With
   `--skip Medley`, all 20 found a set at 191, which is full without the skip too. With
   `Medley,A,130,25:00` and `--limit 45:00`, 12 runs of 20 gave 83 for 79, and just 1 of 20 did with
   `--rounds 1000 --patience 100`. The worst that I saw was 116 for 58, on a list of 200. README.md
   doesn't promise the lowest cost, but it only advises more rounds for over a hundred songs. Is that
   good enough for a band with a medley?
6. **`--pick` favors long songs, even one whose length is a slip,** since fewer songs have fewer
   transitions to pay for. `Medley,A,130,20:00` was in all of 20 sets of 60:00. A spreadsheet may save
   3:45 as 03:45:00, which is read as hours. With `X,C,100,03:45:00` and `--limit 4:00:00`, the set had
   five songs, and the search took 13 seconds. Under a shorter limit, that song is just listed as left
   out, with its length. This follows the rules. Should README.md mention it, as it does ballads, and
   should a song of over an hour get a warning?
7. **Other kinds of quote still get a song played twice.** A list with `Don't Go`, `Don´t Go` (U+00B4)
   and `Donʼt Go` (U+02BC) plays all three. One with `"Heroes"` and the German `„Heroes“` plays both.
   README.md names the only four marks that are matched, as the ticket for quotes asked. But rule 9 in
   NOTES.md says "however its quotes are typed". Should these match too, or should rule 9 say less?
