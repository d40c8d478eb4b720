# setlist

Orders a band's set so that each song flows into the next: keys close on the circle of fifths,
gentle changes of tempo, and energy that rises toward the end. Several annealing chains search at
once and report to one best-keeper, which restarts a stalled chain from the best order so far.

## Running it

    stet build -o tmp/setlist
    tmp/setlist examples/songs.csv --opener "Lights Up" --closer "Last Train Home" --limit 27:00

```
#  Title            Key  BPM  Length  Cost  = key  + tempo  + energy
1  Lights Up        G    124    3:20
2  Kitchen Radio    C    116    2:55    23     10        7         6
3  Slow River       F     72    5:00   263     10      194        59
4  Copper Moon      Am    92    4:10    50     10       40         0
5  Paper Boats      D    108    3:35    66     40       26         0
6  Red Diesel       E    152    3:05   234     40      194         0
7  Last Train Home  E    168    4:45    26      0       26         0

Total cost: 662
Length: 26:50 of 27:00
Found by: chain 1

Left out for lack of time:
  Northbound (3:40)
  ...
```

Each row has the cost of the transition into its song. With `--limit 3:00:00` all forty songs fit,
and the search takes about half a second on four cores.

The list is CSV with the columns `title`, `key` (`C`, `F#m`, `Bb minor`), `tempo` (whole beats per
minute) and `length` (`3:45`). **Put the songs that you most want at the top.** The set has the
opener, the closer, and each other song, from the top, that still fits the limit.

| Option | Default | Meaning |
|-|-|-|
| `--chains N` | 8 | How many chains search at once, up to 10,000 |
| `--rounds N` | 200 | How long they search. A round is 2,000 moves and a report. Raise it for over a hundred songs |
| `--patience N` | 20 | A chain is restarted after this many reports in a row without improving |
| `--seed N` | random | With `--chains 1`, a seed repeats a run. Several chains race, so their runs can differ |
| `--verbose` | | Tells of each new best order and each restart, on standard error |

It exits with 2 for a mistake in the list or the options, and with 3 if the output can't be written.

## The cost of a transition
It's the sum of three parts, each rounded up. Annealing looks for the lowest total, but can't
promise to find it.

- **Key:** 10 × steps², for the 0 to 6 steps on the circle of fifths.
- **Tempo:** change² ÷ 10, in beats per minute.
- **Energy:** for slowing down only, 4 × the drop × how far into the set it comes. The third of six
  transitions is 3/6 of the way.

## What's proved, and what's only tested
Proved:
- Every order that a chain holds or reports has exactly the chosen songs, with the opener first, the
  closer last, and a length within the limit. That a report is about this run's songs is checked on
  every report.
- Choosing loses no song and repeats none, leaves out none that there's still time for, and is
  refused only if the opener and the closer alone don't fit.
- The distance between two keys is the fewest fifths from one to the other, from 0 to 6, with a minor
  key counted as its relative major.
- The kept best cost never rises, and always equals the cost of the kept order worked out from
  scratch. A cheaper report is always kept, and a tie stays with the chain that reported it first.
- A restart hands over the kept order, which is never worse than the one that the chain reported.

Only tested:
- Reading the list, finding the pins by title, preferring the songs at the top, and the printed sheet.
- That costs follow the formula above.
- Counting the reports for which a chain has stalled, against a plain model, and that a restarted
  chain goes on from the order that it's handed.
- That reports made at the same time get the replies of some order of one at a time, and that the
  kept cost stays true and never rises under simulated interleavings of the chains.
- That the search finds good orders. On sets of up to eight songs it's compared with trying them all.
