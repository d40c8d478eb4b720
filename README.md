# setlist

This command helps a band leader put a set in order. You give it a list of songs, the opener, the
closer and a time limit. It looks for the order in which each song flows best into the next, with keys
that are close on the circle of fifths, gentle changes of tempo, and energy that rises toward the end.

It searches by simulated annealing. Several searches, called chains, shuffle the set at once and
report to one best-keeper, which restarts a stalled chain from the best order so far.

## Ordering a set

Write your songs in a CSV file. These are the first rows of examples/songs.csv, which has forty:

    title,key,tempo,length
    Lights Up,G,124,3:20
    Last Train Home,E,168,4:45
    Copper Moon,Am,92,4:10
    Paper Boats,D,108,3:35

A key is written as `C`, `F#m` or `Bb minor`, and a tempo is in whole beats per minute. The columns may
come in any order, and any others, such as your notes, are ignored.

Build the program, and ask it for a set of at most 27 minutes:

    stet build -o tmp/setlist
    tmp/setlist examples/songs.csv --opener "Lights Up" --closer "Last Train Home" \
      --limit 27:00 --chains 1 --seed 1

```
#  Title            Key  BPM  Length  Cost  = key  + tempo  + energy
1  Lights Up        G    124    3:20
2  Kitchen Radio    C    116    2:55    49     10        7        32
3  Slow River       F     72    5:00   556     10      194       352
4  Copper Moon      Am    92    4:10    50     10       40         0
5  Paper Boats      D    108    3:35    66     40       26         0
6  Red Diesel       E    152    3:05   234     40      194         0
7  Last Train Home  E    168    4:45    26      0       26         0

Total cost: 981
Length: 26:50 of 27:00
Found by: chain 1

Left out for lack of time:
  Northbound (3:40)
  ...
```

Each row has the cost of the transition into its song, and the three parts of that cost. A lower cost
is a smoother set. The examples on this page cut the list of left-out songs short. They also end with
`--chains 1 --seed 1`, so that you get the very sheet that's shown. Leave those two off for a real set,
and eight chains will search. With `--limit 3:00:00` all forty songs fit, and that search takes about
half a second on four cores.

The set has the opener, the closer, any songs that you name with `--must`, and each other song, from
the top of the list, that still fits the limit. The search only puts them in order. So **put the songs
that you most want at the top,** or use `--pick`.

## The options

You always give `--opener TITLE`, `--closer TITLE` and `--limit LENGTH`. The opener and the closer are
called the pins, and the songs that you name with `--must` and `--skip` are the musts and the skips.

| Option | Default | Meaning |
|-|-|-|
| `--gap LENGTH` | no pause | Pauses this long between songs, and shows when each song starts |
| `--must TITLE` | | Always plays this song, anywhere between the pins. It can be repeated |
| `--skip TITLE` | | Never plays this song, and lists it under "Skipped:". It can be repeated |
| `--pick` | | Lets the search choose the other songs, as well as their order |
| `--chains N` | 8 | How many chains search at once, up to 10,000 |
| `--rounds N` | 200 | How long they search. A round is 2,000 moves and a report |
| `--patience N` | 20 | A chain is restarted after this many reports in a row without improving |
| `--seed N` | random | With `--chains 1`, a seed repeats a run. Several chains race, so their runs can differ |
| `--verbose` | | Tells of each new best order and each restart, on standard error |

The program exits with 2 for a mistake in the list or the options, and with 3 if the output can't be
written. Among those mistakes are a title that isn't listed, a skip that's also a pin or a must, and
pins and musts that together run over the limit. Naming a song twice, or a pin as a must, changes
nothing.

## Start times, with a pause between songs

Add `--gap` to leave time between the songs, and the sheet shows when each one starts:

    tmp/setlist examples/songs.csv --opener "Lights Up" --closer "Last Train Home" \
      --limit 27:00 --gap 0:20 --chains 1 --seed 1

```
#  Title            Key  BPM  Length  Start  Cost  = key  + tempo  + energy
1  Lights Up        G    124    3:20   0:00
2  Slow River       F     72    5:00   3:40   561     40      271       250
3  Copper Moon      Am    92    4:10   9:00    50     10       40         0
4  Paper Boats      D    108    3:35  13:30    66     40       26         0
5  Red Diesel       E    152    3:05  17:25   234     40      194         0
6  Last Train Home  E    168    4:45  20:50    26      0       26         0

Total cost: 937
Length: 25:35 of 27:00
Found by: chain 1

Left out for lack of time:
  Northbound (3:40)
  ...
```

The gap is m:ss or h:mm:ss, and `--gap 0:00` gives start times with no pauses. There's one pause
between each two songs, none before the opener and none after the closer. The "Length:" line includes
them. A song's own length doesn't, and a pause adds nothing to a cost.

**Pauses count against the limit,** so a song is only played if there's time for its pause too. That's
why "Kitchen Radio" is in the first set above, and not in this one. It's the same with `--pick`, and
pins and musts are refused if they don't fit with their pauses.

## Letting the search pick the songs

Add `--pick` if you have more songs than time, and don't mind which of them are played:

    tmp/setlist examples/songs.csv --opener "Lights Up" --closer "Last Train Home" \
      --limit 45:00 --pick --chains 1 --seed 1

```
 #  Title                Key  BPM  Length  Cost  = key  + tempo  + energy
 1  Lights Up            G    124    3:20
 2  Hold the Line Tight  Em   126    3:40     1      0        1         0
 3  Dime Store Crown     D    128    3:15    11     10        1         0
 4  Overpass             F#m  130    3:55    11     10        1         0
 5  Big Sky Motel        A    132    4:00     1      0        1         0
 6  Northbound           A    138    3:40     4      0        4         0
 7  Wildfire             F#m  146    3:50     7      0        7         0
 8  Neon Prairie         A    150    3:45     2      0        2         0
 9  Red Diesel           E    152    3:05    11     10        1         0
10  Switchback           C#m  156    3:30     2      0        2         0
11  Runaway Mile         B    160    2:50    12     10        2         0
12  Last Train Home      E    168    4:45    17     10        7         0

Total cost: 79
Length: 43:35 of 45:00
Found by: chain 1

Left out for lack of time:
  Copper Moon (4:10)
  ...
```

Taking the songs from the top would cost 679. With `--pick`, a song's place in the list doesn't
matter. The search looks for the cheapest *full* set, which is one that has no time left for any song
that it leaves out, apart from those you skip. Full sets can have different numbers of songs, and
each is priced on its own transitions.

## The cost of a transition

A transition's cost is the sum of three parts, each rounded up. The search looks for the lowest total,
but can't promise to find it. A song's tempo stands for its energy.

- The **key** part is 10 × steps², for the 0 to 6 steps between the keys on the circle of fifths.
- The **tempo** part is change² ÷ 10, where the change is in beats per minute.
- The **energy** part is only for slowing down, and is 24 × the drop × how far into the set it comes.
  The third of six transitions is 3/6 of the way.

Slowing down into the closer is your own choice, so its tempo and energy parts are 0, even in a set
of two. Its key part still counts, and so does the tempo part of speeding up into the closer.

These costs favor a set that dips early and peaks late. That can't be promised for every list: a
short set with awkward keys may still not build, and the sheet doesn't warn of that.

## Limits and advice

**For over a hundred songs, raise `--rounds`,** and keep `--patience` at a tenth of it, as in
`--rounds 1000 --patience 100`. More rounds alone may not help at all.

**Picking tends to pass over ballads unless they're musts,** since slowing down for one costs so
much. With `--must "Slow River"`, the search finds a way down to it and back up.

**Picking favors long songs,** since a set of fewer songs has fewer transitions to pay for. The sheet
doesn't warn of a very long one. A list with a long medley may need more rounds to find its cheapest
set, as in `--rounds 1000 --patience 100`.

**Don't use ditto marks,** since CSV reads all that's between two quote marks as one cell, even other
songs' rows. So a list is refused if any cell, in any column, both runs over more than one line and
holds at least as many commas as there are between the header's cells:

    setlist: line 3: a quoted cell runs over several lines, and may hide songs

That's the line where the cell's row starts. The limit applies to real notes too: with five columns, a
note of several lines may have three commas at most, and a note of one line may have any number. It
doesn't catch every slip. For instance, a song can still vanish if there are ditto marks in three
columns, or if a row with a stray quote is also a cell short.

**Each song needs a title of its own.** Two songs can't share one, and the opener can't also be the
closer, so give a reprise another title.

When titles are compared, case and surrounding spaces don't count, ‘ and ’ count as ', and “ and ”
count as ". So a pin, a must or a skip matches either way, and a list with both spellings is
refused. A title is printed as the list has it. Other look-alikes are different songs: "Dont Go" and
"Don't Go", a title with any other quote mark, as in Don´t Go or „Heroes“, one with a doubled or
no-break space inside it, one with an invisible mark, and Turkish "Işık" and "IŞIK".

## What's proved, and what's only tested

The proofs start from the songs and options as they were read, and end before the sheet is printed.
They don't rule out a panic, or say that a search ends.

The compiler proves these rules for every list:
- A list that's accepted has no title twice.
- Every set that a chain holds or reports, and the final one, has your opener first, your closer last
  and every must. It has only songs from your list, none twice and none that you skipped.
- Each of those sets is within your limit, pauses included. It leaves out no song that would still fit
  with its pause, unless you skipped it.
- Each song's start is the lengths of the songs before it, plus one pause for each of them. The set's
  length is the closer's start plus the closer's length.
- The pins and musts get their time first. Without `--pick`, the set then has each other song, from
  the top, that still fits and isn't skipped. With `--pick`, the search may choose any of the others
  that fit beside the pins and musts.
- Each listed song is played, left out or skipped, just once.
- Pins, musts and skips are refused only if one isn't listed, the pins are the same song, a song is
  both played and skipped, or the pins and musts don't fit with their pauses.
- The distance between two keys is the fewest fifths from one to the other, from 0 to 6, with a minor
  key counted as its relative major.
- Each transition's cost follows the formula above, and every order's cost, the kept one's included,
  is the sum of its transitions worked out from scratch.
- Going into the closer never costs more from a faster song than from a slower one in the same key.
- No report makes the kept best cost rise. A cheaper report is always kept, and a tie stays with the
  chain that reported it first.
- The best-keeper tells a chain to restart when it has made `--patience` reports in a row without
  beating its own best, and only then. It hands over the kept order, which is never worse than the
  one that the chain reported.

One thing is checked while the program runs:
- A proof can't follow an order as it passes between a chain and the best-keeper. So each one is
  checked on arrival to be for this run's songs, limit and gap, and the program panics if it isn't.
  The rules above about every set rely on this check.

The rest is only tested:
- Every song in the list is read, in order, with the right key, tempo and length.
- A list with stray quotes is read whole or refused, if it has two quotes in any cells, or ditto marks
  in one or two columns of notes. A cell of several lines is refused just when it has too many commas.
- The options are read correctly, including the times in `--limit` and `--gap`, and there's no pause
  without `--gap`. The search gets the `--chains`, `--rounds`, `--patience` and `--seed` that you give.
- The spellings above count as one title, and the look-alikes don't, in the list and in the options.
- All that's printed is right: the sheet's songs, times and costs, the order of the left-out songs and
  the message for each refusal. So are the exit codes.
- The printed order is the best that any chain passed through. This needs each chain to report its
  best, one best-keeper to hear every report, and the search to return what it kept.
- Each chain has a number of its own, so that "Found by:" names the right one.
- A restarted chain goes on from the order that it's handed.
- In a simulation, reports made at the same time are answered as if they came one at a time, and the
  kept cost stays true and never rises however the chains take turns.
- A set builds. With all forty songs of examples/songs.csv, after "Lights Up", "Red Diesel" or
  "Copper Moon", the last third of the songs between the pins is faster on average than the first
  third, whichever song closes (test/builds.sh, and slow/builds.sh for the default search).
- The search picks good sets. On lists of up to ten songs, a chain is compared with trying every
  full set. With the list and pins above, four runs of five have to reach the lowest cost known for
  45:00 (79, or 488 with "Slow River" and "Wildfire" as musts), and come within 5% of that for
  1:30:00, which is 340 (test/picks.sh).
- Turning the list upside down doesn't change which songs are picked (test/seeds.sh).
- The search finds good orders. On sets of up to eight songs, a chain is compared with trying
  them all. On the forty of examples/songs.csv, with each of two pairs of pins, the built program has
  to reach the lowest cost known (1,000 and 949) in four runs of five, and come within 5% of it in
  every run. On one list of 150, with the options advised above, it has to come within 10% of the
  lowest cost known, 2,770 (test/quality.sh).

To run the proofs and the tests, use `stet prove --thorough` and `stet test --thorough --scripts`. Each
module's tests are beside it in src/, the tests of the whole command are in src/main.tests and
src/command/, and the scripts in test/ try the built program.
