# Notes

## Rules that must always hold
1. Every order that a chain holds or reports has my opener first, my closer last, every must, no
   skipped song and no song twice, and is within my limit, pauses included.
2. A title names the same song whether its quotes are straight or curly: ‘ and ’ match ', and “ and ”
   match ".
3. No song is left out that there was still time for, with the one pause that it adds, unless I
   skipped it. That goes for every set that a chain reports.
4. Two keys are as far apart as their steps on the circle of fifths, from 0 to 6, and a minor key
   counts as its relative major.
5. The kept best cost never rises, and it always equals its own set's cost worked out from
   scratch.
6. A chain is handed the best set's songs and their order when it has gone too long without
   improving, and only then.
7. The chain that's named is the one that first reported the printed order.
8. Every printed cost follows the formula in README.md.
9. Each song's start is the lengths of the songs before it, plus one pause for each of them.
10. The time on the "Length:" line is the closer's start plus the closer's length.
11. Quote marks never hide a whole row of my list inside one cell: a list is refused if any cell runs
    over more than one line and holds at least as many commas as there are between the header's cells.

## Other rules that a user would notice
- A column's name may be in any case. Empty rows, and spaces of any kind around a name or a cell, are
  ignored. A list is refused if it names one of the four columns twice, or if a song's row and the
  header differ in their number of cells.
- A list must be UTF-8, with commas between its cells. A mistake in a row is reported with its line.
- A cell runs over more than one line if it has an LF or a CR in it, even at its start or its end. The
  limit on such a cell's commas applies to the header's own cells too.
- A key's letter must be a capital, since charts disagree on what "a" means. ♯ and ♭ are accepted,
  and two spellings of one key, such as F# and Gb, are 0 steps apart.
- A tempo is from 1 to 10,000. A length or a limit is m:ss or h:mm:ss, and at least a second. A bare
  number is refused, even as a gap, since it could be minutes or seconds.
- An unknown must or skip is quoted as it was typed. A song that's both played and skipped is quoted
  as the list has it.
- A set may fill its limit exactly.
- When pins or musts don't fit, the message gives their own lengths, and then names the pause, unless
  that's 0:00.
- A chain improves by beating its own best, even if other chains are ahead. After a restart it has
  to beat the order that it was handed, and its count of stalled reports starts again.
- The chain that holds the best order is restarted like any other, from that order.
