# Notes

## Open questions about the spec
- Should the rule on cells of several lines refuse more? The owner asked for that one rule, with every
  other list read as before, and also for rule 12. The two clash on lists like these, where no one cell
  has enough commas. The program keeps to the owner's rule, so **Northbound still vanishes from both,
  with no warning.**

  Ditto marks in three columns:

      title,key,tempo,length,capo,singer,notes
      Paper Boats,D,108,3:35,",","
      Northbound,A,138,3:40,",","

  A row that's also a cell short:

      title,key,tempo,length,singer,notes
      Paper Boats,D,108,3:35,Ann,"
      Northbound,A,138,3:40,"

  Counting the commas in all the cells of a row of several lines would catch the first. Refusing a
  cell that begins with a line break would catch both. Either would refuse some real notes too.

## Rules that must always hold
1. Every order that a chain holds or reports has my pins in place, every must, no skipped song and
   no song twice, and is within my limit, pauses included.
2. My opener is always first, and my closer is always last.
3. No song is left out that there was still time for, with the one pause that it adds, unless I
   skipped it. That goes for every set that a chain reports.
4. Two keys are as far apart as their steps on the circle of fifths, from 0 to 6, and a minor key
   counts as its relative major.
5. The kept best cost never rises, and it always equals its own set's cost worked out from
   scratch.
6. A chain is handed the best set's songs and their order when it has gone too long without
   improving, and only then.
7. The chain that's named is the one that first reported the printed order.
8. Every printed cost follows the formula in README.md.
9. No song is played twice, whether its quotes are straight or curly: ‘ and ’ match ', and “ and ”
   match ".
10. Each song's start is the lengths of the songs before it, plus one pause for each of them.
11. The time on the "Length:" line is the closer's start plus the closer's length.
12. Quote marks never make a song's row vanish: each song that I listed is played, left out or
    skipped, with its own key, tempo and length, or the list is refused. For where this doesn't hold
    yet, see the open question above.

## Other rules that a user would notice
- Two songs can't share a title, and the opener can't also be the closer, so a reprise needs a title
  of its own.
- Columns may come in any order and any case. Other columns, empty rows and spaces of any kind
  around a name or a cell are ignored. A list is refused if it names one of the four columns twice,
  or if a song's row and the header differ in their number of cells.
- A list must be UTF-8, with commas between its cells. A mistake in a row is reported with its line.
- A cell runs over more than one line if it has an LF or a CR in it, even at its start or its end. The
  limit on such a cell's commas applies to the header's own cells too.
- A key's letter must be a capital, since charts disagree on what "a" means. ♯ and ♭ are accepted,
  and two spellings of one key, such as F# and Gb, are 0 steps apart.
- A tempo is from 1 to 10,000. A length or a limit is m:ss or h:mm:ss, and at least a second. A gap is
  written the same way, and may be 0:00. A bare number is refused, since it could be minutes or
  seconds.
- Without `--pick`, the songs are chosen once, before the search, which never trades one for a song
  that would flow better.
- An unknown must or skip is quoted as it was typed. A song that's both played and skipped is quoted
  as the list has it.
- A set may fill its limit exactly. Without `--gap`, no time is counted between songs.
- When pins or musts don't fit, the message gives their own lengths, and then names the pause, unless
  that's 0:00.
- A chain improves by beating its own best, even if other chains are ahead. After a restart it has
  to beat the order that it was handed, and its count of stalled reports starts again.
- The chain that holds the best order is restarted like any other, from that order.
