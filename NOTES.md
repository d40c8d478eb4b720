# Notes

## Open questions about the spec
- **Who chooses the songs when they don't all fit?** The spec has every order be a permutation of
  "the chosen songs" within the limit, but doesn't say how they're chosen. Here they're chosen once,
  before the search, and the list is read as the leader's order of preference: the opener and the
  closer, and then each song from the top that still fits. The search never trades a song for one
  that would flow better.
- **What is a song's energy?** The leader lists only key, tempo and length, so tempo stands for
  energy: slowing down costs more the later in the set it comes.
- **How do key, tempo and energy weigh against each other?** The spec gives no formula. README.md
  has the one that I chose.

## Rules that must always hold
1. Every order that a chain holds or reports has each chosen song exactly once, and no other.
2. My opener is always first, and my closer is always last.
3. The set never runs over my limit, and no song is left out that there was still time for.
4. Two keys are as far apart as their steps on the circle of fifths, from 0 to 6, and a minor key
   counts as its relative major.
5. The kept best cost never rises, and it always equals the cost of the kept order worked out from
   scratch.
6. A chain is handed the current best order when it has gone too long without improving, and only
   then.
7. The chain that's named is the one that first reported the printed order.
