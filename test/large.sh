#!/bin/sh
# Runs the built program, $PROGRAM, on generated lists, and checks each sheet against its list by
# the formula in README.md.
set -eu

circle='C G D A E B F# Db Ab Eb Bb F Am Em Bm F#m C#m G#m Ebm Bbm Fm Cm Gm Dm'

# check SONGS LIMIT_IN_MINUTES [OPTION...]
check() {
  count=$1
  minutes=$2
  shift 2
  awk -v count="$count" -v circle="$circle" 'BEGIN {
    split(circle, keys)
    print "title,key,tempo,length"
    for (i = 1; i <= count; i++)
      printf "s%d,%s,%d,%d:%02d\n", i, keys[i * 7 % 24 + 1], 60 + i * 37 % 121, 2 + i % 4, i * 13 % 60
  }' > songs.csv

  "$PROGRAM" songs.csv --opener s7 --closer s3 --limit "$minutes:00" "$@" > sheet

  awk -F '[ ,]+' -v count="$count" -v limit=$((minutes * 60)) -v circle="$circle" '
    function fail(why) { print count " songs: " why; failed = 1; exit 1 }
    function up(x) { return x > int(x) ? int(x) + 1 : x }
    BEGIN { split(circle, keys); for (i = 1; i <= 24; i++) place[keys[i]] = (i - 1) % 12 }
    FILENAME == "songs.csv" {
      split($4, clock, ":")
      key[$1] = $2; tempo[$1] = $3; seconds[$1] = clock[1] * 60 + clock[2]
      next
    }
    { sub(/^ +/, "") }
    $1 ~ /^[0-9]+$/ {
      order[++size] = $2; printed[size] = $6; played += seconds[$2]; seen[$2]++; is_played[$2] = 1
    }
    $1 ~ /^s[0-9]+$/ {
      seen[$1]++
      if (played + seconds[$1] <= limit) fail("there was time for " $1)
    }
    $1 == "Total" { printed_total = $3 }
    END {
      if (failed) exit 1
      for (i = 1; i <= count; i++) if (seen["s" i] != 1) fail("s" i " is not there exactly once")
      if (order[1] != "s7" || order[size] != "s3") fail("a pin has moved")
      if (played > limit) fail("the set is too long")
      spare = limit - seconds["s7"] - seconds["s3"]
      for (i = 1; i <= count; i++) {
        if (i == 7 || i == 3) continue
        fits = seconds["s" i] <= spare
        if (fits != (("s" i) in is_played)) fail("s" i " was not given its turn from the top")
        if (fits) spare -= seconds["s" i]
      }
      for (i = 2; i <= size; i++) {
        steps = (place[key[order[i]]] - place[key[order[i - 1]]] + 12) % 12
        if (steps > 6) steps = 12 - steps
        change = tempo[order[i]] - tempo[order[i - 1]]
        if (i == size && change < 0) change = 0
        cost = 10 * steps * steps + up(change * change / 10)
        if (change < 0) cost += up(24 * -change * (i - 1) / (size - 1))
        if (cost != printed[i]) fail("song " i " costs " cost ", not " printed[i])
        total += cost
      }
      if (total != printed_total) fail("the total is " total ", not " printed_total)
    }' songs.csv sheet
}

check 40 240
check 40 90 --patience 1
check 40 120 --chains 10000 --rounds 1
check 5000 15000 --rounds 3

# One chain has nobody to race with, so a seed repeats its search exactly.
check 200 600 --chains 1 --rounds 10 --seed 5
mv sheet first_sheet
check 200 600 --chains 1 --rounds 10 --seed 5
cmp sheet first_sheet

# Another seed searches differently, and so does each run that isn't given one.
check 200 600 --chains 1 --rounds 10 --seed 6
if cmp -s sheet first_sheet; then echo "two seeds gave the same order"; exit 1; fi
check 200 600 --chains 1 --rounds 10
mv sheet first_sheet
check 200 600 --chains 1 --rounds 10
if cmp -s sheet first_sheet; then echo "two runs with no seed gave the same order"; exit 1; fi

# On real threads, each new best is cheaper than the last, and the sheet names the last of them.
check 100 600 --rounds 30 --patience 2 --verbose 2> log
grep found log > bests
[ "$(wc -l < bests)" -gt 1 ]
cut -d ' ' -f 5 bests | sort -c -n -r -u
named=$(sed -n 's/^Found by: //p' sheet)
total=$(sed -n 's/^Total cost: //p' sheet)
[ "$(tail -n 1 bests)" = "$named found cost $total" ] || { cat bests sheet; exit 1; }
