#!/bin/sh
# Runs the built program, $PROGRAM, on generated lists, and checks each sheet against its list by
# the formula in README.md.
set -eu

circle='C G D A E B F# Db Ab Eb Bb F Am Em Bm F#m C#m G#m Ebm Bbm Fm Cm Gm Dm'

# check SONGS LIMIT_IN_MINUTES [OPTION...]
check() {
  count=$1
  minutes=$2
  shift 2
  awk -v count="$count" -v circle="$circle" 'BEGIN {
    split(circle, keys)
    print "title,key,tempo,length"
    for (i = 1; i <= count; i++)
      printf "s%d,%s,%d,%d:%02d\n", i, keys[i * 7 % 24 + 1], 60 + i * 37 % 121, 2 + i % 4, i * 13 % 60
  }' > songs.csv

  "$PROGRAM" songs.csv --opener s7 --closer s3 --limit "$minutes:00" "$@" > sheet

  awk -F '[ ,]+' -v count="$count" -v limit=$((minutes * 60)) -v circle="$circle" \
    -v options="$*" '
    function fail(why) { print count " songs: " why; failed = 1; exit 1 }
    function up(x) { return x > int(x) ? int(x) + 1 : x }
    function to_seconds(text,  parts, n) {
      n = split(text, parts, ":")
      return (n == 3 ? parts[1] * 3600 : 0) + parts[n - 1] * 60 + parts[n]
    }
    BEGIN {
      split(circle, keys)
      for (i = 1; i <= 24; i++) place[keys[i]] = (i - 1) % 12
      for (i = split(options, words, " "); i >= 1; i--) {
        if (words[i] == "--must") is_must[words[i + 1]] = 1
        if (words[i] == "--skip") is_skip[words[i + 1]] = 1
        if (words[i] == "--pick") picks = 1
        if (words[i] == "--gap") { shows_starts = 1; gap = to_seconds(words[i + 1]) }
      }
    }
    FILENAME == "songs.csv" {
      key[$1] = $2; tempo[$1] = $3; seconds[$1] = to_seconds($4)
      next
    }
    { sub(/^ +/, "") }
    $1 ~ /^[0-9]+$/ {
      if (size > 0) played += gap
      if (shows_starts && to_seconds($6) != played) fail($2 " does not start at " $6)
      if (to_seconds($5) != seconds[$2]) fail($2 " does not last " $5)
      order[++size] = $2; printed[size] = $(6 + shows_starts)
      played += seconds[$2]; seen[$2]++; is_played[$2] = 1
    }
    $1 == "Left" || $1 == "Skipped:" { under_skipped = ($1 == "Skipped:"); above = 0 }
    $1 ~ /^s[0-9]+$/ {
      seen[$1]++
      if (under_skipped != ($1 in is_skip)) fail($1 " is under the wrong heading")
      if (!under_skipped && played + gap + seconds[$1] <= limit) fail("there was time for " $1)
      if (substr($1, 2) + 0 < above) fail($1 " is not in the order of the list")
      above = substr($1, 2) + 0
    }
    $1 == "Total" { printed_total = $3 }
    $1 == "Length:" { printed_length = to_seconds($2); printed_limit = to_seconds($4) }
    END {
      if (failed) exit 1
      for (i = 1; i <= count; i++) if (seen["s" i] != 1) fail("s" i " is not there exactly once")
      if (order[1] != "s7" || order[size] != "s3") fail("a pin has moved")
      if (played > limit) fail("the set is too long")
      if (printed_length != played || printed_limit != limit) fail("the line of lengths is wrong")
      spare = limit - seconds["s7"] - gap - seconds["s3"]
      for (title in is_skip) if (title in is_played) fail(title " was not skipped")
      for (title in is_must) {
        if (!(title in is_played)) fail(title " was not played")
        spare -= gap + seconds[title]
      }
      for (i = 1; i <= count && !picks; i++) {
        if (i == 7 || i == 3 || ("s" i) in is_must || ("s" i) in is_skip) continue
        fits = gap + seconds["s" i] <= spare
        if (fits != (("s" i) in is_played)) fail("s" i " was not given its turn from the top")
        if (fits) spare -= gap + seconds["s" i]
      }
      for (i = 2; i <= size; i++) {
        steps = (place[key[order[i]]] - place[key[order[i - 1]]] + 12) % 12
        if (steps > 6) steps = 12 - steps
        change = tempo[order[i]] - tempo[order[i - 1]]
        if (i == size && change < 0) change = 0
        cost = 10 * steps * steps + up(change * change / 10)
        if (change < 0) cost += up(24 * -change * (i - 1) / (size - 1))
        if (cost != printed[i]) fail("song " i " costs " cost ", not " printed[i])
        total += cost
      }
      if (total != printed_total) fail("the total is " total ", not " printed_total)
    }' songs.csv sheet
}

check 40 240
check 40 90 --patience 1
check 40 120 --chains 10000 --rounds 1
check 5000 15000 --rounds 3

# Musts and skips, with the rest chosen from the top or picked, for short sets and for long ones.
named="$(seq -f '--must s%g' 20 5 40) $(seq -f '--skip s%g' 1 5 36)"
many="$(seq -f '--must s%g' 10 10 5000) $(seq -f '--skip s%g' 1 10 5000)"
check 40 90 $named
check 40 90 $named --pick --patience 1
check 40 240 $named --pick
check 40 60 --pick --chains 10000 --rounds 1
check 5000 15000 $many --rounds 3
check 5000 15000 $many --pick --rounds 3
check 100000 90 $named --pick --rounds 20

# Pauses take up time, and each song's start is shown.
check 40 90 --gap 0:00
check 40 90 $named --gap 0:20
check 40 90 $named --gap 0:20 --pick --patience 1
check 40 600 --gap 1:00:01 --pick
check 5000 15000 $many --gap 0:20 --rounds 3
check 5000 15000 $many --gap 0:20 --pick --rounds 3
check 100000 90 $named --gap 0:20 --pick --rounds 20

# Notes of two lines are read, and ditto marks far down a long list are refused by their line.
awk 'BEGIN {
  print "title,key,tempo,length,notes"
  for (i = 1; i <= 100000; i++) printf "s%d,C,120,3:00,\"capo 2, slow\nD, G, A\"\n", i
}' > notes.csv
"$PROGRAM" notes.csv --opener s7 --closer s3 --limit 30:00 --rounds 1 > sheet
[ "$(grep -c ' s[0-9]' sheet)" = 100000 ]
printf 'One,C,120,3:00,"\nTwo,C,120,3:00,"\n' >> notes.csv
code=0
"$PROGRAM" notes.csv --opener s7 --closer s3 --limit 30:00 --rounds 1 > sheet 2> err || code=$?
[ "$code" = 2 ]
[ ! -s sheet ]
grep -qx 'setlist: line 200002: a quoted cell runs over several lines, and may hide songs' err

# One chain has nobody to race with, so a seed repeats its search exactly.
check 200 600 --chains 1 --rounds 10 --seed 5
mv sheet first_sheet
check 200 600 --chains 1 --rounds 10 --seed 5
cmp sheet first_sheet

# Another seed searches differently, and so does each run that isn't given one.
check 200 600 --chains 1 --rounds 10 --seed 6
if cmp -s sheet first_sheet; then echo "two seeds gave the same order"; exit 1; fi
check 200 600 --chains 1 --rounds 10
mv sheet first_sheet
check 200 600 --chains 1 --rounds 10
if cmp -s sheet first_sheet; then echo "two runs with no seed gave the same order"; exit 1; fi

# A song's place in the list gives it no preference: upside down, a seed picks the very same set.
check 200 60 --pick --chains 1 --rounds 1 --seed 5
{ head -n 1 songs.csv; tail -n +2 songs.csv | sort -t s -k 2 -n -r; } > reversed.csv
"$PROGRAM" reversed.csv --opener s7 --closer s3 --limit 60:00 --pick --chains 1 --rounds 1 --seed 5 \
  > reversed_sheet
[ "$(sed '/^Left out/q' sheet)" = "$(sed '/^Left out/q' reversed_sheet)" ]

# On real threads, each new best is cheaper than the last, and the sheet names the last of them.
check 100 600 --rounds 30 --patience 2 --verbose 2> log
grep found log > bests
[ "$(wc -l < bests)" -gt 1 ]
cut -d ' ' -f 5 bests | sort -c -n -r -u
named=$(sed -n 's/^Found by: //p' sheet)
total=$(sed -n 's/^Total cost: //p' sheet)
[ "$(tail -n 1 bests)" = "$named found cost $total" ] || { cat bests sheet; exit 1; }
