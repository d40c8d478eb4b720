#!/bin/sh
# Runs the built program, $PROGRAM, on generated lists, and checks each sheet against its list by
# the formula in README.md.
set -eu
. "$(dirname "$0")/helpers.sh"

for count in 40 5000 100000; do make_list "$count" > "$count.csv"; done

run_and_check 40.csv sheet --limit 240:00
run_and_check 40.csv sheet --limit 90:00 --patience 1
run_and_check 40.csv sheet --limit 120:00 --chains 10000 --rounds 1
run_and_check 5000.csv sheet --limit 15000:00 --rounds 3

# Musts and skips, with the rest chosen from the top or picked, for short sets and for long ones.
few="$(seq -f '--must s%g' 20 5 40) $(seq -f '--skip s%g' 1 5 36)"
many="$(seq -f '--must s%g' 10 10 5000) $(seq -f '--skip s%g' 1 10 5000)"
run_and_check 40.csv sheet --limit 90:00 $few
run_and_check 40.csv sheet --limit 90:00 $few --pick --patience 1
run_and_check 40.csv sheet --limit 240:00 $few --pick
run_and_check 40.csv sheet --limit 60:00 --pick --chains 10000 --rounds 1
run_and_check 5000.csv sheet --limit 15000:00 $many --rounds 3
run_and_check 5000.csv sheet --limit 15000:00 $many --pick --rounds 3
run_and_check 100000.csv sheet --limit 90:00 $few --pick --rounds 20

# Pauses take up time, and each song's start is shown.
run_and_check 40.csv sheet --limit 90:00 --gap 0:00
run_and_check 40.csv sheet --limit 90:00 $few --gap 0:20
run_and_check 40.csv sheet --limit 90:00 $few --gap 0:20 --pick --patience 1
run_and_check 40.csv sheet --limit 600:00 --gap 1:00:01 --pick
run_and_check 5000.csv sheet --limit 15000:00 $many --gap 0:20 --rounds 3
run_and_check 5000.csv sheet --limit 15000:00 $many --gap 0:20 --pick --rounds 3
run_and_check 100000.csv sheet --limit 90:00 $few --gap 0:20 --pick --rounds 20

# Notes of two lines are read, and ditto marks far down a long list are refused by their line.
awk 'BEGIN {
  print "title,key,tempo,length,notes"
  for (i = 1; i <= 100000; i++) printf "s%d,C,120,3:00,\"capo 2, slow\nD, G, A\"\n", i
}' > notes.csv
"$PROGRAM" notes.csv --opener s7 --closer s3 --limit 30:00 --rounds 1 > sheet
[ "$(grep -c ' s[0-9]' sheet)" = 100000 ]
printf 'One,C,120,3:00,"\nTwo,C,120,3:00,"\n' >> notes.csv
code=0
"$PROGRAM" notes.csv --opener s7 --closer s3 --limit 30:00 --rounds 1 > sheet 2> err || code=$?
[ "$code" = 2 ]
[ ! -s sheet ]
grep -qx 'setlist: line 200002: a quoted cell runs over several lines, and may hide songs' err

# One chain has nobody to race with, so a seed repeats its search exactly.
make_list 200 > songs.csv
run_and_check songs.csv sheet --limit 600:00 --chains 1 --rounds 10 --seed 5
mv sheet first_sheet
make_list 200 > songs.csv
run_and_check songs.csv sheet --limit 600:00 --chains 1 --rounds 10 --seed 5
cmp sheet first_sheet

# Another seed searches differently, and so does each run that isn't given one.
make_list 200 > songs.csv
run_and_check songs.csv sheet --limit 600:00 --chains 1 --rounds 10 --seed 6
if cmp -s sheet first_sheet; then echo "two seeds gave the same order"; exit 1; fi
make_list 200 > songs.csv
run_and_check songs.csv sheet --limit 600:00 --chains 1 --rounds 10
mv sheet first_sheet
make_list 200 > songs.csv
run_and_check songs.csv sheet --limit 600:00 --chains 1 --rounds 10
if cmp -s sheet first_sheet; then echo "two runs with no seed gave the same order"; exit 1; fi

# A song's place in the list gives it no preference: upside down, a seed picks the very same set.
make_list 200 > songs.csv
run_and_check songs.csv sheet --limit 60:00 --pick --chains 1 --rounds 1 --seed 5
{ head -n 1 songs.csv; tail -n +2 songs.csv | sort -t s -k 2 -n -r; } > reversed.csv
"$PROGRAM" reversed.csv --opener s7 --closer s3 --limit 60:00 --pick --chains 1 --rounds 1 --seed 5 \
  > reversed_sheet
[ "$(sed '/^Left out/q' sheet)" = "$(sed '/^Left out/q' reversed_sheet)" ]

# On real threads, each new best is cheaper than the last, and the sheet names the last of them.
make_list 100 > songs.csv
run_and_check songs.csv sheet --limit 600:00 --rounds 30 --patience 2 --verbose 2> log
grep found log > bests
[ "$(wc -l < bests)" -gt 1 ]
cut -d ' ' -f 5 bests | sort -c -n -r -u
finder=$(sed -n 's/^Found by: //p' sheet)
total=$(sed -n 's/^Total cost: //p' sheet)
[ "$(tail -n 1 bests)" = "$finder found cost $total" ] || { cat bests sheet; exit 1; }
