#!/bin/sh
# Checks what a seed decides, in a search with one chain.
set -eu
. "$(dirname "$0")/helpers.sh"

make_list 200 > songs.csv
search='--limit 600:00 --chains 1 --rounds 10'

# One chain has nobody to race with, so a seed repeats its search exactly.
run_and_check songs.csv seed_5 $search --seed 5
run_and_check songs.csv seed_5_again $search --seed 5
cmp seed_5 seed_5_again

# Another seed searches differently, and so does each run that isn't given one.
run_and_check songs.csv seed_6 $search --seed 6
if cmp -s seed_5 seed_6; then fail "two seeds gave the same order"; fi
run_and_check songs.csv no_seed $search
run_and_check songs.csv no_seed_again $search
if cmp -s no_seed no_seed_again; then fail "two runs with no seed gave the same order"; fi

# A song's place in the list gives it no preference: upside down, a seed picks the very same set.
pick='--limit 60:00 --pick --chains 1 --rounds 1 --seed 5'
{ head -n 1 songs.csv; tail -n +2 songs.csv | sort -t s -k 2 -n -r; } > reversed.csv
run_and_check songs.csv picked $pick
"$PROGRAM" reversed.csv $pins $pick > picked_reversed
[ "$(sed '/^Left out/q' picked)" = "$(sed '/^Left out/q' picked_reversed)" ]
