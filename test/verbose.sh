#!/bin/sh
# Checks --verbose on real threads: each new best is cheaper than the last, and the sheet names the
# last of them.
set -eu
. "$(dirname "$0")/helpers.sh"

make_list 100 > songs.csv
run_and_check songs.csv sheet --limit 600:00 --rounds 30 --patience 2 --verbose 2> log
grep found log > bests
[ "$(wc -l < bests)" -gt 1 ]
cut -d ' ' -f 5 bests | sort -c -n -r -u

finder=$(sed -n 's/^Found by: //p' sheet)
total=$(sed -n 's/^Total cost: //p' sheet)
[ "$(tail -n 1 bests)" = "$finder found cost $total" ] || fail "$(cat bests sheet)"
