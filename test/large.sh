#!/bin/sh
# Runs the built program, $PROGRAM, on generated lists, and checks each sheet against its list by
# the formula in README.md.
set -eu
. "$(dirname "$0")/helpers.sh"

for count in 40 5000 100000; do make_list "$count" > "$count.csv"; done

run_and_check 40.csv sheet --limit 240:00
run_and_check 40.csv sheet --limit 90:00 --patience 1
run_and_check 40.csv sheet --limit 120:00 --chains 10000 --rounds 1
run_and_check 5000.csv sheet --limit 15000:00 --rounds 3

# Musts and skips, with the rest chosen from the top or picked, for short sets and for long ones.
few="$(seq -f '--must s%g' 20 5 40) $(seq -f '--skip s%g' 1 5 36)"
many="$(seq -f '--must s%g' 10 10 5000) $(seq -f '--skip s%g' 1 10 5000)"
run_and_check 40.csv sheet --limit 90:00 $few
run_and_check 40.csv sheet --limit 90:00 $few --pick --patience 1
run_and_check 40.csv sheet --limit 240:00 $few --pick
run_and_check 40.csv sheet --limit 60:00 --pick --chains 10000 --rounds 1
run_and_check 5000.csv sheet --limit 15000:00 $many --rounds 3
run_and_check 5000.csv sheet --limit 15000:00 $many --pick --rounds 3
run_and_check 100000.csv sheet --limit 90:00 $few --pick --rounds 20

# Pauses take up time, and each song's start is shown.
run_and_check 40.csv sheet --limit 90:00 --gap 0:00
run_and_check 40.csv sheet --limit 90:00 $few --gap 0:20
run_and_check 40.csv sheet --limit 90:00 $few --gap 0:20 --pick --patience 1
run_and_check 40.csv sheet --limit 600:00 --gap 1:00:01 --pick
run_and_check 5000.csv sheet --limit 15000:00 $many --gap 0:20 --rounds 3
run_and_check 5000.csv sheet --limit 15000:00 $many --gap 0:20 --pick --rounds 3
run_and_check 100000.csv sheet --limit 90:00 $few --gap 0:20 --pick --rounds 20
