#!/bin/sh
# Checks that --pick finds the cheapest sets known among the forty songs of examples/songs.csv.
set -eu

list="$(dirname "$0")/../examples/songs.csv"

# check_pick HIGHEST_GOOD_COST [OPTION...] wants four runs of five to pick a set that's as cheap.
check_pick() {
  highest_good=$1
  shift
  costs=
  reached=0
  for seed in 1 2 3 4 5; do
    "$PROGRAM" "$list" --opener 'Lights Up' --closer 'Last Train Home' --pick \
      --seed "$seed" "$@" > sheet
    cost=$(sed -n 's/^Total cost: //p' sheet)
    costs="$costs $cost"
    if [ "$cost" -le "$highest_good" ]; then reached=$((reached + 1)); fi
  done

  [ "$reached" -ge 4 ] || { echo "too few picks reached $highest_good $*:$costs"; exit 1; }
}

# The lowest known costs are 79, 488 and 340, and the last may be missed by 5%. Even one chain has to
# do as well, so that the default eight have plenty to spare.
for chains in 8 1; do
  check_pick 79 --chains "$chains" --limit 45:00
  check_pick 488 --chains "$chains" --limit 45:00 --must 'Slow River' --must Wildfire
  check_pick 357 --chains "$chains" --limit 1:30:00
done
