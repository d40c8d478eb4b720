#!/bin/sh
# Checks that --pick finds the cheapest sets known among the forty songs of examples/songs.csv, in
# four runs of five.
set -eu
. "$(dirname "$0")/helpers.sh"

pick() { search_examples 5 --opener 'Lights Up' --closer 'Last Train Home' --pick "$@"; }

# The lowest known costs are 79, 488 and 340, and the last may be missed by 5%. Even one chain has to
# do as well, so that the default eight have plenty to spare.
for chains in 8 1; do
  pick --chains "$chains" --limit 45:00 > "short_$chains"
  expect_cheap "short_$chains" 4 79

  pick --chains "$chains" --limit 45:00 --must 'Slow River' --must Wildfire > "musts_$chains"
  expect_cheap "musts_$chains" 4 488

  pick --chains "$chains" --limit 1:30:00 > "long_$chains"
  expect_cheap "long_$chains" 4 357
done
