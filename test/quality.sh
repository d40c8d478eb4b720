#!/bin/sh
# Checks that the whole search finds a good order for a list of real size: the forty songs of
# examples/songs.csv. Hundreds of runs and a separate search have failed to beat the lowest known
# costs below. It ends with a looser check of a long list.
set -eu
. "$(dirname "$0")/helpers.sh"

# expect_set_size SHEETS COUNT wants the set of each sheet in that file to have so many songs.
expect_set_size() {
  sizes=$(awk '/^ *[0-9]/ { size++ } /^Total cost/ { print size; size = 0 }' "$1" | sort -u)
  [ "$sizes" = "$2" ] || fail "$1: the sets don't all have $2 songs:" $sizes
}

# check_orders OPENER CLOSER LOWEST_KNOWN_COST RUNS HOW_MANY_MUST_REACH_IT [OPTION...]
# Every run has to come within 5% of that cost.
check_orders() {
  opener=$1
  closer=$2
  lowest_known=$3
  runs=$4
  wanted=$5
  shift 5
  sheets="$runs runs from $opener"
  search_examples "$runs" --opener "$opener" --closer "$closer" --limit 3:00:00 "$@" > "$sheets"
  expect_set_size "$sheets" 40
  expect_cheap "$sheets" "$runs" $((lowest_known * 105 / 100))
  expect_cheap "$sheets" "$wanted" "$lowest_known"
}

# The default options. 160 runs of 160 reached the lowest cost, but chains race, so one may miss it.
check_orders 'Lights Up' 'Last Train Home' 1000 5 4
check_orders 'Red Diesel' 'Midnight Ferry' 949 5 4

# One chain repeats exactly, and has no others to hide its faults. The first pins are so easy that
# even a poor search may pass. With the second, about two seeds in three reach the lowest cost.
check_orders 'Lights Up' 'Last Train Home' 1000 12 5 --chains 1
check_orders 'Red Diesel' 'Midnight Ferry' 949 12 5 --chains 1

# A list of 150 songs of 3:00, with the options that README.md advises. Its lowest known cost is
# 2,770, and a separate, much longer search reached 2,774. Thirty runs all came within 6%, and this
# allows 10%.
make_list 150 | sed 's/[0-9]:[0-9][0-9]$/3:00/' > long.csv
"$PROGRAM" long.csv --opener s1 --closer s150 --limit 450:00 --seed 1 \
  --rounds 1000 --patience 100 > long_sheet
expect_set_size long_sheet 150
expect_cheap long_sheet 1 3047
