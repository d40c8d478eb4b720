#!/bin/sh
# Checks that the whole search finds a good order for a list of real size: the forty songs of
# examples/songs.csv. Their lowest known cost is 700, which hundreds of runs have failed to beat.
set -eu

list="$(dirname "$0")/../examples/songs.csv"
lowest_known=700
within_5_percent=735

# check RUNS HOW_MANY_MUST_REACH_THE_LOWEST [OPTION...]
check() {
  runs=$1
  wanted=$2
  shift 2
  costs=
  reached=0
  for seed in $(seq "$runs"); do
    "$PROGRAM" "$list" --opener 'Lights Up' --closer 'Last Train Home' --limit 3:00:00 \
      --seed "$seed" "$@" > sheet
    songs=$(grep -c '^ *[0-9]' sheet)
    [ "$songs" = 40 ] || { echo "the set has $songs songs"; exit 1; }

    cost=$(sed -n 's/^Total cost: //p' sheet)
    costs="$costs $cost"
    [ "$cost" -le "$within_5_percent" ] || { echo "seed $seed $*: the cost is $cost"; exit 1; }
    if [ "$cost" -le "$lowest_known" ]; then reached=$((reached + 1)); fi
  done

  [ "$reached" -ge "$wanted" ] || { echo "too few runs reached $lowest_known $*:$costs"; exit 1; }
}

# The default options. 300 runs of 300 reached the lowest cost, but chains race, so one may miss it.
check 5 4

# One chain repeats exactly, and has no others to hide its faults. About two seeds in three reach it.
check 12 5 --chains 1
