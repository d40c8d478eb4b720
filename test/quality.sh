#!/bin/sh
# Checks that the whole search finds a good order for a list of real size: the forty songs of
# examples/songs.csv. Hundreds of runs and a separate search have failed to beat the lowest known
# costs below. It ends with a looser check of a long list.
set -eu

list="$(dirname "$0")/../examples/songs.csv"

# check OPENER CLOSER LOWEST_KNOWN_COST RUNS HOW_MANY_MUST_REACH_IT [OPTION...]
check() {
  opener=$1
  closer=$2
  lowest_known=$3
  runs=$4
  wanted=$5
  shift 5
  within_5_percent=$((lowest_known * 105 / 100))
  costs=
  reached=0
  for seed in $(seq "$runs"); do
    "$PROGRAM" "$list" --opener "$opener" --closer "$closer" --limit 3:00:00 \
      --seed "$seed" "$@" > sheet
    songs=$(grep -c '^ *[0-9]' sheet)
    [ "$songs" = 40 ] || { echo "the set has $songs songs"; exit 1; }

    cost=$(sed -n 's/^Total cost: //p' sheet)
    costs="$costs $cost"
    [ "$cost" -le "$within_5_percent" ] || { echo "$opener, seed $seed $*: the cost is $cost"; exit 1; }
    if [ "$cost" -le "$lowest_known" ]; then reached=$((reached + 1)); fi
  done

  [ "$reached" -ge "$wanted" ] || { echo "too few runs reached $lowest_known $*:$costs"; exit 1; }
}

# The default options. 160 runs of 160 reached the lowest cost, but chains race, so one may miss it.
check 'Lights Up' 'Last Train Home' 1000 5 4
check 'Red Diesel' 'Midnight Ferry' 949 5 4

# One chain repeats exactly, and has no others to hide its faults. The first pins are so easy that
# even a poor search may pass. With the second, about two seeds in three reach the lowest cost.
check 'Lights Up' 'Last Train Home' 1000 12 5 --chains 1
check 'Red Diesel' 'Midnight Ferry' 949 12 5 --chains 1

# A list of 150 songs, with the options that README.md advises. Its lowest known cost is 2,770, and
# a separate, much longer search reached 2,774. Thirty runs all came within 6%, and this allows 10%.
awk 'BEGIN {
  split("C G D A E B F# Db Ab Eb Bb F Am Em Bm F#m C#m G#m Ebm Bbm Fm Cm Gm Dm", keys)
  print "title,key,tempo,length"
  for (i = 1; i <= 150; i++) printf "s%d,%s,%d,3:00\n", i, keys[i * 7 % 24 + 1], 60 + i * 37 % 121
}' > long.csv

"$PROGRAM" long.csv --opener s1 --closer s150 --limit 450:00 --seed 1 \
  --rounds 1000 --patience 100 > sheet
[ "$(grep -c '^ *[0-9]' sheet)" = 150 ] || { echo "the long set is missing songs"; exit 1; }
cost=$(sed -n 's/^Total cost: //p' sheet)
[ "$cost" -le 3047 ] || { echo "150 songs: the cost is $cost"; exit 1; }
