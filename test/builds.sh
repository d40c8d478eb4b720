#!/bin/sh
# Checks that the forty songs of examples/songs.csv build, after a middling, a fast and a slow
# opener, whichever song closes. It looks only at the tempos, and knows nothing of the costs.
#
# One chain with a seed keeps the 117 searches quick and repeatable. Any arguments take the place of
# those options.
set -eu

list="$(dirname "$0")/../examples/songs.csv"
[ $# -gt 0 ] || set -- --chains 1 --rounds 50 --seed 1

# Of the 38 songs between the pins, the last third must be faster than the first, whether a third is
# rounded down or up.
builds() {
  awk '
    $1 ~ /^[0-9]+$/ {
      for (i = 2; i <= NF; i++) if ($i ~ /^[0-9]+:[0-9][0-9]$/) tempo[++size] = $(i - 1)
    }
    END {
      if (size != 40) exit 1
      for (third = 1; third <= 13; third++) {
        rise += tempo[size - third] - tempo[1 + third]
        if (third >= 12 && rise <= 0) exit 1
      }
    }' sheet
}

tail -n +2 "$list" | cut -d , -f 1 > titles
code=0
for opener in 'Lights Up' 'Red Diesel' 'Copper Moon'; do
  built=0
  while read -r closer; do
    [ "$closer" != "$opener" ] || continue
    "$PROGRAM" "$list" --opener "$opener" --closer "$closer" --limit 3:00:00 "$@" > sheet
    if builds; then built=$((built + 1)); else echo "$opener to $closer doesn't build"; fi
  done < titles

  [ "$built" = 39 ] || { echo "after $opener, $built of 39 sets build"; code=1; }
done

exit "$code"
