#!/bin/sh
# Checks that a long list with notes of two lines is read, and that ditto marks far down it are
# refused by their line.
set -eu
. "$(dirname "$0")/helpers.sh"

awk 'BEGIN {
  print "title,key,tempo,length,notes"
  for (i = 1; i <= 100000; i++) printf "s%d,C,120,3:00,\"capo 2, slow\nD, G, A\"\n", i
}' > notes.csv
"$PROGRAM" notes.csv $pins --limit 30:00 --rounds 1 > sheet
[ "$(grep -c ' s[0-9]' sheet)" = 100000 ]

{ cat notes.csv; printf 'One,C,120,3:00,"\nTwo,C,120,3:00,"\n'; } > dittos.csv
code=0
"$PROGRAM" dittos.csv $pins --limit 30:00 --rounds 1 > out 2> err || code=$?
[ "$code" = 2 ]
[ ! -s out ]
grep -qx 'setlist: line 200002: a quoted cell runs over several lines, and may hide songs' err
