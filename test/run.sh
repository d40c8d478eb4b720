#!/bin/sh
# Runs the built program, $PROGRAM, on real threads. It starts in an empty folder.
set -eu

# Twelve songs, out of order, that can go once around the circle of fifths while speeding up.
cat > songs.csv <<'END'
title,key,tempo,length
g,Ebm,140,3:00
c,D,100,3:00
l,F,190,3:00
e,C#m,120,3:00
a,C,80,3:00
j,Eb,170,3:00
h,Db,150,3:00
b,Em,90,3:00
k,Gm,180,3:00
f,B,130,3:00
i,Fm,160,3:00
d,A,110,3:00
END

"$PROGRAM" songs.csv --opener a --closer l --limit 36:00 > out
order=$(awk '$1 ~ /^[0-9]+$/ { printf "%s", $2 }' out)
[ "$order" = abcdefghijkl ] || { cat out; exit 1; }
grep -qx 'Total cost: 220' out
grep -qx 'Found by: chain [1-8]' out

code=0
"$PROGRAM" songs.csv --opener a --closer l --limit 5:59 > out 2> err || code=$?
[ "$code" = 2 ]
[ ! -s out ]
grep -qF "don't fit in 5:59" err

# A sheet that couldn't be written isn't passed off as a success. Only some systems have /dev/full.
if [ -c /dev/full ]; then
  code=0
  "$PROGRAM" songs.csv --opener a --closer l --limit 36:00 --rounds 1 > /dev/full 2> err || code=$?
  [ "$code" = 3 ]
  grep -qF 'the output is incomplete' err
fi
