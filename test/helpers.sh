# What the scripts in this folder share. Each of them starts in an empty folder, with the built
# program's path in PROGRAM.

here=$(dirname "$0")

fail() { echo "$*"; exit 1; }

# make_list COUNT prints a list of so many songs, which are titled s1, s2 and so on.
make_list() {
  awk -v count="$1" 'BEGIN {
    split("C G D A E B F# Db Ab Eb Bb F Am Em Bm F#m C#m G#m Ebm Bbm Fm Cm Gm Dm", keys)
    print "title,key,tempo,length"
    for (i = 1; i <= count; i++) {
      song_length = sprintf("%d:%02d", 2 + i % 4, i * 13 % 60)
      printf "s%d,%s,%d,%s\n", i, keys[i * 7 % 24 + 1], 60 + i * 37 % 121, song_length
    }
  }'
}

# The pins for such a list.
pins='--opener s7 --closer s3'

# run_and_check LIST SHEET OPTION... runs the program on such a list, saves its sheet as SHEET, and
# checks that against the list and the options.
run_and_check() (
  list=$1
  sheet=$2
  shift 2
  "$PROGRAM" "$list" $pins "$@" > "$sheet"
  awk -v options="$pins $*" -f "$here/check_sheet.awk" "$list" "$sheet"
)

# search_examples RUNS OPTION... prints a sheet of examples/songs.csv for each seed from 1 to RUNS.
search_examples() (
  runs=$1
  shift
  for seed in $(seq "$runs"); do "$PROGRAM" "$here/../examples/songs.csv" --seed "$seed" "$@"; done
)

# expect_cheap SHEETS HOW_MANY COST wants so many of the sheets in that file to cost no more.
expect_cheap() (
  costs=$(sed -n 's/^Total cost: //p' "$1")
  reached=0
  for cost in $costs; do
    if [ "$cost" -le "$3" ]; then reached=$((reached + 1)); fi
  done

  [ "$reached" -ge "$2" ] || fail "$1: fewer than $2 runs reached $3:" $costs
)
