# Checks a sheet against its list, by the rules and the formula in README.md. It shares nothing with
# the program. The songs have to be titled s1, s2 and so on, as make_list in helpers.sh does.
#
#     awk -v options='--opener s7 --closer s3 --limit 90:00 ...' -f check_sheet.awk LIST SHEET

function fail(why) { print count " songs: " why; failed = 1; exit 1 }
function up(x) { return x > int(x) ? int(x) + 1 : x }

function to_seconds(text,  parts, n) {
  n = split(text, parts, ":")
  return (n == 3 ? parts[1] * 3600 : 0) + parts[n - 1] * 60 + parts[n]
}

BEGIN {
  FS = "[ ,]+"
  split("C G D A E B F# Db Ab Eb Bb F Am Em Bm F#m C#m G#m Ebm Bbm Fm Cm Gm Dm", keys)
  for (i = 1; i <= 24; i++) place[keys[i]] = (i - 1) % 12
  for (i = split(options, words, " "); i >= 1; i--) {
    if (words[i] == "--opener") opener = words[i + 1]
    if (words[i] == "--closer") closer = words[i + 1]
    if (words[i] == "--limit") limit = to_seconds(words[i + 1])
    if (words[i] == "--must") is_must[words[i + 1]] = 1
    if (words[i] == "--skip") is_skip[words[i + 1]] = 1
    if (words[i] == "--pick") picks = 1
    if (words[i] == "--gap") { shows_starts = 1; gap = to_seconds(words[i + 1]) }
  }
}

# A row of the list.
FILENAME == ARGV[1] {
  if (FNR > 1) { count++; key[$1] = $2; tempo[$1] = $3; seconds[$1] = to_seconds($4) }
  next
}

{ sub(/^ +/, "") }

# A song in the set.
$1 ~ /^[0-9]+$/ {
  if (size > 0) played += gap
  if (shows_starts && to_seconds($6) != played) fail($2 " does not start at " $6)
  if (to_seconds($5) != seconds[$2]) fail($2 " does not last " $5)
  order[++size] = $2; printed[size] = $(6 + shows_starts)
  played += seconds[$2]; seen[$2]++; is_played[$2] = 1
}

$1 == "Total" { printed_total = $3 }
$1 == "Length:" { printed_length = to_seconds($2); printed_limit = to_seconds($4) }
$1 == "Left" || $1 == "Skipped:" { under_skipped = ($1 == "Skipped:"); above = 0 }

# A song that's left out or skipped.
$1 ~ /^s[0-9]+$/ {
  seen[$1]++
  if (under_skipped != ($1 in is_skip)) fail($1 " is under the wrong heading")
  if (!under_skipped && played + gap + seconds[$1] <= limit) fail("there was time for " $1)
  if (substr($1, 2) + 0 < above) fail($1 " is not in the order of the list")
  above = substr($1, 2) + 0
}

END {
  if (failed) exit 1
  check_songs()
  check_length()
  if (!picks) check_turns_from_top()
  check_costs()
}

function check_songs(  i, title) {
  for (i = 1; i <= count; i++) if (seen["s" i] != 1) fail("s" i " is not there exactly once")
  if (order[1] != opener || order[size] != closer) fail("a pin has moved")
  for (title in is_skip) if (title in is_played) fail(title " was not skipped")
  for (title in is_must) if (!(title in is_played)) fail(title " was not played")
}

function check_length() {
  if (played > limit) fail("the set is too long")
  if (printed_length != played || printed_limit != limit) fail("the line of lengths is wrong")
}

function check_turns_from_top(  spare, i, title, fits) {
  spare = limit - seconds[opener] - gap - seconds[closer]
  for (title in is_must) spare -= gap + seconds[title]
  for (i = 1; i <= count; i++) {
    title = "s" i
    if (title == opener || title == closer || title in is_must || title in is_skip) continue
    fits = gap + seconds[title] <= spare
    if (fits != (title in is_played)) fail(title " was not given its turn from the top")
    if (fits) spare -= gap + seconds[title]
  }
}

function check_costs(  i, steps, change, cost, total) {
  for (i = 2; i <= size; i++) {
    steps = (place[key[order[i]]] - place[key[order[i - 1]]] + 12) % 12
    if (steps > 6) steps = 12 - steps
    change = tempo[order[i]] - tempo[order[i - 1]]
    if (i == size && change < 0) change = 0
    cost = 10 * steps * steps + up(change * change / 10)
    if (change < 0) cost += up(24 * -change * (i - 1) / (size - 1))
    if (cost != printed[i]) fail("song " i " costs " cost ", not " printed[i])
    total += cost
  }

  if (total != printed_total) fail("the total is " total ", not " printed_total)
}
