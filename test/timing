# Shared by the scripts that time a search against the same one with --stats, on the file `in`.

[ -x /usr/bin/time ] || { echo "it needs GNU time" > "$SKIP_FILE"; exit 0; }

late=0

# Runs the program. Sets $sum to the checksum of its rows, $ms to its time, and $busy to that of
# the processors.
measure() {
  sum=$(/usr/bin/time -f '%e %U %S' -o usage "$PROGRAM" "$@" 2> err | cksum)
  [ "$(wc -l < usage)" = 1 ] || { echo "$* failed: $(cat usage err)"; exit 1; }
  ms=$(awk '{ printf "%d", 1000 * $1 }' usage)
  busy=$(awk '{ printf "%d", 1000 * ($2 + $3) }' usage)
}

# Sets $late if the last run took over twice the time of --stats, plus a second. Unless $is_alone is
# set, other scripts may have held it up, so the processors' time has to be over that too.
judge() {
  verdict=ok
  if [ "$ms" -gt $((2 * stats_ms + 1000)) ]; then
    if [ "${is_alone:-}" ] || [ "$busy" -gt $((2 * stats_busy + 1000)) ]; then verdict=SLOW late=1; fi
  fi
  echo "$verdict: $1: $ms ms against $stats_ms, and busy for $busy against $stats_busy"
}

# Takes the options of find.
compare() {
  measure find in $1 --stats
  expected=$sum stats_ms=$ms stats_busy=$busy
  measure find in $1
  judge "find $1"
  [ "$sum" = "$expected" ] || { echo "find $1: the rows aren't those of --stats"; late=1; }
}

# It has no --stats, so this goes by find's, and asks for one sample's rows to keep the rest cheap.
compare_relatives() {
  compare "$1"
  measure relatives in $1 --for s2
  judge "relatives $1"
}

# Copies standard input, with its first chromosome this many more times under other names.
with_copies() {
  awk -v copies="$1" 'NR == 1 { for (i = 1; i <= copies; i++) print "c" i, $2 } 1'
}
