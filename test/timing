# Shared by the scripts that time a search against the same one with --stats. It comes after
# `helpers`.

need_gnu_time
late=0

# Sets $late if the last run took over twice the time of --stats, plus a second. Unless $is_alone is
# set, other scripts may have held it up, so the processors' time has to be over that too.
judge() {
  verdict=ok
  if [ "$ms" -gt $((2 * stats_ms + 1000)) ]; then
    if [ "${is_alone:-}" ] || [ "$busy" -gt $((2 * stats_busy + 1000)) ]; then verdict=SLOW late=1; fi
  fi
  echo "$verdict: $1: $ms ms against $stats_ms, and busy for $busy against $stats_busy"
}

# Takes the options of find.
time_find() {
  measure_both_ways "$1"
  judge "find $1"
}

# It has no --stats, so this goes by find's, and asks for one sample's rows to keep the rest cheap.
time_relatives() {
  time_find "$1"
  measure cksum relatives in $1 --for s2
  judge "relatives $1"
}

# Copies standard input, with its first chromosome this many more times under other names.
with_copies() {
  awk -v copies="$1" 'NR == 1 { for (i = 1; i <= copies; i++) print "c" i, $2 } 1'
}
