# Shared by the scripts. They run the built program, $PROGRAM, in an empty folder, and keep their
# chromosomes in the file `in`.

fail() { echo "$1" >&2; exit 1; }

# Takes the exit code that's expected, and the program's arguments. Its messages go to `err`.
expect_exit() {
  wanted=$1 code=0
  shift
  "$PROGRAM" "$@" 2> err || code=$?
  [ "$code" = "$wanted" ] || fail "$*: exit code $code, and not $wanted: $(cat err)"
}

# Prints the most runs that were alive at once, from the counts of --stats in `err`.
peak_runs() { sed -n 's/.*peak_runs=//p' err; }

# Sifting finds just what a run for every match does, which is how --stats searches. Takes the
# options of find, and the fewest rows that are worth comparing. It leaves them in `expected`.
expect_same_rows() {
  "$PROGRAM" find --stats $1 < in > expected 2> err
  [ "$(wc -l < expected)" -gt "$2" ] || fail "$1: too few segments to compare: $(cat err)"
  "$PROGRAM" find in $1 | cmp expected -
}

# A script that measures anything begins with this.
need_gnu_time() {
  [ -x /usr/bin/time ] || { echo "it needs GNU time" > "$SKIP_FILE"; exit 0; }
}

# Takes a filter, such as cat or cksum, and the program's arguments. Its rows go through that to
# `out`, and its messages to `err`. Sets $kb to its peak memory, $ms to its time, and $busy to that
# of the processors.
measure() {
  filter=$1
  shift
  /usr/bin/time -f '%M %e %U %S' -o usage "$PROGRAM" "$@" 2> err | $filter > out
  [ "$(wc -l < usage)" = 1 ] || fail "$* failed: $(cat usage err)"
  kb=$(awk '{ print $1 }' usage)
  ms=$(awk '{ printf "%d", 1000 * $2 }' usage)
  busy=$(awk '{ printf "%d", 1000 * ($3 + $4) }' usage)
}

# Measures find with these options, and before that with --stats too, which sets $stats_kb,
# $stats_ms, $stats_busy and $runs. There can be gigabytes of rows, so it compares their checksums.
measure_both_ways() {
  measure cksum find in $1 --stats
  stats_sum=$(cat out) stats_kb=$kb stats_ms=$ms stats_busy=$busy runs=$(peak_runs)
  measure cksum find in $1
  [ "$(cat out)" = "$stats_sum" ] || fail "find $1: the rows aren't those of --stats"
}
