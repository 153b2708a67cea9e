# Shared by the scripts that time a search against the same one with --stats, on the file `in`.

[ -x /usr/bin/time ] || { echo "it needs GNU time" > "$SKIP_FILE"; exit 0; }

# Scripts run side by side, so by default it's the processors' time that counts.
clock=${clock:-%U %S}
late=0

# Runs the program, and sets $sum to the checksum of its rows and $ms to its time.
measure() {
  sum=$({ /usr/bin/time -f "$clock" -o usage timeout 60 "$PROGRAM" "$@" 2> err || echo failed; } | cksum)
  ms=$(tail -n 1 usage | awk '{ printf "%d", 1000 * ($1 + $2) }')
}

# Fails the script at its end if the last run took over twice this many ms, plus a second.
judge() {
  verdict=ok
  [ "$ms" -le $((2 * $2 + 1000)) ] || { verdict=SLOW; late=1; }
  echo "$verdict: $1: $ms ms, against $2 ms"
}

# Takes the options of find.
compare() {
  measure find in $1 --stats
  grep -q peak_runs err || { echo "find $1 --stats failed: $(cat err)"; exit 1; }
  expected=$sum unsifted=$ms
  measure find in $1
  judge "find $1" "$unsifted"
  [ "$sum" = "$expected" ] || { echo "find $1: the rows aren't those of --stats"; late=1; }
}

# It has no --stats, so this goes by find's, and asks for one sample's rows to keep the rest cheap.
compare_relatives() {
  compare "$1"
  measure relatives in $1 --for s2
  [ "$(wc -l < usage)" = 1 ] || { echo "relatives $1 failed: $(cat err)"; late=1; }
  judge "relatives $1" "$unsifted"
}

# Copies standard input, with its first chromosome this many more times under other names.
with_copies() {
  awk -v copies="$1" 'NR == 1 { for (i = 1; i <= copies; i++) print "c" i, $2 } 1'
}
