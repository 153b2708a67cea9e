#!/bin/sh
# Beyond the chromosomes, memory follows the pairs that are active at once, sifted or not.
set -eu

[ -x /usr/bin/time ] || { echo "it needs GNU time, to measure memory" > "$SKIP_FILE"; exit 0; }

# Finds the segments with these options, and sets $sum to their checksum and $kb to the peak memory.
measure() {
  sum=$(/usr/bin/time -f %M -o peak "$PROGRAM" find in $1 2> stats | cksum)
  kb=$(cat peak)
}

# Takes the options of generate, those of find, and the bytes that each live run may cost.
check() {
  "$PROGRAM" generate $1 > in

  # The same input with nothing to search shows what reading it takes on this machine.
  measure "-l 4000000000"
  floor=$kb
  measure "$2 --stats"
  expected=$sum unsifted=$kb runs=$(sed 's/.*peak_runs=//' stats)
  measure "$2"
  [ "$sum" = "$expected" ] || { echo "$2: sifting changed the rows"; exit 1; }

  # Half of the 32 MB is for the threads' heaps, and half for a batch's spare room for leads.
  limit=$((floor + 32000 + runs * $3 / 1024))
  echo "$*: $unsifted KB with --stats and $kb KB without, for $runs runs, of at most $limit KB"
  [ "$unsifted" -le "$limit" ] && [ "$kb" -le "$limit" ]
}

# Many times more segments end in a usual batch than there are pairs active at once.
check "-n 1500 --sites 50000 --founders 3 --stretch 1500" "-g 100000" 110
check "-n 400 --sites 400000 --founders 3 --stretch 600" "-g 100000 -l 500" 110

# Many matches are alive at the end of each batch, and nearly none becomes a segment.
check "-n 2000 --sites 30000 --founders 30" "-m 40 -l 5000" 50
check "-n 1000 --sites 30000 --founders 30" "-m 40 -l 5000 -w 16" 50
