#!/bin/sh
# Leaving out --stats never makes a search much slower, whatever the panel and the options. Set SEED
# and PANELS to draw others.
set -eu
. "$(dirname "$0")/helpers"
. "$(dirname "$0")/timing"

state=${SEED:-1}

# Sets the variable that's named first to one of the other arguments.
draw() {
  name=$1
  state=$(((state * 1103515245 + 12345) % 2147483648))
  shift $((1 + state / 65536 % ($# - 1)))
  eval "$name=\$1"
}

for _ in $(seq "${PANELS:-6}"); do
  # Groups of up to a few crowds, for stretches from a word long to the whole chromosome.
  draw samples 2 20 200 300 400
  draw group 3 10 30 150 150
  draw stretch 64 300 300 3000 200000
  draw copies 0 0 40 85 85
  sites=$((200000000 / (samples + copies)))

  # Up to half of them are planted as another's twin, with an error now and then.
  draw planted 0 $((samples / 2)) $((samples / 2))
  draw spacing 100 1000 100000
  panel="-n $samples --sites $sites --founders $((samples / group + 2)) --stretch $stretch"
  panel="$panel --planted $planted --planted-length $sites --errors $((sites / spacing))"
  echo "generate $panel, with $copies copies"
  "$PROGRAM" generate $panel | with_copies "$copies" > in

  # The length gives a block this many words, so that nearly all of these can be sifted.
  for _ in 1 2 3; do
    draw window 64 64 64 50 32
    draw allowance 0 1 20 40 63
    draw words 2 2 3 5 20
    draw crowd 30 100 100
    time_find "-w $window -m $allowance -l $((64 * words * (allowance + 2))) -g $crowd"
  done
done

exit $late
