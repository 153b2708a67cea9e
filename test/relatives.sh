#!/bin/sh
# Runs large populations through `relatives`, and compares its answers and its memory with `find`'s.
set -eu
. "$(dirname "$0")/helpers"
need_gnu_time

# Runs `relatives` with these options, and its rows going to `out`. Other scripts run beside this
# one, so its time is only printed.
check_memory() {
  measure cat relatives in "$@"
  echo "relatives $*: $kb KB and $ms ms, against $find_kb KB and $find_ms ms for find"
  [ "$kb" -le $((2 * find_kb)) ] || fail "that's over twice the memory of find"
}

# Of over ten million segments, nearly all are dropped, and only the planted pairs are left.
"$PROGRAM" generate -n 10000 --sites 50000 --founders 200 --planted 1000 --planted-length 30000 \
  --errors 30 --truth truth > in
measure cat find in -l 300
find_kb=$kb find_ms=$ms
[ "$(wc -l < out)" -gt 10000000 ] || fail "too few segments"
check_memory -l 300 --max-gap 300 --min-tract 2
tail -n +2 truth | cut -f 1,2 | sort > expected
tail -n +2 out | cut -f 1,2 | sort | diff expected -

# One sample's list takes no more memory, with nothing dropped, or with every tract able to grow.
check_memory -l 300 --for s5000
[ "$(tail -n +2 out | wc -l)" -eq 1743 ] || fail "s5000 should have 1,743 rows"
check_memory -l 300 --for s5000 --max-gap 50000

# The lists are those rows of the whole output. The file is read in pieces, and these three samples
# are in different ones.
"$PROGRAM" relatives in -l 300 | LC_ALL=C grep -wE 'first|s5000|s10000|s1' | awk '
  NR == 1 { print; next }
  $1 == "s5000" || $2 == "s5000" { print; next }
  $1 == "s10000" || $2 == "s10000" { print > "second"; next }
  $1 == "s1" || $2 == "s1" { print > "third" }' > first
cat first second third > expected
"$PROGRAM" relatives in -l 300 --for s5000 --for s10000 --for s1 | cmp expected -

# The whole list is what joining find's rows by hand gives. Sample sN is the Nth in the input.
"$PROGRAM" generate -n 1000 --sites 30000 --founders 50 --stretch 1000 > in
for options in "-l 300" "-l 600 -w 32 -m 3" "-l 100 -m 0 -g 22"; do
  "$PROGRAM" find in $options | tail -n +2 | tr -d s | sort -k 1,1n -k 2,2n -k 3,3n | awk '
    function end_tract() {
      if (end - start < 1200) return
      total += end - start
      if (end - start > longest) longest = end - start
      tracts = tracts (count++ ? "," : "") start "-" end
    }
    function end_pair() {
      end_tract()
      if (total >= 1500) print total, pair, longest, count, tracts
      total = longest = count = 0; tracts = ""
    }
    $1 " " $2 != pair { end_pair(); pair = $1 " " $2; start = end = $3 }
    $3 - end > 500 { end_tract(); start = $3 }
    { end = $4 }
    END { end_pair() }' | sort -k 1,1nr -k 2,2n -k 3,3n |
    awk '{ printf "s%d\ts%d\t%.3f\t%.3f\t%d\t%s\n", $2, $3, $1 / 1000, $4 / 1000, $5, $6 }' > expected
  [ "$(wc -l < expected)" -gt 1000 ] || fail "$options: too few rows to compare"
  "$PROGRAM" relatives in $options --max-gap 500 --min-tract 1.2 --min-total 1.5 | tail -n +2 |
    cmp expected -
done

# Output that can't be written is an error.
expect_exit 3 relatives in > /dev/full
