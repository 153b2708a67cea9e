#!/bin/sh
# Runs large populations through `relatives`, and compares its answers and its memory with `find`'s.
set -eu

[ -x /usr/bin/time ] || { echo "it needs GNU time, to measure memory" > "$SKIP_FILE"; exit 0; }

fail() { echo "$1"; exit 1; }

# Runs the program with its rows going to `out`, and sets $kb and $seconds.
measure() {
  /usr/bin/time -f '%M %e' -o usage "$PROGRAM" "$@" > out
  read -r kb seconds < usage
  echo "$*: $kb KB, $seconds s"
}

# Of over ten million segments, nearly all are dropped, and only the planted pairs are left. Other
# scripts run beside this one, so the times are only printed.
"$PROGRAM" generate -n 10000 --sites 50000 --founders 200 --planted 1000 --planted-length 30000 \
  --errors 30 --truth truth > in
measure find in -l 300
limit=$((2 * kb))
[ "$(wc -l < out)" -gt 10000000 ] || fail "too few segments"
measure relatives in -l 300 --max-gap 300 --min-tract 2
[ "$kb" -le "$limit" ] || fail "that's over twice the memory of find"
tail -n +2 truth | cut -f 1,2 | sort > expected
tail -n +2 out | cut -f 1,2 | sort | diff expected -

# One sample's list takes no more memory, with nothing dropped, or with every tract able to grow.
measure relatives in -l 300 --for s5000
[ "$kb" -le "$limit" ] || fail "that's over twice the memory of find"
[ "$(tail -n +2 out | wc -l)" -eq 1743 ] || fail "s5000 should have 1,743 rows"
measure relatives in -l 300 --for s5000 --max-gap 50000
[ "$kb" -le "$limit" ] || fail "that's over twice the memory of find"

# The lists are those rows of the whole output. The file is read in pieces, and these three samples
# are in different ones.
"$PROGRAM" relatives in -l 300 | LC_ALL=C grep -wE 'first|s5000|s10000|s1' | awk '
  NR == 1 { print; next }
  $1 == "s5000" || $2 == "s5000" { print; next }
  $1 == "s10000" || $2 == "s10000" { print > "second"; next }
  $1 == "s1" || $2 == "s1" { print > "third" }' > first
cat first second third > expected
"$PROGRAM" relatives in -l 300 --for s5000 --for s10000 --for s1 | cmp expected -

# The whole list is what joining find's rows by hand gives. Sample sN is the Nth in the input.
"$PROGRAM" generate -n 1000 --sites 30000 --founders 50 --stretch 1000 > in
for options in "-l 300" "-l 600 -w 32 -m 3" "-l 100 -m 0 -g 22"; do
  "$PROGRAM" find in $options | tail -n +2 | tr -d s | sort -k 1,1n -k 2,2n -k 3,3n | awk '
    function end_tract() {
      if (end - start < 1200) return
      total += end - start
      if (end - start > longest) longest = end - start
      tracts = tracts (count++ ? "," : "") start "-" end
    }
    function end_pair() {
      end_tract()
      if (total >= 1500) print total, pair, longest, count, tracts
      total = longest = count = 0; tracts = ""
    }
    $1 " " $2 != pair { end_pair(); pair = $1 " " $2; start = end = $3 }
    $3 - end > 500 { end_tract(); start = $3 }
    { end = $4 }
    END { end_pair() }' | sort -k 1,1nr -k 2,2n -k 3,3n |
    awk '{ printf "s%d\ts%d\t%.3f\t%.3f\t%d\t%s\n", $2, $3, $1 / 1000, $4 / 1000, $5, $6 }' > expected
  [ "$(wc -l < expected)" -gt 1000 ] || fail "$options: too few rows to compare"
  "$PROGRAM" relatives in $options --max-gap 500 --min-tract 1.2 --min-total 1.5 | tail -n +2 |
    cmp expected -
done

# Output that can't be written is an error.
code=0
"$PROGRAM" relatives in > /dev/full 2> err || code=$?
[ "$code" = 3 ] || fail "a full disk gave exit code $code: $(cat err)"
