#!/bin/sh
# Tests the output and exit codes of the built program, $PROGRAM. It runs in an empty folder.
set -eu

cat > family.txt <<END
ann 101100111000101011110000
bob 011100111000111011110011
cat 010011000111010100001111
END
printf 'first\tsecond\tstart\tend\tlength\tmismatches\nann\tbob\t2\t22\t20\t1\n' > expected
"$PROGRAM" find family.txt --window 4 --min-length 10 > out
diff expected out

# Output that can't be written is an error.
code=0
"$PROGRAM" find family.txt > /dev/full 2> err || code=$?
[ "$code" = 3 ] || { echo "a full disk gave exit code $code: $(cat err)"; exit 1; }

# A map that uses up the pipe leaves no chromosomes.
code=0
printf '0 0\n10 1\n' | "$PROGRAM" relatives --map /dev/stdin > out 2> err || code=$?
[ "$code" = 1 ] && [ ! -s out ] && grep -q 'no chromosomes' err ||
  { echo "lost input gave exit code $code: $(cat out err)"; exit 1; }
