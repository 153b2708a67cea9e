#!/bin/sh
# Tests the output and exit codes of the built program, $PROGRAM. It runs in an empty folder.
set -eu
. "$(dirname "$0")/helpers"

cat > family.txt <<END
ann 101100111000101011110000
bob 011100111000111011110011
cat 010011000111010100001111
END
printf 'first\tsecond\tstart\tend\tlength\tmismatches\nann\tbob\t2\t22\t20\t1\n' > expected
"$PROGRAM" find family.txt --window 4 --min-length 10 > out
diff expected out

# Output that can't be written is an error.
expect_exit 3 find family.txt > /dev/full

# A map that uses up the pipe leaves no chromosomes.
printf '0 0\n10 1\n' | expect_exit 1 relatives --map /dev/stdin > out
[ ! -s out ] && grep -q 'no chromosomes' err || fail "lost input: $(cat out err)"
