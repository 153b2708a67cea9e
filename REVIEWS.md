# Reviews

## 2027-01-08, at 54f21da
One bug, which is about time. No wrong row and no panic was seen.

### Bug: duplicated samples can turn seconds of searching into minutes
The input is a panel of long chromosomes, with one of them entered 85 more times under other names (4.3 GB):

    tmp/main generate -n 1000 --sites 4000000 --founders 100 |
      awk 'NR==1{for(i=1;i<=85;i++)print "c" i, $2} 1' > tmp/copies.txt
    time tmp/main find tmp/copies.txt -l 300 | cksum
    time tmp/main find tmp/copies.txt -l 300 --stats | cksum

**The right answer** is these rows in seconds. `--stats` prints the same bytes in 6 s, though README.md calls it "much slower".

**What it did:** it took 227 s, mostly on one of four cores, and `relatives -l 300 --for s500` took 220 s. Twice the sites take four times as long:

| `--sites` | `find -l 300` | With `--stats` |
|-|-|-|
| 1,000,000 | 14 s | 1.4 s |
| 2,000,000 | 60 s | 3.0 s |
| 4,000,000 | 227 s | 6.2 s |

The largest takes 2.6 s without the copies, 6.2 s with `-g 200`, and 1.0 s at the default length. With `-n 200 --founders 20`, the time grows in the same way under `-l 300 -m 0` and `-l 1000 -m 5`.

A milder slowdown needs no copies and no options. On `generate -n 4000 --sites 1000000 --founders 52 --stretch 200000`, `find` takes 12 s, and 27 s with `-l 300`. With `--stats`, each takes about 4.4 s.

### For the owner to decide
These were tried. Each exits with 0 and no warning, and none breaks a rule in NOTES.md.
- **A later `--for` name's list can be incomplete.** With three identical samples, `--for a --for b` prints a-b, a-c and b-c, so b's group lacks a-b. This is the open question in NOTES.md.
- **A crowd looks like having no relatives.** `generate -n 101 --founders 1 | relatives --for s1` prints just the header, though s1 has 100 twins.
- **So does lost input.** Just the header is printed if the command that feeds the pipe fails before its first line, or if `--map /dev/stdin` uses up the pipe and no FILE is given.
- **A map that's cut short can still be valid.** With the last line `10000 50` cut to `10000 5`, a tract of 15.000 cM comes out as 1.500.

These behave as the owner has already settled, and could still hurt:
- A sample named `#1` is skipped, and so is a whole CR-only file that begins with a comment. `generate --truth f > f` loses the chromosomes.
- Of 1,000 planted stretches of the minimum length with one error, 84 are missed. Of 1,000 with 3,000 sites among mosaics of 30 founders, six lose from 314 to 1,138 sites.

### What else was tried, with nothing found
- About 20,000 random panels, against a model in Python. It compared every byte of `find`, `find --stats`, `relatives` and `relatives --for`, from files and pipes. They had windows of 1 to 64, up to 70 mismatches, crowds, maps, gaps, minimums a millionth from a tract's length, repeated `--for` names, comments, CR LF and byte-order marks.
- Names that look like options or paths, unusual Unicode, a name of 100,000 bytes, and 10,000 names at once. The largest `-l`, `-m`, `-g` and `--max-gap`, and badly written centimorgans.
- The ticket's load, where `--for s5000` gave just s5000's rows of the whole list, in 121 MB. Two chromosomes of 4,294,967,295 sites, and 3 million short ones.
- Chromosomes that were cut short before or during the read, replaced during it, reached by a link, given twice over, or on a partly read standard input. `find` piped into itself.
- Output to a full disk, past a limit on file size, to a closed descriptor, and to slow and nonblocking pipes.
