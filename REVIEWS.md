# Reviews

## 2027-01-08, at 54f21da
One bug, which is about time. No wrong row and no panic was seen.

### Bug: duplicated samples can turn seconds of searching into minutes
The input is a panel of long chromosomes, with one of them entered 85 more times under other names (4.3 GB):

    tmp/main generate -n 1000 --sites 4000000 --founders 100 |
      awk 'NR==1{for(i=1;i<=85;i++)print "c" i, $2} 1' > tmp/copies.txt
    time tmp/main find tmp/copies.txt -l 300 | cksum
    time tmp/main find tmp/copies.txt -l 300 --stats | cksum

**The right answer** is these rows in seconds. `--stats` prints the same bytes in 6 s, though README.md calls it "much slower".

**What it did:** it took 227 s, mostly on one of four cores, and `relatives -l 300 --for s500` took 220 s. Twice the sites take four times as long:

| `--sites` | `find -l 300` | With `--stats` |
|-|-|-|
| 1,000,000 | 14 s | 1.4 s |
| 2,000,000 | 60 s | 3.0 s |
| 4,000,000 | 227 s | 6.2 s |

The largest takes 2.6 s without the copies, 6.2 s with `-g 200`, and 1.0 s at the default length. With `-n 200 --founders 20`, the time grows in the same way under `-l 300 -m 0` and `-l 1000 -m 5`.

A milder slowdown needs no copies and no options. On `generate -n 4000 --sites 1000000 --founders 52 --stretch 200000`, `find` takes 12 s, and 27 s with `-l 300`. With `--stats`, each takes about 4.4 s.

### For the owner to decide
These were tried. Each exits with 0 and no warning, and none breaks a rule in NOTES.md.
- **A later `--for` name's list can be incomplete.** With three identical samples, `--for a --for b` prints a-b, a-c and b-c, so b's group lacks a-b. This is the open question in NOTES.md.
- **A crowd looks like having no relatives.** `generate -n 101 --founders 1 | relatives --for s1` prints just the header, though s1 has 100 twins.
- **So does lost input.** Just the header is printed if the command that feeds the pipe fails before its first line, or if `--map /dev/stdin` uses up the pipe and no FILE is given.
- **A map that's cut short can still be valid.** With the last line `10000 50` cut to `10000 5`, a tract of 15.000 cM comes out as 1.500.

These behave as the owner has already settled, and could still hurt:
- A sample named `#1` is skipped, and so is a whole CR-only file that begins with a comment. `generate --truth f > f` loses the chromosomes.
- Of 1,000 planted stretches of the minimum length with one error, 84 are missed. Of 1,000 with 3,000 sites among mosaics of 30 founders, six lose from 314 to 1,138 sites.

### What else was tried, with nothing found
- About 20,000 random panels, against a model in Python. It compared every byte of `find`, `find --stats`, `relatives` and `relatives --for`, from files and pipes. They had windows of 1 to 64, up to 70 mismatches, crowds, maps, gaps, minimums a millionth from a tract's length, repeated `--for` names, comments, CR LF and byte-order marks.
- Names that look like options or paths, unusual Unicode, a name of 100,000 bytes, and 10,000 names at once. The largest `-l`, `-m`, `-g` and `--max-gap`, and badly written centimorgans.
- The ticket's load, where `--for s5000` gave just s5000's rows of the whole list, in 121 MB. Two chromosomes of 4,294,967,295 sites, and 3 million short ones.
- Chromosomes that were cut short before or during the read, replaced during it, reached by a link, given twice over, or on a partly read standard input. `find` piped into itself.
- Output to a full disk, past a limit on file size, to a closed descriptor, and to slow and nonblocking pipes.

## 2027-01-08, at 48ccfdc
A second review of the same code. One more bug about time, and again no wrong row.

### Bug: a large `-m` can turn seconds of searching into minutes
The input is a plain `generate` panel (2.4 GB), with ten planted stretches of 30 errors each:

    tmp/main generate -n 300 --sites 8000000 --founders 2 \
      --planted 10 --planted-length 50000 --errors 30 > tmp/few.txt
    time tmp/main find tmp/few.txt -m 60 -l 20000 | cksum
    time tmp/main find tmp/few.txt -m 60 -l 20000 --stats | cksum

**The right answer** is the ten planted pairs in about 2 s. `--stats` prints the same bytes in that time, though README.md calls it "much slower", and the looser `-m 64` is as quick.

**What it did:** it took 163 s, with all four cores busy. `relatives` took 170 s, against 3.7 s with `-m 64`. Each time is of one run:

| Options | `find` | With `--stats` |
|-|-|-|
| `-m 20 -l 10000` | 18 s | 1.3 s |
| `-m 40 -l 20000` | 50 s | 1.5 s |
| `-m 60 -l 20000` | 163 s | 1.9 s |

Unlike the bug above, it needs no copies, and the time grows only in step with the sites, so a fix should be tried on both. It depends on the number of samples: `-n 360 --sites 4000000` takes 27 s against 1.2 s.

A milder slowdown needs no founders. On `generate -n 2000 --sites 1000000 --planted 1000 --planted-length 1000000 --errors 1000`, `find -m 60 -l 100000` takes 12 s, and 1.6 s with `--stats`.

### For the owner to decide
Each exits with 0 and no warning, and none breaks a rule in NOTES.md.
- **Allowing more mismatches can make relatives look more distant.** On `generate -n 2000 --sites 20000 --planted 1000 --planted-length 10000 --errors 5`, 236 of the 1,000 pairs have a smaller total under `relatives -m 3` than under `-m 2`. s1278 and s1556 share 10 cM, and go from 9.999 to 7.926, since what's left after their first segment is now too short to report. `--max-gap 5000` doesn't bring it back.
- **A small window can hide every match in a large panel.** `generate -n 40000 --planted 100 | find` prints 100 rows. With `-w 8` the windows are crowded by chance alone, and it prints just the header.
- **Bits can be taken for a name.** If each line has two chromosomes with a blank between them, the first is read as the second's name, and isn't searched.

### What else was tried, with nothing found
- 621 larger panels against an all-pairs model in C, which compared every byte of about 100 million rows of `find`. They had 3 to 4,100 samples, including 255 to 257, 528 and 529, with rare variants, scattered errors, long regions where everyone agrees, `-g` around 255 and around a group's size, and one, three or four cores. On 390 of them, `relatives` was compared too, with maps of up to 20,000 points and up to 40 `--for` names. One panel wasn't compared, as it took over a minute: `-w 8 -m 63 -l 15717`, with `-g` above the number of samples. README.md warns that a large allowance and length together are slow.
- 380 files of 70 MB or more, with comments, blank lines, CR LF and bad lines at the edges of the 32 MiB pieces, and lines about as long as a buffer or a piece. Each gave the clean text's rows or the right line number, from a file and from a pipe.
- `generate` at the edges of its options, and 43 seeds, which shared no 64-site word. `--truth` to links, FIFOs, folders and the standard streams. `--founders 100000000000` stops with 102, and says that it ran out of memory.
- Odd file names, process substitution, FIFOs, a closed standard input, and gzip and UTF-16 input.
- The time and memory of `relatives` with up to `-m 30`, 50 million segments, a burst of open tracts, and a map of 5 million points.
