# segments

Finds the long stretches that made-up chromosomes share, without comparing every pair. It groups the chromosomes by identical words, one window at a time, and follows only the pairs whose run of matches is still alive.

    stet build    # writes tmp/main

Make up 1,000 chromosomes with three planted segments, and find them:

    $ tmp/main generate -n 1000 --founders 100 --planted 3 --errors 1 --truth tmp/truth.tsv > tmp/people.txt
    $ tmp/main find tmp/people.txt --min-length 2500
    first	second	start	end	length	mismatches
    s343	s383	1501	4501	3000	1
    s29	s540	1723	4723	3000	1
    s851	s852	3699	6699	3000	1

Or bring your own, one to a line, as `NAME BITS` or just `BITS`:

    $ printf 'ann 101100111000101011110000\nbob 011100111000111011110011\n' | tmp/main find -w 4 -l 10
    first	second	start	end	length	mismatches
    ann	bob	2	22	20	1

The columns are separated by tabs. Sites count from 0, and `end` is the first site after the segment.

| Option of `find` | Default | Meaning |
|-|-|-|
| `-w`, `--window` | 64 | Sites in each window, from 1 to 64 |
| `-l`, `--min-length` | 2000 | Sites in the shortest segment to report |
| `-m`, `--mismatches` | 1 | Mismatching windows that a segment may have in all |
| `-g`, `--max-group` | 100 | A window whose word more samples share is *crowded*, and can't start a match |
| `--stats` | | Prints counts on standard error, including the most runs alive at once |

A match starts at a window where a pair has the same word, and that isn't crowded. It goes on until it would have too many mismatching windows. The segment covers everything from there to the last matching window, and then each end moves outward to the nearest site that differs. NOTES.md has the finer points, and `generate --help` has the generator's options.

The exit code is 1 for a bad line of input, 2 for a bad option or input that can't be read, and 3 if output can't be written.

## Speed and memory
On four cores, 20,000 chromosomes of 50,000 sites (1 GB of text) take about 1 s and 170 MB if their sites are independent, and about 2 s if they're mosaics of 1,000 founders. Generating and searching 100,000 mosaics of 200,000 sites takes a minute and 2.5 GB.

The chromosomes are held in memory at a bit a site, or up to a byte if there are only a few of them, plus about 300 bytes a sample. Each live run takes 32 bytes, half of it scratch space, and a pair has at most one run more than the mismatches allowed. Segments are printed as they end.

| File in src/ | What it has |
|-|-|
| bits.stet, panel.stet | Packed chromosomes, their windows, and a pair's nearest differences |
| groups.stet | The first table, which hashes one window's words |
| runs.stet | The second table, of active pairs, and the rules for a segment |
| search.stet | The loop over windows, on all cores |
| samples.stet, population.stet | Reading chromosomes, and making them up |

## What's proved
Of every segment that the search reports:
- It has at least the minimum length. The search tests that for each one, and drops those that are shorter.
- The pair differs at the site just before it and the site just after it, unless the chromosome ends there, and agrees at its last site.

Both are about the packed chromosomes and the search's results. Reading the text and options, and printing the rows, are only tested.

## What's only tested
- The pair agrees at a segment's first site, and the count of mismatching windows is right and within the allowance.
- No site of a pair is reported twice.
- Crowded windows extend matches, and never start one.
- Every stretch that qualifies overlaps a reported segment.

These are checked one by one on generated chromosomes and on every pattern of seven windows, and the whole answer is compared with a plain version that looks at every pair. Other tests check that lapsed runs are deleted and their memory is given back, and that the built program recovers what was planted in up to 20,000 chromosomes. Most indexes in the two tables are checked at run time.
