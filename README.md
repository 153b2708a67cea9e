# segments

Finds the long stretches that made-up chromosomes share, without comparing every pair. It groups the chromosomes by identical words, one window at a time, and follows only the pairs whose run of matches is still alive. To save time, it first hashes a few windows together, and so passes over the matches that are sure to be too short.

    stet build    # writes tmp/main

Make up 1,000 chromosomes with three planted segments, and find them:

    $ tmp/main generate -n 1000 --founders 100 --planted 3 --errors 1 --truth tmp/truth.tsv > tmp/people.txt
    $ tmp/main find tmp/people.txt --min-length 2500
    first	second	start	end	length	mismatches
    s343	s383	1501	4501	3000	1
    s29	s540	1723	4723	3000	1
    s851	s852	3699	6699	3000	1

Or bring your own, one to a line, as `NAME BITS` or just `BITS`:

    $ printf 'ann 101100111000101011110000\nbob 011100111000111011110011\n' | tmp/main find -w 4 -l 10
    first	second	start	end	length	mismatches
    ann	bob	2	22	20	1

The columns are separated by tabs. Sites count from 0, and `end` is the first site after the segment.

| Option of `find` | Default | Meaning |
|-|-|-|
| `-w`, `--window` | 64 | Sites in each window, from 1 to 64 |
| `-l`, `--min-length` | 2000 | Sites in the shortest segment to report |
| `-m`, `--mismatches` | 1 | Mismatching windows that a segment may have in all |
| `-g`, `--max-group` | 100 | A window whose word more samples share is *crowded*, and can't start a match |
| `--stats` | | Prints counts on standard error, including the most runs alive at once. To count those it gives every match a run, which is much slower |

A match starts at a window where a pair has the same word, and that isn't crowded. It goes on until it would have too many mismatching windows. The segment covers everything from there to the last matching window, and then each end moves outward to the nearest site that differs. NOTES.md has the finer points, and `generate --help` has the generator's options.

The exit code is 1 for a bad line of input, 2 for a bad option or input that can't be read, and 3 if output can't be written.

## Speed and memory
On four cores with AVX-512, for mosaics of 1,000 founders in a file that the system has cached:

| Chromosomes | Options | Segments | Time | Memory |
|-|-|-|-|-|
| 50,000 of 50,000 sites (2.5 GB), in stretches of 300 | | 5,000 | 0.10 s | 326 MB |
| The same | `-w 32 -m 3` | 5,000 | 0.12 s | 330 MB |
| 20,000 of 100,000 sites (2 GB), in stretches of 1,500 | | 998,380 | 0.16 s | 282 MB |

A file is read on all cores, and a pipe on one.

That speed comes from sifting out the short matches. Without it, these take from 1 to 9 s, and the rows are the same. The search can't sift:
- with `--stats`
- with 64 or more mismatches, or a minimum length under about 64 × (mismatches + 2) sites, or twice that if the window doesn't divide 64
- where more than `--max-group` samples are the same for a whole block, which is 640 sites by default

The chromosomes are held in memory at a bit a site, plus about 150 bytes a sample, and a line of text on each core while they're read. Each live run takes 32 bytes, half of it scratch space, and a pair has at most one run more than the mismatches allowed. Sifting also holds the segments that begin or end in a batch of windows, which is about 10,000 sites by default, and more if there are few samples. Segments are printed after each batch.

| File in src/ | What it has |
|-|-|
| bits.stet, panel.stet | Packed chromosomes, their windows, and a pair's nearest differences |
| groups.stet | The first table, which hashes one window's words |
| runs.stet | The second table, of active pairs, and the rules for a segment |
| blocks.stet, sieve.stet | Sifting: the pairs that share a block, and which of their matches are worth a run |
| crowds.stet | Which of those have a window that isn't crowded |
| search.stet, buckets.stet | The loop over windows, on all cores, and its sorts |
| input.stet, samples.stet, names.stet | Reading chromosomes |
| listing.stet | Printing segments |
| population.stet | Making chromosomes up |

## What's proved
Of every segment that the search reports, whether or not it sifts:
- It has at least the minimum length. The search tests that for each one, and drops those that are shorter.
- The pair differs at the site just before it and the site just after it, unless the chromosome ends there, and agrees at its last site. For a match that the sieve proposes, that last part rests on a check that's made on every call.

Both are about the packed chromosomes and the search's results. Reading the text and options, and printing the rows, are only tested.

## What's only tested
- The pair agrees at a segment's first site, and the count of mismatching windows is right and within the allowance.
- No site of a pair is reported twice.
- Crowded windows extend matches, and never start one.
- Every stretch that qualifies overlaps a reported segment, so sifting loses none.
- The rows are in order, and `--stats` counts the runs rightly.

These are checked one by one on generated chromosomes and on every pattern of seven windows, and the whole answer is compared with a plain version that looks at every pair. Sifting is compared with both that and the search that gives every match a run, and reading in pieces with a plain reader. Other tests check that lapsed runs are deleted and their memory is given back, and that the built program recovers what was planted in up to 20,000 chromosomes. Most indexes in the tables and the sieve are checked at run time.
