# segments

`segments` finds the long stretches that made-up chromosomes share, without comparing every pair. It's for engineers who need to test how a genealogy service matches relatives. A chromosome here is a string of 0s and 1s, and each place in it is a *site*. Each chromosome is one *sample*.

The program has three commands:
- `generate` makes up chromosomes, and can plant shared stretches in them.
- `find` lists the shared stretches, which are called *segments*.
- `relatives` joins each pair's segments, and ranks the pairs by how much they share.

## Getting started
Run `stet build`, which writes the program to tmp/main. Then make up 1,000 chromosomes with three planted segments, and find them:

    $ tmp/main generate -n 1000 --founders 100 --planted 3 --errors 1 --truth tmp/truth.tsv > tmp/people.txt
    $ tmp/main find tmp/people.txt --min-length 2500
    first	second	start	end	length	mismatches
    s343	s383	1501	4501	3000	1
    s29	s540	1723	4723	3000	1
    s851	s852	3699	6699	3000	1

Each row is a segment that two samples share, and tabs separate its columns. Sites count from 0, and `end` is the first site after the segment. tmp/truth.tsv lists what was planted, so that you can check the answer.

To search your own chromosomes, name a file or pipe them in:

    $ printf 'ann 101100111000101011110000\nbob 011100111000111011110011\n' | tmp/main find -w 4 -l 10
    first	second	start	end	length	mismatches
    ann	bob	2	22	20	1

## Finding segments
`find` cuts the chromosomes into *windows* of equal length. A pair matches in a window if they have the same sites all through it. A window is *crowded* for a sample if too many samples match there.

A segment begins with a matching window that isn't crowded, and goes on until it would have too many mismatching windows. It covers everything up to its last matching window, and then each end moves outward to the nearest site that differs.

| Option of `find` | Default | Meaning |
|-|-|-|
| `-w`, `--window` | 64 | The sites in each window, from 1 to 64 |
| `-l`, `--min-length` | 2000 | The sites in the shortest segment to report |
| `-m`, `--mismatches` | 1 | The mismatching windows that a segment may have in all |
| `-g`, `--max-group` | 100 | The most samples that can match in a window before it's crowded |
| `--stats` | | Prints counts on standard error, which can make the search much slower |

The search keeps a record, called a *run*, of each match that it's still following. `peak_runs`, in the counts of `--stats`, is the most that it had at once.

A chromosome is *hidden* if it has at least one whole window, and all of those are crowded. It can't have a segment, so `find` and `relatives` warn you on standard error:

    $ tmp/main generate -n 101 --founders 1 | tmp/main find
    segments: warning: every window is crowded in 101 of the chromosomes, first s1
    first	second	start	end	length	mismatches

A larger `-g` or `-w` may bring them out. With `--for`, the warning counts only the named samples.

## Ranking relatives
`relatives` takes the same input as `find`, and its `-w`, `-l`, `-m` and `-g`. It joins each pair's neighboring segments into *tracts*, gaps included, and measures them in centimorgans (cM). So a stretch that errors have broken up can come out whole:

    $ tmp/main generate -n 1000 --founders 100 --planted 3 --planted-length 8000 --errors 8 > tmp/people.txt
    $ tmp/main relatives tmp/people.txt -l 300 --max-gap 300 --min-tract 2
    first	second	total	longest	count	tracts
    s29	s540	8.000	8.000	1	1359-9359
    s343	s383	8.000	8.000	1	1709-9709
    s851	s852	8.000	8.000	1	1057-9057

Each pair that has a tract left gets a row. `total` and `longest` are in cM, and `tracts` lists the tracts in sites, with commas between. The largest total comes first, and ties go by the places of `first` and `second` in the input.

| Option of `relatives` | Default | Meaning |
|-|-|-|
| `--max-gap` | 0 | Joins two segments if at most this many sites lie between them |
| `--map` | | A file that says where sites lie. Without it, site k is at k/1000 cM |
| `--min-tract` | 0 | After joining, drops the tracts that are shorter than this many cM |
| `--min-total` | 0 | Then drops the pairs whose remaining tracts total less than this |
| `--for` | | Prints just the rows that have this sample. Give it once for each sample |

With `--for`, the rows that have the first name come first, then those that have the second, and so on. The rows, and their order within each group, are as they would be without it:

    $ tmp/main relatives tmp/people.txt -l 300 --max-gap 300 --min-tract 2 --for s852 --for s29
    first	second	total	longest	count	tracts
    s851	s852	8.000	8.000	1	1057-9057
    s29	s540	8.000	8.000	1	1359-9359

A row of two named samples is printed once, under the name that was given first, so a later name's group may not be its whole match list. A name has to match exactly.

## Making up chromosomes
| Option of `generate` | Default | Meaning |
|-|-|-|
| `-n`, `--samples` | 100 | How many chromosomes to make |
| `--sites` | 10000 | The sites in each |
| `--founders` | 0 | Makes each a mosaic of this many ancestors. With 0, every site is independent |
| `--stretch` | 300 | The mean number of sites in a row that come from one ancestor |
| `--planted` | 0 | How many pairs get a planted segment |
| `--planted-length` | 3000 | The sites in each planted segment |
| `--errors` | 0 | The sites that differ inside each planted segment |
| `--seed` | 1 | The same seed and options give the same chromosomes |
| `--truth` | | A file in which to list the planted segments. If it's also the output, the chromosomes are lost |

## Input formats
**Chromosomes** come one to a line, as `NAME BITS` or just `BITS`, and must all have the same length. Blank lines and lines that begin with `#` are skipped, so a name can't begin with `#`. A chromosome with no name goes by its number, from 1. Names are UTF-8 without blanks or control characters, and no two may be the same. A name can't be all 0s and 1s and exactly as long as its chromosome, since that line looks like two chromosomes.

**A map** has two or more lines of `SITE CM`, and may have blank lines and comments too. SITE is from 0 to 4,294,967,295, and always rises. CM never falls. Like `--min-tract` and `--min-total`, it's from 0 to 100,000, and is written as digits, perhaps with a point and one to six more.

A site between two of the map's points lies on the straight line between them, and a site outside them all is at the nearest. Each position is rounded down to 0.001 cM, and a tract's length is its end's position minus its start's.

## Exit codes
| Code | Meaning |
|-|-|
| 0 | The command succeeded, though it may have printed a warning |
| 1 | A line of the input or the map is bad, the map has too few points, or there are no chromosomes |
| 2 | An option is bad, a file can't be read, or a `--for` name isn't in the input |
| 3 | The output couldn't be written |

With 1 or 2, no rows are printed.

## Limits
- **A relative can be missed, or cut short.** That can come from more errors than `-m` allows, an error near either end of a stretch, an error that has only crowded windows before it, or a chance match just before the stretch. Of 1,000 planted stretches with one error each, the default options miss 84 if they have just the minimum length. They miss none of 3,000 sites, though 50 of those lose up to 125 sites. Among mosaics of 30 founders, where chance matches are common, one lost 1,138.
- **A sample that's only partly crowded can lose matches,** with no warning.
- **A larger `-m` can lower a pair's total,** since what's left after its first segment may be too short. On `generate -n 2000 --sites 20000 --planted 1000 --planted-length 10000 --errors 5`, s1278 and s1556 fall from 9.999 cM with `-m 2` to 7.926 with `-m 3`. Adding `-l 300 --max-gap 300` gives 10.000.
- **A map that's cut short can still be valid,** and nothing warns of it.
- There can be at most 4,294,967,295 chromosomes, of as many sites, and they have to fit in memory.

## Speed and memory
These figures are from four cores with AVX-512, with the input in a file that the system had cached. A file is read on all cores, and a pipe on one.

| Chromosomes | Command | Rows | Time | Memory |
|-|-|-|-|-|
| 50,000 of 50,000 sites (2.5 GB) | `find` | 5,000 | 0.10 s | 326 MB |
| 20,000 of 100,000 sites (2 GB) | `find` | 998,380 | 0.16 s | 282 MB |
| 10,000 of 50,000 sites (0.5 GB) | `find -l 300` | 10,654,378 | 0.9 s | 105 MB |
| The same | `relatives -l 300` | 9,597,264 | 4.0 s | 966 MB |
| The same | `relatives -l 300 --max-gap 300 --min-tract 2` | 1,000 | 1.0 s | 110 MB |
| The same | `relatives -l 300 --for s5000` | 1,743 | 0.9 s | 105 MB |

The first two are mosaics of 1,000 founders, in stretches of 300 and 1,500 sites. The third is `generate -n 10000 --sites 50000 --founders 200 --planted 1000 --planted-length 30000 --errors 30`.

The search is quick because it *sifts*: it looks ahead, and passes over the matches that are sure to be too short. That never changes a row. Without it, searches like the first two take from 1 to 9 s. The search doesn't sift with `--stats`, with 64 or more mismatches, or with a minimum length under about 64 × (mismatches + 2) sites, or twice that if the window doesn't divide 64. It also stops sifting where that wouldn't pay, as among many duplicates or close relatives. So it takes at most about twice as long as with `--stats`, plus a second. It's slow to make both `-l` and `-m` very large.

Memory goes to three things, and its peak can differ by 20 MB from one time to the next:
- The chromosomes take a bit for each site, plus 150 to 400 bytes for each sample, and a line of text on each core while they're read.
- Each run takes 32 bytes, and a pair has at most one run more than `-m`. Where many pairs are related, sifting can add up to 200 bytes for each run and 10 KB for each sample, counting at least 1,024 samples.
- `relatives` prints at the end, so it holds up to 100 bytes for each tract that reaches `--min-tract`, and about 50 for each that might still grow. With `--for`, it holds only the named samples' tracts.

## What's proved
These hold for any chromosomes and options, whether or not the search sifts. Of every segment that it reports:
1. It's of two different samples, and the earlier is first.
2. It has at least the minimum length.
3. Its count of mismatching windows is right, and within `-m`.
4. The pair agrees at its first and last sites, and differs at the sites just outside, unless the chromosome ends there.
5. A window that isn't crowded started it: the pair agrees from the segment's first site to the end of such a window.
6. It shares no site with another segment of its pair, so nothing is reported twice.

A stretch that keeps the first five rules, and has no difference in or after its last whole window, is never missed altogether: a reported segment of that pair has its first site. It isn't proved that the segment has the rest of the stretch.

Around the search:
- A chromosome is packed into bits just if every site is 0 or 1. Packing and storing it change no site.
- If `find` or `relatives` succeeds, it has searched once, by `-w`, `-l`, `-m` and `-g` as they were parsed. Input with no chromosomes is never searched.
- Before the search, the warning is printed once, just if one of the samples that it's asked about is hidden. The set that it counts has just those.
- The code that prints `find`'s rows accepts only segments that keep the six rules. Sorting them neither drops nor repeats one.

For `relatives`, given any segments that keep the first four rules:
- Before filtering, each segment lies in exactly one tract, and a pair's tracts are more than the gap apart. A tract begins and ends with a segment, and bridges no gap that's too wide. This relies on the order of the segments, which is checked as the program runs.
- The tracts that are kept are just those that reach `--min-tract`.
- A tract's length is the position of its end minus that of its start. A position is the exact one on the map, rounded down, and a later site's is never less.
- A row lists all of its pair's kept tracts, from left to right, and its total and longest are theirs. A pair has a row just if it has such a tract and reaches `--min-total`, and never has two.
- The rows are in the order that's described above, with or without `--for`.
- With `--for`, tracts are held for just the pairs that have a named sample, and leaving out the other pairs doesn't change them. No rows are printed if looking up a name fails.

The proofs begin at the packed chromosomes and the map's points, and end where rows are handed over to be printed. They don't say that the search finishes, or that it never panics. Many indexes and sums are checked as the program runs. One that failed would stop the command, and the rows printed until then would still keep the rules.

## What's only tested
- **Reading and printing.** That covers parsing the options, the chromosomes and the map, giving every chromosome to the search, and printing every row with the right names and numbers.
- **The steps between the proved parts.** That covers looking up the names of `--for`, choosing the samples that the warning is asked about, its count and name, and passing every segment and option on to the joining and the ranking. So it's only tested that `--for` gives a sample the same rows as the whole list does.
- **Which segment is reported** where several would keep the rules. It should go as far as it can, and be the same with or without sifting.
- **The order of `find`'s rows,** and the counts of `--stats`.
- **Memory and time.** Scripts hold the built program's peak memory to its number of runs, on one core and on four. They hold `relatives` to twice the memory of `find` on the third load above, with `--min-tract 2` or `--for`, and the search to twice the time of `--stats`, plus a second. The figures in the table were only measured.
- **`generate`.**

The tests compare `find` and `relatives` with plain versions that look at every pair, on drawn chromosomes and options. The built program also has to recover what was planted in up to 20,000 chromosomes.

## Working on the code
`stet prove --thorough` proves the claims, and `stet test --thorough --scripts` runs the tests and the scripts in test/. slow/times.sh times the search on inputs of up to 4 GB. NOTES.md has the rules that must always hold, and the finer points.

| In src/ | What it has |
|-|-|
| main.stet | The command line, and the exit codes |
| input.stet, lines.stet, samples.stet, names.stet | Reading chromosomes |
| bits.stet, panel.stet | Packed chromosomes, and a pair's nearest differences |
| rules.stet | The rules for a segment, as they're proved |
| search.stet, buckets.stet | The loop over windows, on all cores, and its sorts |
| groups.stet | The first table, which groups the samples that match in one window |
| runs.stet, run_table.stet, advance.stet | A run, and the second table, which holds them |
| sifter.stet, pace.stet, budget.stet | Whether to sift, and how many windows at once |
| blocks.stet, sieve.stet, leads.stet, crowds.stet | Sifting, which finds the matches that are worth a run |
| found.stet, ledger.stet, listing.stet | The segments, from the search to the output |
| hidden.stet | The chromosomes whose windows are all crowded |
| centimorgans.stet, genetic_map.stet | Reading a map, and measuring on it |
| tracts.stet, selection.stet, ranking.stet | Joining segments, `--for`, and the rows of `relatives` |
| population.stet | Making chromosomes up |
| proofs/ | The lemmas behind each module's claims |
| commands/, model.tests | Tests of whole commands, and the plain versions |

To read a file without its proofs, run `stet doc src/run_table.stet --code`.
