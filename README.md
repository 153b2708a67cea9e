# segments

Finds the long stretches that made-up chromosomes share, without comparing every pair. It groups the chromosomes by identical words, one window at a time, and follows only the pairs whose run of matches is still alive. To save time, it first hashes a few windows together, and so passes over the matches that are sure to be too short. It can also join those stretches, and rank the pairs by how much they share.

    stet build    # writes tmp/main

Make up 1,000 chromosomes with three planted segments, and find them:

    $ tmp/main generate -n 1000 --founders 100 --planted 3 --errors 1 --truth tmp/truth.tsv > tmp/people.txt
    $ tmp/main find tmp/people.txt --min-length 2500
    first	second	start	end	length	mismatches
    s343	s383	1501	4501	3000	1
    s29	s540	1723	4723	3000	1
    s851	s852	3699	6699	3000	1

Or bring your own, one to a line, as `NAME BITS` or just `BITS`:

    $ printf 'ann 101100111000101011110000\nbob 011100111000111011110011\n' | tmp/main find -w 4 -l 10
    first	second	start	end	length	mismatches
    ann	bob	2	22	20	1

A name can't be all 0s and 1s and exactly as long as its chromosome, since that line looks like two chromosomes. A name such as `10` is fine at any other length.

The columns are separated by tabs. Sites count from 0, and `end` is the first site after the segment.

| Option of `find` | Default | Meaning |
|-|-|-|
| `-w`, `--window` | 64 | Sites in each window, from 1 to 64 |
| `-l`, `--min-length` | 2000 | Sites in the shortest segment to report |
| `-m`, `--mismatches` | 1 | Mismatching windows that a segment may have in all |
| `-g`, `--max-group` | 100 | A window whose word more samples share is *crowded*, and can't start a match |
| `--stats` | | Prints counts on standard error, including the most runs alive at once. To count those it gives every match a run, which can be much slower |

A match starts at a window where a pair has the same word, and that isn't crowded. It goes on until it would have too many mismatching windows. The segment covers everything from there to the last matching window, and then each end moves outward to the nearest site that differs. NOTES.md has the finer points, and `generate --help` has the generator's options.

A chromosome is *hidden* if it has at least one whole window, and all of those are crowded. It can't have a match, so `find` and `relatives` say on standard error how many there are, and which is first in the input:

    $ tmp/main generate -n 101 --founders 1 | tmp/main find
    segments: warning: every window is crowded in 101 of the chromosomes, first s1
    first	second	start	end	length	mismatches

A larger `-g` or `-w` may bring them out. With `--for`, only the named samples count. **A sample that's only partly crowded can still lose matches, with no warning.**

The exit code is 1 for a bad line of input, input with no chromosomes or a bad map, 2 for a bad option, a `--for` name that isn't in the input or a file that can't be read, and 3 if output can't be written.

## Ranking relatives
`relatives` takes the input of `find` and its `-w`, `-l`, `-m` and `-g`. It joins each pair's neighboring segments into *tracts*, gaps included, and measures them in centimorgans (cM). So a stretch that errors have broken up can come out whole:

    $ tmp/main generate -n 1000 --founders 100 --planted 3 --planted-length 8000 --errors 8 > tmp/people.txt
    $ tmp/main relatives tmp/people.txt -l 300 --max-gap 300 --min-tract 2
    first	second	total	longest	count	tracts
    s29	s540	8.000	8.000	1	1359-9359
    s343	s383	8.000	8.000	1	1709-9709
    s851	s852	8.000	8.000	1	1057-9057

Each pair that has a tract left gets a row. `total` and `longest` are in cM, and `tracts` lists them in sites, with commas between. Rows go by total, largest first, and then by the places of `first` and `second` in the input.

| Option of `relatives` | Default | Meaning |
|-|-|-|
| `--max-gap` | 0 | Joins two segments if the later one's start minus the earlier one's end is at most this |
| `--map` | | A file that says where sites lie. Without it, site k is at k/1000 cM |
| `--min-tract` | 0 | After joining, drops the tracts that are shorter than this many cM |
| `--min-total` | 0 | Then drops the pairs whose remaining tracts total less |
| `--for` | | Prints just the rows that have this sample. Give it once for each sample |

A map has two or more lines of `SITE CM`, with blanks and comments as in the chromosomes. SITE is from 0 to 4,294,967,295, and always rises. CM never falls. Like the two minimums, it's from 0 to 100,000, and is written as digits, perhaps with a point and one to six more. A site between two points lies on the straight line, and one outside them all is at the nearest. Each position is rounded down to 0.001 cM, and a tract's length is its end's position minus its start's.

With `--for`, the rows that have the first name come first, then those that have the second, and so on. Each row is as it would be without the option, and so is the order within a group:

    $ tmp/main relatives tmp/people.txt -l 300 --max-gap 300 --min-tract 2 --for s852 --for s29
    first	second	total	longest	count	tracts
    s851	s852	8.000	8.000	1	1057-9057
    s29	s540	8.000	8.000	1	1359-9359

A row of two named samples is printed once, under the name that was given first. A name has to match exactly, and a chromosome with no name goes by its number. If one isn't in the input, it's reported, and no rows are printed.

## Speed and memory
On four cores with AVX-512, for mosaics of 1,000 founders in a file that the system has cached:

| Chromosomes | Options | Segments | Time | Memory |
|-|-|-|-|-|
| 50,000 of 50,000 sites (2.5 GB), in stretches of 300 | | 5,000 | 0.10 s | 326 MB |
| The same | `-w 32 -m 3` | 5,000 | 0.12 s | 330 MB |
| 20,000 of 100,000 sites (2 GB), in stretches of 1,500 | | 998,380 | 0.16 s | 282 MB |

A file is read on all cores, and a pipe on one.

That speed comes from sifting out the short matches. Without it, these take from 1 to 9 s, and the rows are the same. The search doesn't sift:
- with `--stats`
- with 64 or more mismatches, or a minimum length under about 64 × (mismatches + 2) sites, or twice that if the window doesn't divide 64
- with an allowance so large for the length that a block is at most two windows and rules out no more than they do, as with `-m 40 -l 5000`
- where more than `--max-group` samples are the same for a whole block, which is 640 sites by default
- where even its smallest batch has more matches than it has room for
- where sifting would be more work than it saves, as with duplicated samples, many close relatives, or a large allowance among few founders

For that last, the sieve counts its work, and gives up a batch once it has used more than it has saved. The windows that aren't sifted then earn it an eighth of their own work, to try again with. So a search takes at most about twice as long as with `--stats`, plus a second. It's work that is compared, and sifting spreads better over the cores, so where the two are close the search may not take the quicker way.

Looking for hidden chromosomes usually takes one window. If there is one, every window is grouped, which adds 0.1 s for `generate -n 40000 | find -w 8`.

The chromosomes are held in memory at a bit a site, plus about 150 bytes a sample, or 400 without sifting, and a line of text on each core while they're read. Each live run takes 32 bytes, half of it scratch space, and a pair has at most one run more than the mismatches allowed. It also has at most one for every two windows of the minimum length. Without sifting, every window visits every live run, so it's slow to make both of those very large. Sifting also holds the matches that could become segments in a batch of windows, at up to about 100 bytes each. It has room for at most two for each live run and 96 for each sample, counting at least 1,024 samples, and 4 bytes for each sample's hash of each block. A batch is about 10,000 sites by default, and is halved until its matches fit. That costs time where most pairs are related: with `-g 100000`, 3,000 mosaics of 3 founders take 157 MB and about twice as long as they would in 410 MB. Segments are printed after each batch. Each core also keeps some of the memory that it has freed, so the peak can differ by 20 MB from one run to the next.

`relatives` joins segments as they're found, and prints at the end. On `generate -n 10000 --sites 50000 --founders 200 --planted 1000 --planted-length 30000 --errors 30`, with `-l 300`:

| Command | Rows | Time | Memory |
|-|-|-|-|
| `find` | 10,654,378 | 0.9 s | 105 MB |
| `relatives --max-gap 300 --min-tract 2` | 1,000 | 1.0 s | 110 MB |
| `relatives` | 9,597,264 | 4.0 s | 966 MB |
| `relatives --for s5000` | 1,743 | as `find` | 105 MB |

It takes up to about 100 bytes for each tract that reaches `--min-tract`, and about 50 for each pair whose last tract might still grow. That one is closed at the next sweep after the search has passed the gap, and then about two windows for each mismatch that's allowed. Sweeps come whenever the open tracts have grown by half, plus 4,096. So a gap as long as the chromosomes holds a tract for every pair that has a segment. With `--for`, all of that is only for the pairs that have a named sample. The whole panel is still searched, since any sample can crowd a window.

| File in src/ | What it has |
|-|-|
| rules.stet | The rules for a segment, as they're proved |
| ledger.stet | The one way from the search to the output, which asks for those proofs |
| bits.stet, panel.stet | Packed chromosomes, their windows, and a pair's nearest differences |
| groups.stet | The first table, which hashes one window's words |
| runs.stet | The second table, of active pairs |
| blocks.stet, sieve.stet | Sifting: the pairs that share a block, and which of their matches are worth a run |
| pace.stet | How many windows to sift at once |
| budget.stet | How much work sifting may do |
| crowds.stet | Which of those have a window that isn't crowded |
| hidden.stet | The chromosomes whose windows are all crowded |
| search.stet, buckets.stet | The loop over windows, on all cores, and its sorts |
| input.stet, samples.stet, names.stet | Reading chromosomes |
| listing.stet | Printing segments |
| centimorgans.stet, genetic_map.stet | Reading a map, and measuring on it |
| tracts.stet | Joining segments, and dropping short tracts once they can't grow |
| selection.stet | The pairs that `--for` wants, and the group that each is listed in |
| ranking.stet | The rows of `relatives` |
| population.stet | Making chromosomes up |
| proofs/ | The lemmas behind each module's claims |

To read a file without its proofs, run `stet doc src/runs.stet --code`.

## What's proved
These hold for any chromosomes and options, whether or not the search sifts. Of every segment that it reports:
- It's of two different samples, and the earlier is first.
- It has at least the minimum length.
- Its count of mismatching windows is right, and within the allowance.
- The pair agrees at its first and last sites, and differs at the sites just outside, unless the chromosome ends there.
- A window that isn't crowded started it: the pair agrees from the segment's first site to the end of a window that at most `--max-group` samples share.
- It shares no site with another segment of its pair, so nothing is reported twice.

A stretch that keeps the first five of those rules, and has no difference in or after its last whole window, is never missed altogether: a reported segment of that pair has its first site. It isn't proved that the segment has the rest of the stretch.

So a relative can still be missed, or cut short, by more errors than are allowed, by an error near either end of a stretch, or by one that has only crowded windows before it. A chance match just before a stretch can also use up its allowance. Of 1,000 planted stretches with one error each, the default options miss 84 if they have just the minimum length, and none if they have 3,000 sites, though 50 of those lose up to 125 sites. Among mosaics of 30 founders, where chance matches are common, one lost 1,138.

Around the search:
- A chromosome is packed into bits just if every site is 0 or 1. Packing and storing it change no site.
- If `find` or `relatives` succeeds, it has searched once, by `-w`, `-l`, `-m` and `-g` as they were parsed. That the search is given every chromosome is only tested.
- Nothing is searched unless it has a chromosome.
- Before each search, the warning is printed, once, just if a selected chromosome is hidden, and the set that it counts has just those. Which samples are selected, with `--for` or without, and the count and the name in the line, are only tested.
- The code that prints `find`'s rows accepts only segments that keep the rules above. Sorting them neither drops nor repeats one.
- Sifting passes on no more matches for a batch than twice a limit that it's given. Choosing that limit, and the memory that's really used, are only tested.

For `relatives`, given any segments that keep the first four rules:
- Before filtering, each segment lies in exactly one tract, and a pair's tracts are more than the gap apart. A tract begins and ends with a segment, and bridges no gap that's too wide. So dropping a tract early never changes the answer. This relies on the segments' order, which is checked at run time.
- The tracts that are kept are just those that reach `--min-tract`.
- A tract's length is the position of its end minus that of its start. A position is the exact one on the map, rounded down, and a later site's is never less.
- A row lists all of its pair's kept tracts, from left to right, and its total and longest are theirs. A pair has a row just if it has such a tract and reaches `--min-total`, and never has two.
- Rows go by total, largest first, and then by pair. With `--for`, they're first grouped by name, in the order given. A row of two named samples is in just the earlier group.
- With `--for`, the segments that are joined are just those of pairs that have a named sample, and no tract is ever held for another pair. Leaving out other pairs' segments doesn't change a pair's tracts. That the whole command gives a named sample the same rows as without `--for` is only tested.
- No rows are printed if looking up a `--for` name fails. That each name is looked up, and gives the right sample, is only tested.

The proofs begin at the packed chromosomes and the map's points, and end where segments or rows are handed over to be printed. They don't say that the search finishes, or that it never panics.

## What's checked at run time
Most indexes and sums in the tables and the sieve, and a few conditions on their arguments. One that failed would stop the command, and the rows printed until then would still keep the rules.

`relatives` checks that each segment starts after its pair's open tract, and doesn't end before the point that the last sweep took the search to have passed.

## What's only tested
- **Reading and printing:** parsing the text and options, putting each line's chromosome and name under the right sample, and that each batch of segments is handed over and printed, with the right names and numbers.
- **The steps between the proved parts of `relatives`:** parsing the map and centimorgans, looking up the names of `--for`, handing every batch of segments and the options to the joining and its tracts to the ranking, and writing each row, with its count.
- **Which segment is reported** where several would keep the rules: that it goes as far as it can, and that sifting gives exactly the rows that `--stats` does.
- **The order of `find`'s rows,** and the counts of `--stats`.
- **Memory.** A script measures the built program's peak against the number of live runs, sifted and not, on one core and on four, on loads with very many segments and with large allowances. Other tests check how many runs a pair can have, and that lapsed runs are deleted and their memory is given back. For `relatives`, a test counts the tracts that are held, and a script checks that the load above takes at most twice the memory of `find`, with `--min-tract 2` or with `--for s5000`. Its time was only measured.
- **Time.** Scripts hold the search to twice the time of `--stats`, plus a second, on panels that are costly to sift, and on drawn panels and options. slow/times.sh does so on up to 4 GB.
- **`generate`.**

The whole answer is compared with a plain version that looks at every pair, on generated chromosomes and on every pattern of seven windows, and so is the whole command from text to rows. Sifting is also compared with the search that gives every match a run, with up to 63 mismatches and minimum lengths past 70,000, with batches of any size, and on segments whose errors fall where the sieve can least afford them. Reading in pieces is compared with a plain reader. The built program has to recover what was planted in up to 20,000 chromosomes. `relatives` is compared with a plain version that has every segment in hand before it joins any, and the built program with `find`'s rows as awk joins them. The rows of `--for` are compared with those picked from the whole list, on generated chromosomes and on the load above.
