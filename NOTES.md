# Notes

## Open questions about the spec
- **Is the allowance of mismatching windows a total, or a limit on each gap?** It's taken as a total for the whole segment. So a long stretch with more errors than that is reported in pieces, and a piece that's too short is left out.
- **May a segment's left end lie in a crowded window?** "Never start one" is taken to mean that a crowded window can't be the reason for a match. Once another window has started one, its left end goes back over every site that agrees, crowded or not, since it wouldn't be exact otherwise. It never goes back over a difference. So a stretch with one error is found whole if all its windows after the error are crowded, but loses its first part, and may be missed, if all those before it are. The alternative is to spend the allowance leftward too.
- **When two overlapping stretches of a pair both qualify, which is reported?** The one that starts first, as far as it goes. The search for that pair then resumes after its end. So a chance match just before a real segment can spend the allowance, and if the two reach the minimum length together, the real one is cut at its next error. Among mosaics of 30 founders, 6 of 1,000 planted stretches of 3,000 sites lost more than two windows, and one lost 1,138 sites. The alternative is to report the longest.
- **Should an error near a stretch's end count as a mismatch, and not end it?** It's taken to end it, unless a whole matching window lies beyond. So with one error, about 8% of the stretches that have just the default minimum length are missed. The alternative is to spend what's left of the allowance at the ends, which would also carry an exact segment past its true end.
- **Does the method require grouping every window, and a run for every match?** It's taken not to, where that can't change a row. The search hashes blocks of several windows, and enters in the table of active pairs only the matches that could become segments. Where it can't do that, it groups every window. So does `--stats`, so that `peak_runs` counts a run for every match.
- **Should these slips be refused?** Each now exits with 0. A chromosome whose name begins with `#` is skipped as a comment, and so is a whole file that begins with a comment and ends its lines with CR alone. `generate --truth f > f` leaves only the truth in f.

## Rules that must always hold
1. No reported segment is shorter than the minimum length.
2. No reported segment has more mismatching windows than I allowed, and its count of them is right.
3. A segment is reported once: it is of two different samples, the earlier first, and no site of a pair is in two segments.
4. Endpoints are exact: the pair agrees at a segment's first and last sites, and differs at the sites just outside, unless the chromosome ends there.
5. A window that too many samples share can extend a match, but never starts one.
6. Every stretch that starts at an uncrowded matching window, ends at a matching one, is long enough and keeps within the allowance has its first site in a reported segment.
7. Beyond the chromosomes themselves, memory follows the pairs that are active now, and not all pairs, or all that have ever matched. Sifting looks ahead only as far as fits in a fixed room for each sample and each live run.

## Other rules
- Windows lie end to end from site 0. Sites after the last whole window can lengthen a segment, but can't start one or carry it over a mismatch.
- A window that a segment only partly covers, at either end, isn't one of its mismatches. So an error in or beyond a stretch's outermost whole window ends the segment there, and may leave it too short.
- In `peak_runs`, a pair has a run for each of its live matches, until an uncrowded window finds the oldest long enough to be reported. From then on it has just that one.
- Rows come in the order that their runs lapse, and then by pair. `first` is the chromosome that's earlier in the input.
- Blank lines and lines that begin with `#` are skipped. Input with no chromosomes is valid, and has no segments.
- A chromosome with no name is called by its number, from 1. Names are UTF-8 without blanks or control characters, and no two may be the same.
- All chromosomes must have the same length. A bad line stops the command before it prints anything.
- There can be at most 4,294,967,295 chromosomes, of as many sites, since both are stored in 32 bits.
- `generate` names its samples s1, s2 and so on, and puts each in at most one planted pair. The pair differs at the sites just outside its segment, and errors never fall on the segment's first or last site.
- The truth file has the columns of `find`, except that the last counts differing sites and not windows. It lists only what was planted, and not what mosaics share by chance.
