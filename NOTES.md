# Notes

## Open questions about the spec
None.

## Rules that must always hold
1. A reported segment has at least the minimum length, and no more mismatching windows than are allowed. Its count of them is right.
2. A segment is reported once: it is of two different samples, the earlier first, and no site of a pair is in two segments.
3. Endpoints are exact: the pair agrees at a segment's first and last sites, and differs at the sites just outside, unless the chromosome ends there.
4. A window that too many samples share can extend a match, but never starts one. Every sample counts toward that, whether or not `--for` names it.
5. Every stretch that starts at an uncrowded matching window, ends at a matching one, is long enough and keeps within the allowance has its first site in a reported segment.
6. Before `relatives` filters, each segment that `find` reports lies in exactly one tract, and a pair's tracts are more than the gap apart, so no site is counted twice.
7. Every pair that passes the filters has exactly one row, whose total, longest and count are those of the tracts that it lists. With `--for`, the rows are just those of the whole list that have a named sample.
8. Beyond the chromosomes and the map, memory follows the pairs that are active now, and never all pairs, or all that have ever matched. Sifting looks ahead only as far as fits in a fixed room for each sample and each live run. `relatives` also holds the tracts that reach `--min-tract` or can still grow, and with `--for`, only those that have a named sample.
9. The search of `find` or `relatives` takes at most twice as long as it does with `find --stats`, plus a second.
10. The warning appears just when a chromosome that counts is hidden, and its count is right.
11. Input with no chromosomes is never searched, even if it has comments or blank lines. One chromosome is enough.

## Other rules
Segments:
- Windows lie end to end from site 0. Sites after the last whole window can lengthen a segment, but can't start one or carry it over a mismatch.
- A long stretch with more mismatching windows than are allowed is reported in pieces, and a piece that's too short is left out.
- A window that a segment only partly covers, at either end, isn't one of its mismatches. So an error in or beyond a stretch's outermost whole window ends the segment there, even with allowance left.
- A match's left end goes back over every site that agrees, crowded or not, and never over a difference. So a stretch with one error is found whole if all its windows after the error are crowded, but loses its first part if all those before it are.
- Of two overlapping stretches of a pair that both qualify, the one that starts first is reported, as far as it goes. The search for that pair then resumes after its end.
- The rows of `find` come in the order that their runs lapse, and then by pair.
- In `peak_runs`, a pair has a run for each of its live matches, until an uncrowded window finds the oldest long enough to be reported. From then on it has just that one.

Input and messages:
- Lines end with LF or CR LF, so a file that begins with a comment and has only CRs is all one comment.
- Only the first of a line's faults is reported. They go in this order: a name that can't be printed, a line that looks like two chromosomes, a name that's taken, too many chromosomes, too many sites, a site that isn't 0 or 1, and a wrong length.
- Only a written name can make a line look like two chromosomes. So the tenth chromosome needs no name, even if it has two sites.
- A map's numbers may have leading zeros. Nothing may follow them on their line, not even a comment.
- The map is checked first, then the chromosomes, and then the names of `--for`. Each unknown name is reported once, on a line of its own.
- The warning about hidden chromosomes comes after those checks, and before the search. It changes no row. It doesn't depend on `-l`, or on whether a hidden chromosome would have had a row.

`relatives`:
- `--min-tract` and `--min-total` aren't rounded, though positions are. So `--min-tract 0.0161` drops a tract of 0.016 cM. With both at 0, a tract of 0.000 cM is kept.
- `--for` takes the next argument as a name, even if it begins with a dash. A number only stands for a chromosome that has no name, and `03` isn't `3`. Giving a name again adds nothing.

`generate`:
- It names its samples s1, s2 and so on, and puts each in at most one planted pair. The pair differs at the sites just outside its segment, and errors never fall on the segment's first or last site.
- The truth file has the columns of `find`, except that the last counts differing sites and not windows. It doesn't list what mosaics share by chance.
