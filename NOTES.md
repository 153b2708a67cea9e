# Notes

## Open questions about the spec
- **Is the allowance of mismatching windows a total, or a limit on each gap?** It's taken as a total for the whole segment. So a long stretch with more errors than that is reported in pieces, and a piece that's too short is left out.
- **May a segment's left end lie in a crowded window?** "Never start one" is taken to mean that a crowded window can't be the reason for a match. Once another window has started one, its left end goes back over every site that agrees, crowded or not, since it wouldn't be exact otherwise. It never goes back over a difference.
- **When two overlapping stretches of a pair both qualify, which is reported?** The one that starts first, as far as it goes. The search for that pair then resumes after its end.

## Rules that must always hold
1. No reported segment is shorter than the minimum length.
2. No reported segment has more mismatching windows than I allowed.
3. A segment is reported once: no site of a pair is in two segments.
4. Endpoints are exact: the pair agrees at a segment's first and last sites, and differs at the sites just outside, unless the chromosome ends there.
5. A window that too many samples share can extend a match, but never starts one.
6. No relative is missed: every stretch that meets these rules overlaps a reported segment.
7. Beyond the chromosomes themselves, memory follows the pairs that are active now, and not all pairs, or all that have ever matched.
