// Why no segment could have joined a tract that was closed.
part of tracts

// No segment of the pair that starts at or before `start` ends after `end`.
spec fn is_bound(panel: Panel, rules: Rules, pair: Pair, start: Int, end: Int) -> Bool {
  every it: Segment {
    if it.is_exact(panel, rules) and it.pair == pair and it.start <= start { it.end <= end }
  }
}

proof fn one_more_miss(panel: Panel, width: Width, pair: Pair, start: Int, site: Int, later: Int) {
  require 0 <= start <= site, not panel.agrees(pair, site), (site / width + 1) * width <= later
  claim misses(panel, width, pair, start, later / width)
    > misses(panel, width, pair, start, site / width)

  prove not panel.agrees_from(pair, max(start, site / width * width), (site / width + 1) * width)
  prove misses(panel, width, pair, start, site / width + 1)
    > misses(panel, width, pair, start, site / width)

  more_missed(panel, width, pair, start, start, site / width + 1, later / width)
}

// A difference inside a segment is in a mismatching window, as well as all those before it.
proof fn counts_difference(panel: Panel, width: Width, it: Segment, site: Int) {
  require it.start <= site < it.end, not panel.agrees(it.pair, site)
  claim it.mismatching_windows(panel, width) > misses(panel, width, it.pair, it.start, site / width)

  misses_are_counted(panel, width, it, site / width)
  prove not panel.agrees_from(
    it.pair,
    max(it.start, site / width * width),
    min(it.end, (site / width + 1) * width),
  )
  prove site / width <= it.end / width
  range_list_join(0, site / width, it.end / width + 1)
  prove range_list(site / width, it.end / width + 1)[0] == site / width
}

proof fn out_of_allowance(panel: Panel, rules: Rules, pair: Pair, start: Int, end: Int) {
  require 0 <= start <= end
  require end == panel.site_count
    or (not panel.agrees(pair, end)
      and misses(panel, rules.width, pair, start, end / rules.width) >= rules.max_mismatches)
  claim is_bound(panel, rules, pair, start, end)

  prove every it: Segment {
    if it.is_exact(panel, rules) and it.pair == pair and it.start <= start { it.end <= end }
  } by {
    if end < it.end and end != panel.site_count {
      counts_difference(panel, rules.width, it, end)
      more_missed(panel, rules.width, pair, it.start, start, end / rules.width, end / rules.width)
    }
  }
}
