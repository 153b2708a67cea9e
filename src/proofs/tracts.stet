// Why no segment could have joined a tract that was closed.
part of tracts

// As `are_tracts_of`, with each pair's last tract in `open` unless it has been closed.
spec fn are_joined(seen: [Segment], open: Map<Pair, Open>, closed: [Tract], max_gap: Int) -> Bool {
  (every it in seen {
    (open.get(it.pair) is some(last) and last.start <= it.start and it.end <= last.end)
      or any tract in closed { tract.has(it) }
  })
    and (every pair, last in open {
      last.start < last.end and is_chain(seen, pair, last.start, last.end, max_gap)
    })
    and (every it in closed {
      it.start < it.end and is_chain(seen, it.pair, it.start, it.end, max_gap)
    })
    and (every it in closed {
      open.get(it.pair) is not some(last) or it.end + max_gap < last.start
    })
    and are_spaced(closed, max_gap)
}

spec fn are_due(open: Map<Pair, Open>, panel: Panel, rules: Rules, max_gap: Int) -> Bool {
  every pair, last in open {
    last.due == min(last.end + max_gap, panel.site_count)
      or is_bound(panel, rules, pair, last.end + max_gap, last.due)
  }
}

// If a pair has no open tract, no segment that ends at the horizon or beyond can join a closed one.
spec fn are_out_of_reach(
  closed: [Tract],
  open: Map<Pair, Open>,
  panel: Panel,
  rules: Rules,
  max_gap: Int,
  horizon: Int,
) -> Bool {
  every it in closed {
    open.has(it.pair) or is_bound(panel, rules, it.pair, it.end + max_gap, horizon - 1)
  }
}

spec fn is_due(tract: Tract, open: Map<Pair, Open>, horizon: Int) -> Bool {
  open.get(tract.pair) is some(last)
    and last.due < horizon
    and last.start == tract.start
    and last.end == tract.end
}

spec fn are_different_pairs(tracts: [Tract], from: Int) -> Bool {
  every later in max(from, 0)..tracts.size {
    every at in max(from, 0)..later { tracts[at].pair != tracts[later].pair }
  }
}

// `closed` is `before`, and then each of the open tracts that's due, once.
spec fn has_added_due(
  closed: [Tract],
  before: [Tract],
  open: Map<Pair, Open>,
  horizon: Int,
) -> Bool {
  before.is_prefix_of(closed)
    and are_different_pairs(closed, before.size)
    and (every at in before.size..closed.size { is_due(closed[at], open, horizon) })
    and every pair, last in open {
      last.due >= horizon or any at in before.size..closed.size { closed[at].pair == pair }
    }
}

spec fn is_rest_of(left: Map<Pair, Open>, open: Map<Pair, Open>, horizon: Int) -> Bool {
  every pair: Pair {
    if open.get(pair) is some(last) and last.due >= horizon {
      left.get(pair) == last
    } else {
      not left.has(pair)
    }
  }
}

// Another segment spoils no chain, is one by itself, and lengthens one that's near enough.
proof fn longer_chains(seen: [Segment], it: Segment, max_gap: Gap) {
  claim is_chain(seen + [it], it.pair, it.start, it.end, max_gap)
  claim every pair: Pair {
    every start: u32 {
      every end: u32 {
        if is_chain(seen, pair, start, end, max_gap) {
          is_chain(seen + [it], pair, start, end, max_gap)
            and (pair != it.pair
              or it.start - end > max_gap
              or is_chain(seen + [it], pair, start, it.end, max_gap))
        }
      }
    }
  }
}

// The segment has joined its pair's open tract, or else has closed any such tract and begun
// another.
spec fn has_added(
  after: Map<Pair, Open>,
  open: Map<Pair, Open>,
  closed: [Tract],
  before: [Tract],
  it: Segment,
  max_gap: Int,
) -> Bool {
  now = after.get(it.pair) else return false
  (every pair: Pair { pair == it.pair or after.get(pair) == open.get(pair) })
    and now.end == it.end
    and before.is_prefix_of(closed)
    and match open.get(it.pair) {
      none => now.start == it.start and closed.size == before.size
      some(last) if it.start - last.end <= max_gap =>
        now.start == last.start and closed.size == before.size
      some(last) => now.start == it.start
        and closed.size == before.size + 1
        and closed[before.size].pair == it.pair
        and closed[before.size].start == last.start
        and closed[before.size].end == last.end
    }
}

proof fn joins_one_more(
  seen: [Segment],
  it: Segment,
  open: Map<Pair, Open>,
  after: Map<Pair, Open>,
  before: [Tract],
  closed: [Tract],
  max_gap: Gap,
) {
  require are_joined(seen, open, before, max_gap),
    has_added(after, open, closed, before, it, max_gap)
  require it.start < it.end, open.get(it.pair) is not some(last) or last.end <= it.start
  require every tract in before {
    tract.pair != it.pair or open.has(it.pair) or tract.end + max_gap < it.start
  }

  claim are_joined(seen + [it], after, closed, max_gap)

  longer_chains(seen, it, max_gap)
}

proof fn still_joined(
  seen: [Segment],
  open: Map<Pair, Open>,
  left: Map<Pair, Open>,
  before: [Tract],
  closed: [Tract],
  max_gap: Int,
  horizon: Int,
) {
  require are_joined(seen, open, before, max_gap)
  require has_added_due(closed, before, open, horizon), is_rest_of(left, open, horizon)
  claim are_joined(seen, left, closed, max_gap)
}

// No segment of the pair that starts at or before `start` ends after `end`.
spec fn is_bound(panel: Panel, rules: Rules, pair: Pair, start: Int, end: Int) -> Bool {
  every it: Segment {
    if it.is_exact(panel, rules) and it.pair == pair and it.start <= start { it.end <= end }
  }
}

proof fn one_more_miss(panel: Panel, width: Width, pair: Pair, start: Int, site: Int, later: Int) {
  require 0 <= start <= site, not panel.agrees(pair, site), (site / width + 1) * width <= later
  claim misses(panel, width, pair, start, later / width)
    > misses(panel, width, pair, start, site / width)
}

// A difference inside a segment is in a mismatching window, as well as all those before it.
proof fn counts_difference(panel: Panel, width: Width, it: Segment, site: Int) {
  require it.start <= site < it.end, not panel.agrees(it.pair, site)
  claim it.mismatching_windows(panel, width) > misses(panel, width, it.pair, it.start, site / width)

  misses_are_counted(panel, width, it, site / width)
  prove not panel.agrees_from(
    it.pair,
    max(it.start, site / width * width),
    min(it.end, (site / width + 1) * width),
  )
}

proof fn out_of_allowance(panel: Panel, rules: Rules, pair: Pair, start: Int, end: Int) {
  require 0 <= start <= end
  require end == panel.site_count
    or (not panel.agrees(pair, end)
      and misses(panel, rules.width, pair, start, end / rules.width) >= rules.max_mismatches)
  claim is_bound(panel, rules, pair, start, end)

  prove every it: Segment {
    if it.is_exact(panel, rules) and it.pair == pair and it.start <= start { it.end <= end }
  } by {
    if end < it.end and end != panel.site_count { counts_difference(panel, rules.width, it, end) }
  }
}

spec fn Tract.covers(self, other: Tract) -> Bool {
  @pair == other.pair and @start <= other.start and other.end <= @end
}

// The tract that has a chain's first segment can't end before the chain does, since the next
// segment would be too near.
proof fn chain_is_covered(
  chain: Tract,
  links: [Segment],
  tracts: [Tract],
  segments: [Segment],
  max_gap: Gap,
) {
  require is_chain(links, chain.pair, chain.start, chain.end, max_gap)
  require are_tracts_of(tracts, segments, max_gap), have_same_segments(chain.pair, links, segments)
  claim any it in tracts { it.covers(chain) }

  if links.first_where(it => it.pair == chain.pair and it.start == chain.start) is some(first)
      and tracts.first_where(it => it.has(first)) is some(tract) {
    if tract.end < chain.end {
      has_link(links, chain, tract.end, max_gap)
      if links.first_where(it => it.pair == chain.pair and it.start - max_gap <= tract.end < it.end)
          is some(next) {
        prove segments.has(next)
        prove any it in tracts { it.has(next) }
      }
    }

    prove tract.covers(chain)
  }
}

proof fn has_link(links: [Segment], chain: Tract, site: Int, max_gap: Gap) {
  require is_chain(links, chain.pair, chain.start, chain.end, max_gap),
    chain.start <= site < chain.end
  claim any it in links {
    it.pair == chain.pair and it.start - max_gap <= site < it.end
  }
}
