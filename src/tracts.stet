// Joins each pair's neighboring segments into tracts, as the search reports them.
//
// Most tracts are too short to keep, but one can only be dropped once no later segment could join
// it. The search's progress says how late those segments must end, and the chromosomes say whether
// one could get that far from just after the tract.
part proofs/tracts

import ./centimorgans { Centimorgans, Thousandths }
import ./genetic_map { GeneticMap }
import ./ledger { Report }
import ./panel { Pair, Panel, Site, Width, max_sites }
import ./rules { Rules, Segment }
import ./runs { misses, misses_are_counted }
import ./selection { Selection }

pub data Tract { pair: Pair, start: u32, end: u32, length: Thousandths }

pub spec fn are_by_pair(tracts: [Tract]) -> Bool {
  every later in 0..tracts.size {
    every at in 0..later { tracts[at].pair.rank() <= tracts[later].pair.rank() }
  }
}

// Each segment lies in a tract, and each tract is a chain of segments. A pair's tracts are more
// than the gap apart, so no segment lies in two.
pub spec fn are_tracts_of(tracts: [Tract], segments: [Segment], max_gap: Int) -> Bool {
  (every it in segments {
    any tract in tracts { tract.has(it) }
  })
    and (every it in tracts {
      it.start < it.end and is_chain(segments, it.pair, it.start, it.end, max_gap)
    })
    and are_spaced(tracts, max_gap)
}

pub spec fn Tract.has(self, segment: Segment) -> Bool {
  @pair == segment.pair and @start <= segment.start and segment.end <= @end
}

// It begins and ends with one of the pair's segments, and has no gap between them that's too wide.
pub spec fn is_chain(segments: [Segment], pair: Pair, start: Int, end: Int, max_gap: Int) -> Bool {
  opaque

  (any it in segments { it.pair == pair and it.start == start })
    and (any it in segments { it.pair == pair and it.end == end })
    and every site in start..end {
      any it in segments { it.pair == pair and it.start - max_gap <= site < it.end }
    }
}

// Each pair's tracts go from left to right, and are more than the gap apart.
pub spec fn are_spaced(tracts: [Tract], max_gap: Int) -> Bool {
  every later in 0..tracts.size {
    every at in 0..later {
      tracts[at].pair != tracts[later].pair or tracts[at].end + max_gap < tracts[later].start
    }
  }
}

// A tract depends on its own pair's segments alone, so it's the same if others are passed over.
pub proof fn same_tract(
  tract: Tract,
  tracts: [Tract],
  segments: [Segment],
  others: [Tract],
  other_segments: [Segment],
  max_gap: Gap,
) {
  require are_tracts_of(tracts, segments, max_gap), are_tracts_of(others, other_segments, max_gap)
  require tracts.has(tract), have_same_segments(tract.pair, segments, other_segments)
  claim any it in others {
    it.pair == tract.pair and it.start == tract.start and it.end == tract.end
  }

  // Each list has a tract that covers the other's, and tracts in one list don't overlap.
  chain_is_covered(tract, segments, others, other_segments, max_gap)
  if others.first_where(it => it.covers(tract)) is some(other) {
    chain_is_covered(other, other_segments, tracts, segments, max_gap)
  }
}

spec fn have_same_segments(pair: Pair, these: [Segment], those: [Segment]) -> Bool {
  (every it in these { it.pair != pair or (it.start < it.end and those.has(it)) })
    and every it in those { it.pair != pair or (it.start < it.end and these.has(it)) }
}

// The ledger asks this of every segment in a Report.
pub spec fn are_exact(segments: [Segment], panel: Panel, rules: Rules) -> Bool {
  every it in segments { it.is_exact(panel, rules) }
}

spec fn are_measured(tracts: [Tract], map: GeneticMap) -> Bool {
  every it in tracts { it.length == map.position(it.end) - map.position(it.start) }
}

spec fn long_enough(tracts: [Tract], minimum: Centimorgans) -> [Tract] {
  tracts.filter(it => 1000 * it.length >= minimum.millionths)
}

// Only the proof remembers the tracts that were dropped.
pub data Joined { kept: List<Tract>, all: ProofOnly<List<Tract>> }

pub data Joining {
  max_gap: Gap,
  min_tract: Centimorgans,
  selection: Selection = Selection.everyone(),  // other pairs' segments are passed over

  // The fewest new tracts between sweeps. It changes the time and memory, and never the answer.
  sweep_interval: Size = 4096,
}

pub type Gap = Int where it >= 0

// A pair's last tract so far. At first `due` is the last start of a segment that could join it.
// Once the horizon has passed that, it's the furthest end of one.
type Open { start: u32, end: u32, due: u32 }

// The tracts that can't grow. Only those that are long enough are kept.
type Closed {
  map: read GeneticMap,
  min_tract: Centimorgans,
  kept: List<Tract> = [],
  all: ProofOnly<List<Tract>> = proof_only([]),
}
  claim identical(@kept, long_enough(@all, @min_tract)) and are_measured(@all, @map)

pub type Joiner {
  panel: read Panel,
  rules: Rules,
  joining: Joining,
  open: Map<Pair, Open> = Map(),
  closed: Closed,
  horizon: Int = 0,   // no segment that's still to come ends before this site
  sweep_at: Int = 0,  // a number of open tracts
  seen: ProofOnly<List<Segment>> = proof_only([]),
}
  claim if are_exact(@seen, @panel, @rules) {
    are_joined(@seen, @open, @closed.all, @joining.max_gap)
      and are_due(@open, @panel, @rules, @joining.max_gap)
      and are_out_of_reach(@closed.all, @open, @panel, @rules, @joining.max_gap, @horizon)
  }

  // Nothing is ever held for a pair that isn't wanted.
  claim every pair, _ in @open { @joining.selection.has(pair) }
  claim every it in @closed.all { @joining.selection.has(it.pair) }

pub fn Joiner.new(panel: Panel, rules: Rules, map: GeneticMap, joining: Joining) -> Joiner {
  Joiner { panel, rules, joining, closed: Closed { map, min_tract: joining.min_tract } }
}

pub fn Joiner.add_report(edit self, take report: Report) {
  claim identical(@joining, old @joining)
  claim every it: Segment {
    @seen.has(it)
      == ((old @seen).has(it) or ((old report).has(it) and @joining.selection.has(it.pair)))
  }

  rows = report.into_rows()
  for at, it in rows {
    invariant identical(
      @seen,
      old @seen
        + rows[..at].filter(row => @joining.selection.has(row.pair)).map(row => row.segment()),
    )

    if not @joining.selection.has(it.pair) { continue }
    @add(it.segment())

    // Later runs lapse no sooner, and a run outlives its segment by at most its allowance.
    if @open.size >= @sweep_at {
      @sweep(max(it.lapse - @rules.max_mismatches, 0) * @rules.width)
    }
  }
}

fn Joiner.add(edit self, segment: Segment) {
  proved require @joining.selection.has(segment.pair)
  require segment.end >= @horizon
  require @open.get(segment.pair) is not some(last) or last.end <= segment.start
  claim identical(@seen, old @seen + [segment])

  spec (open, before) = (@open, @closed.all)
  var start = u32(segment.start)
  if @open.get(segment.pair) is some(last) {
    if segment.start - last.end <= @joining.max_gap {
      start = last.start
    } else {
      @closed.add(segment.pair, last)
    }
  }

  due = last_start(@panel, segment.end, @joining.max_gap)
  @open[segment.pair] = Open { start, end: u32(segment.end), due: u32(due) }
  proof if are_exact(@seen + [segment], @panel, @rules) {
    joins_one_more(@seen, segment, open, @open, before, @closed.all, @joining.max_gap)
  }

  @seen = proof_only(@seen + [segment])
}

// Closes the tracts that no segment can join if it ends at the horizon or beyond.
fn Joiner.sweep(edit self, horizon: Int) {
  require horizon >= @horizon
  claim identical(@seen, old @seen)

  @look_ahead(horizon)
  spec (open, before) = (@open, @closed.all)
  @closed.add_due(@open, horizon)
  @open.retain((_, last) => last.due >= horizon)
  proof if are_exact(@seen, @panel, @rules) {
    still_joined(@seen, open, @open, before, @closed.all, @joining.max_gap, horizon)
  }

  @horizon = horizon
  @sweep_at = @open.size + @open.size / 2 + @joining.sweep_interval
}

// Finds the furthest end for each tract whose last start is behind the horizon.
fn Joiner.look_ahead(edit self, horizon: Int) {
  claim identical(self, Joiner { ..old self, open: @open })
  claim if are_exact(@seen, @panel, @rules) {
    every pair, last in @open {
      last.due >= horizon or is_bound(@panel, @rules, pair, last.end + @joining.max_gap, last.due)
    }
  }

  for pair, edit last in @open {
    if last.due < horizon and last.due == last_start(@panel, last.end, @joining.max_gap) {
      last.due = u32(furthest_end(@panel, @rules, pair, last.due))
    }
  }
}

// Returns the tracts that are long enough, in order of pair and then of start.
pub fn Joiner.finish(take self) -> Joined {
  claim is_permutation(result.kept, long_enough(result.all, old @closed.min_tract))
  claim every it in result.kept { (old @joining).selection.has(it.pair) }
  claim are_by_pair(result.kept) and are_measured(result.all, old @closed.map)
  claim if are_exact(old @seen, old @panel, old @rules) {
    are_tracts_of(result.all, old @seen, old @joining.max_gap)
      and are_spaced(result.kept, old @joining.max_gap)
  }

  spec before = @closed.all
  @closed.add_due(@open, max_sites + 1)
  proof if are_exact(@seen, @panel, @rules) {
    still_joined(@seen, @open, Map(), before, @closed.all, @joining.max_gap, max_sites + 1)
  }

  var joined = Joined { all: @closed.all, kept: take @closed.kept }

  // A pair's tracts were closed from left to right, and the sort is stable.
  joined.kept.sort_by_int(tract => order(tract.pair))
  joined
}

// By first sample, and then by second. It starts below 0, to fit in an Int.
fn order(pair: Pair) -> Int { (Int(pair.first) - (1 << 31)) * (1 << 32) + pair.second }

// Adds the open tracts that are due before the horizon.
fn Closed.add_due(edit self, open: Map<Pair, Open>, horizon: Int) {
  claim identical(@map, old @map) and @min_tract == old @min_tract
  claim has_added_due(@all, old @all, open, horizon)

  for pair, last in open {
    invariant every at in (old @all).size..@all.size {
      is_due(@all[at], open, horizon) and not _rest.has(@all[at].pair)
    }

    if last.due < horizon { @add(pair, last) }
  }
}

fn Closed.add(edit self, pair: Pair, last: Open) {
  length = @map.length(last.start, last.end)
  tract = Tract { pair, start: last.start, end: last.end, length }
  @all = proof_only(@all + [tract])
  if @min_tract.is_reached_by(length) { @kept.push(tract) }
}

// The last site at which a segment could start, and still join a tract with this end.
fn last_start(panel: Panel, end: Site, max_gap: Gap) -> Site {
  end + min(max_gap, panel.site_count - end)
}

// No segment of the pair that starts at or before `start` can end after the site that's returned,
// where it would have a mismatching window too many.
fn furthest_end(panel: Panel, rules: Rules, pair: Pair, start: Site) -> Site {
  claim is_bound(panel, rules, pair, start, result)

  var end = panel.agreement_end(pair, start)
  for passed in 0..rules.max_mismatches {
    invariant end == panel.site_count or not panel.agrees(pair, end)
    invariant end == panel.site_count
      or misses(panel, rules.width, pair, start, end / rules.width) >= passed

    next_window = (end / rules.width + 1) * rules.width
    if next_window >= panel.site_count { return panel.site_count }
    spec before = end
    end = panel.agreement_end(pair, next_window)
    proof one_more_miss(panel, rules.width, pair, start, before, end)
  }

  proof out_of_allowance(panel, rules, pair, start, end)
  end
}
