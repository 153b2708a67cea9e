// Joins each pair's neighboring segments into tracts, as the search reports them.
//
// Most tracts are too short to keep, but one can only be dropped once no later segment could join
// it. The search's progress says how late those segments must end, and the chromosomes say whether
// one could get that far from just after the tract.
part proofs/tracts

import ./centimorgans { Centimorgans, Thousandths }
import ./genetic_map { GeneticMap }
import ./ledger { Report }
import ./panel { Pair, Panel, Site, Width }
import ./rules { Rules, Segment }
import ./runs { misses, misses_are_counted, more_missed }

pub data Tract { pair: Pair, start: u32, end: u32, length: Thousandths }

pub spec fn are_by_pair(tracts: [Tract]) -> Bool {
  every later in 0..tracts.size {
    every at in 0..later { tracts[at].pair.rank() <= tracts[later].pair.rank() }
  }
}

pub data Joining {
  max_gap: Gap,
  min_tract: Centimorgans,

  // The fewest new tracts between sweeps. It changes the time and memory, and never the answer.
  sweep_interval: Size = 4096,
}

pub type Gap = Int where it >= 0

// A pair's last tract so far. At first `due` is the last start of a segment that could join it.
// Once the horizon has passed that, it's the furthest end of one.
type Open { start: u32, end: u32, due: u32 }

// The tracts that can't grow. Only those that are long enough are kept.
type Closed { map: read GeneticMap, min_tract: Centimorgans, kept: List<Tract> = [] }

pub type Joiner {
  panel: read Panel,
  rules: Rules,
  joining: Joining,
  open: Map<Pair, Open> = Map(),
  closed: Closed,
  horizon: Int = 0,   // no segment that's still to come ends before this site
  sweep_at: Int = 0,  // a number of open tracts
}

pub fn Joiner.new(panel: Panel, rules: Rules, map: GeneticMap, joining: Joining) -> Joiner {
  Joiner { panel, rules, joining, closed: Closed { map, min_tract: joining.min_tract } }
}

pub fn Joiner.add_report(edit self, take report: Report) {
  for it in report.into_rows() {
    @add(it.segment())

    // Later runs lapse no sooner, and a run outlives its segment by at most its allowance.
    if @open.size >= @sweep_at {
      @sweep(max(it.lapse - @rules.max_mismatches, 0) * @rules.width)
    }
  }
}

fn Joiner.add(edit self, segment: Segment) {
  require segment.end >= @horizon
  require @open.get(segment.pair) is not some(last) or last.end <= segment.start

  var start = u32(segment.start)
  if @open.get(segment.pair) is some(last) {
    if segment.start - last.end <= @joining.max_gap {
      start = last.start
    } else {
      @closed.add(segment.pair, last)
    }
  }

  due = last_start(@panel, segment.end, @joining.max_gap)
  @open[segment.pair] = Open { start, end: u32(segment.end), due: u32(due) }
}

// Closes the tracts that no segment can join if it ends at the horizon or beyond.
fn Joiner.sweep(edit self, horizon: Int) {
  require horizon >= @horizon

  @horizon = horizon
  for pair, edit last in @open {
    if last.due >= horizon { continue }
    start = last_start(@panel, last.end, @joining.max_gap)
    if last.due == start { last.due = u32(furthest_end(@panel, @rules, pair, start)) }
    if last.due < horizon { @closed.add(pair, last) }
  }

  @open.retain((_, last) => last.due >= horizon)
  @sweep_at = @open.size + @open.size / 2 + @joining.sweep_interval
}

// Returns the tracts that are long enough, in order of pair and then of start.
pub fn Joiner.finish(take self) -> List<Tract> {
  claim are_by_pair(result)

  for pair, last in @open { @closed.add(pair, last) }
  var tracts = take @closed.kept

  // A pair's tracts were closed from left to right, and the sort is stable.
  tracts.sort_by_int(tract => order(tract.pair))
  tracts
}

// By first sample, and then by second. It starts below 0, to fit in an Int.
fn order(pair: Pair) -> Int { (Int(pair.first) - (1 << 31)) * (1 << 32) + pair.second }

fn Closed.add(edit self, pair: Pair, last: Open) {
  length = @map.length(last.start, last.end)
  if @min_tract.is_reached_by(length) {
    @kept.push(Tract { pair, start: last.start, end: last.end, length })
  }
}

// The last site at which a segment could start, and still join a tract with this end.
fn last_start(panel: Panel, end: Site, max_gap: Gap) -> Site {
  end + min(max_gap, panel.site_count - end)
}

// No segment of the pair that starts at or before `start` can end after the site that's returned,
// where it would have a mismatching window too many.
fn furthest_end(panel: Panel, rules: Rules, pair: Pair, start: Site) -> Site {
  claim is_bound(panel, rules, pair, start, result)

  var end = panel.agreement_end(pair, start)
  for passed in 0..rules.max_mismatches {
    invariant start <= end <= panel.site_count
    invariant end == panel.site_count or not panel.agrees(pair, end)
    invariant end == panel.site_count
      or misses(panel, rules.width, pair, start, end / rules.width) >= passed

    next_window = (end / rules.width + 1) * rules.width
    if next_window >= panel.site_count { return panel.site_count }
    spec before = end
    end = panel.agreement_end(pair, next_window)
    proof one_more_miss(panel, rules.width, pair, start, before, end)
  }

  proof out_of_allowance(panel, rules, pair, start, end)
  end
}
