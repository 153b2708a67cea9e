// The second table, of the pairs whose runs of matching windows are still alive.
//
// It's one flat list, sorted by pair. Every run is visited at each step, and the new ones come in
// the same order, so deleting and inserting are passes from left to right, with no lookups. A step
// is one window, with `extend` and `seed`, or a batch of them that has been sifted, with `advance`.
import ./groups { Groups }
import ./panel { Lookback, Pair, Panel, SampleCount, Site, Width }

const min_room_to_trim = 1024

// How many runs ahead to prefetch a pair's rows, and how much of them.
const runs_ahead = 4
const words_ahead = 32

pub data Rules {
  width: Width,
  min_length: Int,       // in sites
  max_mismatches: Size,  // windows, in the whole segment
  max_group: Int,        // a word that more samples share can't start a run
}

// The fewest whole words of a row that a segment can have.
pub fn Rules.whole_words(self) -> Int { max(@min_length - 63, 0) / 64 }

// Says whether a window can lie in two words.
pub fn Rules.can_straddle(self) -> Bool { 64 % @width != 0 }

// The pair shares the sites from `start` up to `end`, apart from some in `mismatches` windows.
pub data Segment { pair: Pair, start: Site, end: Site, mismatches: Size }

// Each segment is long enough, and the pair differs just outside it, unless the chromosome ends
// there.
pub spec fn are_sound(found: [Found], panel: Panel, rules: Rules) -> Bool {
  every it in found { it.segment().is_sound(panel, rules) }
}

pub spec fn Segment.is_sound(self, panel: Panel, rules: Rules) -> Bool {
  @end - @start >= rules.min_length
    and is_exact_start(panel, @pair, @start)
    and is_exact_end(panel, @pair, @end)
}

pub spec fn is_exact_start(panel: Panel, pair: Pair, start: Int) -> Bool {
  start == 0 or not panel.agrees(pair, start - 1)
}

spec fn is_exact_end(panel: Panel, pair: Pair, end: Int) -> Bool {
  end <= panel.site_count
    and panel.agrees(pair, end - 1)
    and (end == panel.site_count or not panel.agrees(pair, end))
}

// A segment in little space, and the window in which its run lapsed, or else the number of windows.
pub type Found { pair: Pair, start: u32, end: u32, mismatches: u32, pub readonly lapse: u32 }

pub Found is Equal

fn Found.new(segment: Segment, lapse: Site) -> Found {
  Segment { pair, start, end, mismatches } = segment
  Found { pair, start: u32(start), end: u32(end), mismatches: u32(mismatches), lapse: u32(lapse) }
}

pub fn Found.segment(self) -> Segment {
  Segment { pair: @pair, start: @start, end: @end, mismatches: @mismatches }
}

// A new run that has been extended through a batch of windows while its rows were in the cache.
pub type Lead {
  pub readonly pair: Pair,
  pub readonly start: u32,
  pub readonly first_mismatch: u32,  // a window, or else the batch's end

  // The window where it lapses, and its segment's end and mismatches. If `lapse` is the batch's
  // end, the run is still alive, and has this many mismatches so far.
  lapse: u32,
  end: u32,
  mismatches: u32,
}

pub Lead is Equal

// Each starts exactly, and if it lapses before the window `until`, it has a sound segment.
pub spec fn are_sound_leads(leads: [Lead], panel: Panel, rules: Rules, until: Site) -> Bool {
  every lead in leads { lead.is_sound(panel, rules, until) }
}

pub spec fn Lead.is_sound(self, panel: Panel, rules: Rules, until: Site) -> Bool {
  is_exact_start(panel, @pair, @start)
    and (@lapse == until
      or (@end - @start >= rules.min_length and is_exact_end(panel, @pair, @end)))
}

pub spec fn all_sound_leads(lists: [List<Lead>], panel: Panel, rules: Rules, until: Site) -> Bool {
  every leads in lists { are_sound_leads(leads, panel, rules, until) }
}

// They're in order of pair, and then of start.
pub spec fn are_in_order(leads: [Lead]) -> Bool {
  every later in 0..leads.size {
    every at in 0..later {
      leads[at].pair.rank() < leads[later].pair.rank()
        or (leads[at].pair == leads[later].pair and leads[at].start <= leads[later].start)
    }
  }
}

// Extends a match up to the window `until`. It begins exactly at the site `start`, and has every
// site up to `matched`, including a whole window. Returns none if it lapses before it's long
// enough.
pub inline fn Lead.new(
  panel: Panel,
  rules: Rules,
  pair: Pair,
  start: Site,
  matched: Site,
  until: Site,
) -> Lead? {
  proved require is_exact_start(panel, pair, start)
  claim if result is some(lead) { lead.is_sound(panel, rules, until) }

  (width, limit) = (rules.width, until * rules.width)
  var end = panel.agreement_end_before(pair, min(matched, limit) - 1, limit)
  if end < min(matched, limit) { panic("the pair agrees up to `matched`") }
  first_mismatch = end / width

  // `window` is the next that mismatches, and `passed` counts those before it.
  var window = first_mismatch, passed = 0, mismatches = 0
  while window < until and passed < rules.max_mismatches {
    window += 1
    passed += 1
    reached = panel.agreement_end_before(pair, window * width, limit)
    if reached >= (window + 1) * width {
      (end, mismatches, window) = (reached, passed, reached / width)
    }
  }

  if window < until and end - start < rules.min_length { return none }
  Lead {
    pair,
    start: u32(start),
    first_mismatch: u32(first_mismatch),
    lapse: u32(window),
    end: u32(end),
    mismatches: u32(if window < until { mismatches } else { passed }),
  }
}

// Says whether a lead that's alive at the window `until` is sure to lapse before it's long enough.
pub inline fn Lead.falls_short(self, panel: Panel, rules: Rules, until: Site) -> Bool {
  if @lapse < until { return false }
  if rules.min_length > panel.site_count - @start { return true }
  needed = (@start + rules.min_length) / rules.width
  var run = Run { pair: @pair, start: @start, mismatches: @mismatches }
  run.follow(panel, rules, until, needed) < needed
}

// `start` is exact from the outset. `mismatches` includes any since the last matching window.
type Run { pair: Pair, start: u32, mismatches: u32 }

// A pair can have several runs, oldest first, with a mismatch between the starts of any two. If it
// had just one, a chance match could use up the allowance that a real segment just after it needs.
pub type RunTable {
  // It has the pairs whose first sample is from `low` up to `high`.
  low: SampleCount,
  high: SampleCount,
  runs: List<Run>,
  spare: List<Run>,  // scratch space for inserting
  room: Size = 0,    // the most runs that the lists have held since they were last trimmed
}

pub fn RunTable.new(low: SampleCount, high: SampleCount) -> RunTable {
  claim every panel: Panel { result.has_exact_starts(panel) }

  RunTable { low, high, runs: [], spare: [] }
}

pub spec fn RunTable.has_exact_starts(self, panel: Panel) -> Bool {
  every run in @runs { is_exact_start(panel, run.pair, run.start) }
}

pub fn RunTable.size(self) -> Size { @runs.size }

// Takes the runs through the window at `start`, where the samples have these words. Deletes those
// that lapse, and adds any that were long enough to `found`.
pub fn RunTable.extend(
  edit self,
  panel: Panel,
  rules: Rules,
  start: Site,
  words: [u64],
  edit found: List<Found>,
) {
  proved require @has_exact_starts(panel), are_sound(found, panel, rules)
  claim @has_exact_starts(panel) and are_sound(found, panel, rules)

  end = start + rules.width
  var at = 0, kept = 0
  while at < @runs.size {
    var run = @runs[at]
    at += 1
    run.mismatches += u32(words[run.pair.first] != words[run.pair.second])
    has_lapsed = run.mismatches > rules.max_mismatches

    // Whether a run lapses is hard to predict, so it's stored either way, and then overwritten.
    @runs[kept] = run
    kept += Int(not has_lapsed)

    if has_lapsed & (end - run.start >= rules.min_length) {
      if run.segment(panel, rules, end) is some(segment) {
        found.push(Found(segment, start / rules.width))

        // The pair's younger runs lie inside that segment.
        while at < @runs.size and @runs[at].pair == run.pair { at += 1 }
      }
    }
  }

  @runs.truncate(kept)
  @trim()
}

// Starts a run for each pair that's grouped in the window after `lookback`, unless it has one that
// will do. The runs must have been extended through that window.
pub fn RunTable.seed(edit self, panel: Panel, rules: Rules, groups: Groups, lookback: Lookback) {
  proved require @has_exact_starts(panel), lookback.is_of(panel)
  claim @has_exact_starts(panel)

  end = lookback.from + rules.width
  @spare.clear()
  var at = 0
  for first in @low..@high {
    for second in groups.partners_of(first) {
      pair = Pair { first: u32(first), second }
      while at < @runs.size and order(@runs[at].pair) <= order(pair) {
        @spare.push(@runs[at])
        at += 1
      }

      if not (@spare.last() is some(youngest) and youngest.covers(pair, rules, end)) {
        @spare.push(Run { pair, start: u32(lookback.agreement_start(panel, pair)), mismatches: 0 })
      }
    }
  }

  @spare.extend(@runs[at..])
  swap(edit @runs, edit @spare)
  @trim()
}

// Takes the runs through all the windows from `from` up to `until`, as `extend` and `seed` would,
// but starts runs only for these leads. They're in order of pair, and then of start.
pub fn RunTable.advance(
  edit self,
  panel: Panel,
  rules: Rules,
  from: Site,
  until: Site,
  leads: [Lead],
  edit found: List<Found>,
) {
  proved require are_sound_leads(leads, panel, rules, until)
  proved require @has_exact_starts(panel), are_sound(found, panel, rules)
  claim @has_exact_starts(panel) and are_sound(found, panel, rules)

  @spare.clear()
  var next_run = 0, next_lead = 0

  // The last pair, and the earliest start that's neither a repeat nor inside a segment of its own.
  var pair = Pair { first: 0, second: 0 }, open_from = 0
  while next_run < @runs.size or next_lead < leads.size {
    if next_lead == leads.size
        or (next_run < @runs.size and order(@runs[next_run].pair) <= order(leads[next_lead].pair)) {
      var run = @runs[next_run]
      next_run += 1
      if @runs.get(next_run + runs_ahead) is some(later) {
        panel.prefetch_words(later.pair.first, from * rules.width / 64, words_ahead)
        panel.prefetch_words(later.pair.second, from * rules.width / 64, words_ahead)
      }

      if run.pair == pair and run.start < open_from { continue }
      (pair, open_from) = (run.pair, run.start + 1)
      lapse = run.follow(panel, rules, from, until)
      if lapse == until {
        @spare.push(run)
      } else if run.segment(panel, rules, (lapse + 1) * rules.width) is some(segment) {
        found.push(Found(segment, lapse))
        open_from = segment.end
      }
    } else {
      Lead { start, lapse, end, mismatches, .. } = leads[next_lead]
      is_same_pair = leads[next_lead].pair == pair
      pair = leads[next_lead].pair
      next_lead += 1
      if is_same_pair and start < open_from { continue }
      if lapse == until {
        @spare.push(Run { pair, start, mismatches })
        open_from = start + 1
      } else {
        found.push(Found { pair, start, end, mismatches, lapse })
        open_from = end
      }
    }
  }

  // The old list isn't kept as scratch space, since the next batch's leads need the memory.
  @runs = @spare.take()
  @trim()
}

// Gives memory back once a burst of runs has lapsed.
fn RunTable.trim(edit self) {
  @room = max(@room, @runs.size)
  if @room > max(4 * @runs.size, min_room_to_trim) {
    @runs.shrink_to_fit()
    @spare = []
    @room = @runs.size
  }
}

// Ends every run, after the last window, which ends at `end`.
pub fn RunTable.finish(edit self, panel: Panel, rules: Rules, end: Site, edit found: List<Found>) {
  proved require @has_exact_starts(panel), are_sound(found, panel, rules)
  claim @has_exact_starts(panel) and are_sound(found, panel, rules)

  for at, run in @runs {
    // A pair's runs all end together, so its oldest is its longest.
    if at > 0 and @runs[at - 1].pair == run.pair { continue }
    if run.segment(panel, rules, end) is some(segment) {
      found.push(Found(segment, end / rules.width))
    }
  }

  @runs.clear()
}

// Counts the run's mismatches from the window `from`. Returns the window in which it lapses, or
// else `until`.
inline fn Run.follow(edit self, panel: Panel, rules: Rules, from: Site, until: Site) -> Site {
  var window = from
  while window < until {
    window =
      panel.agreement_end_before(@pair, window * rules.width, until * rules.width) / rules.width
    if window == until { break }
    @mismatches += 1
    if @mismatches > rules.max_mismatches { return window }
    window += 1
  }

  until
}

// Says whether this run makes a new one pointless for a pair that matches in the window up to
// `end`. Either the two would be the same, or this one is sure to be reported.
inline fn Run.covers(self, pair: Pair, rules: Rules, end: Site) -> Bool {
  @pair == pair and (@mismatches == 0 or end - @start >= rules.min_length)
}

// Returns what a run that has been extended up to `reached` amounts to, if that's long enough. It
// stops at the first difference after its last matching window.
fn Run.segment(self, panel: Panel, rules: Rules, reached: Site) -> Segment? {
  proved require is_exact_start(panel, @pair, @start)
  claim if result is some(segment) { segment.is_sound(panel, rules) }

  var window_end = reached, mismatches = Int(@mismatches)
  loop {
    end = panel.agreement_end(@pair, window_end - rules.width)
    if end >= window_end {
      if end - @start < rules.min_length { return none }
      return Segment { pair: @pair, start: @start, end, mismatches }
    }

    window_end -= rules.width
    mismatches -= 1
  }
}

inline fn order(pair: Pair) -> u64 {
  claim result == pair.rank()

  (u64(pair.first) << 32) | u64(pair.second)
}
