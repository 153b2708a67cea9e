// The second table, of the pairs whose runs of matching windows are still alive.
//
// It's one flat list, sorted by pair. Every run is visited at each step, and the new ones come in
// the same order, so deleting and inserting are passes from left to right, with no lookups. A step
// is one window, with `extend` and `seed`, or a batch of them that has been sifted, with `advance`.
part proofs/runs, proofs/table, proofs/promises

import ./budget { Meter }
import ./groups { Groups, are_partners, what_groups_say }
import ./panel { Lookback, Pair, Panel, SampleCount, Site, Width }
import ./rules {
  Rules, Segment, has_seed, is_crowded, is_exact_end, is_exact_start, is_pair, is_seed,
}

const min_room_to_trim = 1024

// How many runs ahead to prefetch a pair's rows, and how much of them.
const runs_ahead = 4
const words_ahead = 32

pub spec fn are_sound(found: [Found], panel: Panel, rules: Rules) -> Bool {
  every it in found { it.segment().is_sound(panel, rules) }
}

pub spec fn are_apart(found: [Found]) -> Bool {
  every later in 0..found.size {
    every at in 0..later { found[at].segment().is_apart_from(found[later].segment()) }
  }
}

pub spec fn is_hit(found: [Found], wanted: Segment) -> Bool {
  any it in found { it.segment().has_site(wanted.pair, wanted.start) }
}

pub spec fn has_lead(leads: [Lead], wanted: Segment) -> Bool {
  any lead in leads { lead.pair == wanted.pair and lead.start == wanted.start }
}

// The pair's match begins exactly at `start`, and has a whole window before the one numbered
// `until`.
pub spec fn is_match(panel: Panel, width: Width, pair: Pair, start: Int, until: Int) -> Bool {
  is_pair(panel, pair)
    and is_exact_start(panel, pair, start)
    and 0 <= start
    and start.ceil_div(width) < until
    and panel.agrees_from(pair, start, (start.ceil_div(width) + 1) * width)
}

// A segment in little space, and the window in which its run lapsed, or else the number of windows.
pub type Found {
  pub readonly pair: Pair,
  start: u32,
  end: u32,
  mismatches: u32,
  pub readonly lapse: u32,
}

pub Found is Equal

fn Found.new(segment: Segment, lapse: Site) -> Found {
  Segment { pair, start, end, mismatches } = segment
  Found { pair, start: u32(start), end: u32(end), mismatches: u32(mismatches), lapse: u32(lapse) }
}

pub fn Found.segment(self) -> Segment {
  Segment { pair: @pair, start: @start, end: @end, mismatches: @mismatches }
}

// A new run that has been extended through a batch of windows while its rows were in the cache.
pub type Lead {
  pub readonly pair: Pair,
  pub readonly start: u32,
  pub readonly first_mismatch: u32,  // a window, or else the batch's end

  // The window where it lapses, and its segment's end and mismatches. If `lapse` is the batch's
  // end, the run is still alive, and has this many mismatches so far.
  lapse: u32,
  end: u32,
  mismatches: u32,
}

pub Lead is Equal

pub spec fn are_sound_leads(
  leads: [Lead],
  panel: Panel,
  rules: Rules,
  from: Site,
  until: Site,
) -> Bool {
  every lead in leads {
    from <= lead.first_mismatch and lead.is_sound(panel, rules, until)
  }
}

pub spec fn are_seeded(leads: [Lead], panel: Panel, rules: Rules) -> Bool {
  every lead in leads { has_seed(panel, rules, lead.pair, lead.start) }
}

// But for crowds, it's a sound run if it's alive at the window `until`, and otherwise it has a
// sound segment.
pub spec fn Lead.is_sound(self, panel: Panel, rules: Rules, until: Site) -> Bool {
  opaque

  is_match(panel, rules.width, @pair, @start, @first_mismatch)
    and @first_mismatch <= @lapse <= until <= panel.site_count / rules.width
    and panel.agrees_from(@pair, @start, @first_mismatch * rules.width)
    and (@first_mismatch == until or not is_same_window(panel, rules.width, @pair, @first_mismatch))
    and if @lapse == until {
      @run().is_alive(panel, rules, until)
    } else {
      @found().segment().is_exact(panel, rules)
        and is_over(@found(), panel, rules.width, until)
        and @first_mismatch * rules.width <= @end
        and misses(panel, rules.width, @pair, @start, until) > rules.max_mismatches
    }
}

inline fn Lead.run(self) -> Run { Run { pair: @pair, start: @start, mismatches: @mismatches } }

inline fn Lead.found(self) -> Found {
  Found { pair: @pair, start: @start, end: @end, mismatches: @mismatches, lapse: @lapse }
}

pub spec fn all_sound_leads(
  lists: [List<Lead>],
  panel: Panel,
  rules: Rules,
  from: Site,
  until: Site,
) -> Bool {
  every leads in lists { are_sound_leads(leads, panel, rules, from, until) }
}

// They're in order of pair, and then of start.
pub spec fn are_in_order(leads: [Lead]) -> Bool {
  every later in 0..leads.size {
    every at in 0..later {
      leads[at].pair.rank() < leads[later].pair.rank()
        or (leads[at].pair == leads[later].pair and leads[at].start <= leads[later].start)
    }
  }
}

// Extends a match up to the window `until`. It begins exactly at the site `start`, and has every
// site up to `matched`, including a whole window. Returns none if it lapses before it's long
// enough.
pub inline fn Lead.new(
  panel: Panel,
  rules: Rules,
  pair: Pair,
  start: Site,
  matched: Site,
  until: Site,
  edit meter: Meter,
) -> Lead? {
  proved require is_match(panel, rules.width, pair, start, until),
    panel.agrees_from(pair, start, matched)
  proved require (start.ceil_div(rules.width) + 1) * rules.width <= matched
  claim if result is some(lead) {
    lead.is_sound(panel, rules, until) and min(matched / rules.width, until) <= lead.first_mismatch
  }

  claim if result is some(lead) {
    lead.pair == pair and lead.start == start
  } else {
    not will_last(panel, rules, pair, start)
  }

  (width, limit) = (rules.width, until * rules.width)
  var end = panel.agreement_end_before(pair, min(matched, limit), limit)
  first_mismatch = end / width
  prove panel.agrees_from(pair, start, end) and start.ceil_div(width) < first_mismatch <= until
  proof none_missed(panel, width, pair, start, first_mismatch)

  // `window` is the next that mismatches, and `passed` counts those before it.
  var window = first_mismatch, passed = 0, mismatches = 0
  while window < until and passed < rules.max_mismatches {
    invariant first_mismatch <= end / width <= window <= until
      and mismatches <= passed <= rules.max_mismatches
    invariant passed == misses(panel, width, pair, start, window)
    invariant window == until or not is_same_window(panel, width, pair, window)
    invariant is_last_match(panel, width, pair, start, end, mismatches)
    invariant window == until or not panel.agrees(pair, end)
    invariant every later in end / width..window { not is_same_window(panel, width, pair, later) }

    window += 1
    passed += 1
    reached = panel.agreement_end_before(pair, window * width, limit)
    proof agreed_up_to(panel, width, pair, start, window, reached, until)
    if reached >= (window + 1) * width {
      (end, mismatches, window) = (reached, passed, reached / width)
    }
  }

  meter.add_walk(window * width - min(matched, limit), passed + 1)
  if window < until and end - start < rules.min_length {
    proof ends_for_good(panel, rules, pair, start, end, window + 1)
    return none
  }

  lead = Lead {
    pair,
    start: u32(start),
    first_mismatch: u32(first_mismatch),
    lapse: u32(window),
    end: u32(end),
    mismatches: u32(if window < until { mismatches } else { passed }),
  }

  prove window == until or lead.found().segment().is_exact(panel, rules) by {
    if window < until { exact_segment(panel, rules, lead.found().segment()) }
  }

  prove window == until or misses(panel, width, pair, start, until) > rules.max_mismatches by {
    if window < until {
      more_missed(panel, width, pair, start, start, window + 1, until)
    }
  }

  lead
}

// Says whether a lead that's alive at the window `until` is sure to lapse before it's long enough.
pub inline fn Lead.falls_short(
  self,
  panel: Panel,
  rules: Rules,
  until: Site,
  edit meter: Meter,
) -> Bool {
  proved require @is_sound(panel, rules, until)
  claim not (result and will_last(panel, rules, @pair, @start))

  if @lapse < until { return false }
  if rules.min_length > panel.site_count - @start { return true }
  needed = (@start + rules.min_length) / rules.width
  var run = @run()
  lapse = run.follow(panel, rules, until, needed, edit meter)
  lapse < needed
}

// `start` is exact from the outset. `mismatches` includes any since the last matching window.
type Run { pair: Pair, start: u32, mismatches: u32 }

// It has been extended up to the window `next`, whether or not it has lapsed.
spec fn Run.is_counted(self, panel: Panel, width: Width, next: Int) -> Bool {
  is_match(panel, width, @pair, @start, next)
    and @mismatches == misses(panel, width, @pair, @start, next)
}

spec fn Run.is_sound(self, panel: Panel, rules: Rules, next: Int) -> Bool {
  @is_alive(panel, rules, next) and has_seed(panel, rules, @pair, @start)
}

spec fn Run.is_alive(self, panel: Panel, rules: Rules, next: Int) -> Bool {
  opaque

  @is_counted(panel, rules.width, next) and @mismatches <= rules.max_mismatches
}

// A pair can have several runs, oldest first, with a mismatch between the starts of any two. If it
// had just one, a chance match could use up the allowance that a real segment just after it needs.
pub type RunTable {
  // It has the pairs whose first sample is from `low` up to `high`.
  pub readonly low: SampleCount,
  pub readonly high: SampleCount,
  runs: List<Run>,
  spare: List<Run>,  // scratch space for inserting
  room: Size = 0,    // the most runs that the lists have held since they were last trimmed

  // The segments of its runs. Those that have been taken are remembered only by the proof.
  found: List<Found> = [],
  pub readonly taken: ProofOnly<List<Found>> = proof_only([]),
}

pub fn RunTable.new(low: SampleCount, high: SampleCount) -> RunTable {
  claim result.low == low and result.high == high and result.is_unused()

  RunTable { low, high, runs: [], spare: [] }
}

pub spec fn RunTable.is_unused(self) -> Bool {
  @runs.size == 0 and @found.size == 0 and @taken.size == 0
}

// Its runs are sound and in order, and have been extended up to the window `next`. Its segments
// ended before there, and before any run of their pair began.
pub spec fn RunTable.is_sound(self, panel: Panel, rules: Rules, next: Int) -> Bool {
  opaque

  @has_sound_segments(panel, rules)
    and are_over(@taken + @found, panel, rules.width, next)
    and are_live(@runs, panel, rules, next, @low, @high)
    and are_clear(@runs, @taken + @found)
}

// All that it has ever found are sound, are of its own pairs, and share no site.
pub spec fn RunTable.has_sound_segments(self, panel: Panel, rules: Rules) -> Bool {
  is_history(@taken + @found, panel, rules, @low, @high)
}

// It has the same pairs as `before`, and no more has been taken from it.
pub spec fn RunTable.follows(self, before: RunTable) -> Bool {
  @low == before.low and @high == before.high and identical(@taken, before.taken)
}

// It has a segment with the first site of `wanted`, or a run that's sure to give one.
pub spec fn RunTable.holds(self, wanted: Segment, panel: Panel, rules: Rules, next: Int) -> Bool {
  opaque

  wanted.qualifies(panel, rules)
    and wanted.start.ceil_div(rules.width) < next
    and (is_hit(@taken + @found, wanted) or is_promised(@runs, wanted, panel, rules))
}

// It holds at the window `until` all that `before` did at `from`.
pub spec fn RunTable.keeps(
  self,
  before: RunTable,
  panel: Panel,
  rules: Rules,
  from: Int,
  until: Int,
) -> Bool {
  every wanted: Segment {
    if before.holds(wanted, panel, rules, from) { @holds(wanted, panel, rules, until) }
  }
}

// It holds all of its own that this window can start.
pub spec fn RunTable.has_seeded(self, panel: Panel, rules: Rules, window: Int) -> Bool {
  every wanted: Segment {
    if wanted.qualifies(panel, rules)
        and @low <= wanted.pair.first < @high
        and is_seed(panel, rules, wanted.pair, wanted.start, window) {
      @holds(wanted, panel, rules, window + 1)
    }
  }
}

pub spec fn RunTable.untaken(self) -> [Found] { @found }

// Returns the segments that have ended since the last call.
pub fn RunTable.take_found(edit self, panel: Panel, rules: Rules, next: Site) -> List<Found> {
  proved require @has_sound_segments(panel, rules)
  claim @low == old @low and @high == old @high and identical(@taken, old @taken + result)
  claim identical(result, old @untaken()) and @untaken().size == 0
  claim @keeps(old self, panel, rules, next, next)
  claim @has_sound_segments(panel, rules) and is_history(@taken, panel, rules, @low, @high)
  claim if (old self).is_sound(panel, rules, next) { @is_sound(panel, rules, next) }

  @taken = proof_only(@taken + @found)
  @found.take()
}

pub fn RunTable.size(self) -> Size { @runs.size }

// Takes the runs through a window, where the samples have these words. Deletes those that lapse,
// and keeps the segments of any that were long enough.
pub fn RunTable.extend(edit self, panel: Panel, rules: Rules, window: Site, words: [u64]) {
  proved require @is_sound(panel, rules, window)
  proved require panel.has_words(words, window * rules.width, (window + 1) * rules.width)
  claim @is_sound(panel, rules, window + 1) and @follows(old self)
  claim @keeps(old self, panel, rules, window, window + 1) by {
    carried_are_kept(old self, self, panel, rules, window, window + 1)
  }

  end = (window + 1) * rules.width
  spec before = @runs
  prove are_live(before, panel, rules, window, @low, @high)
  var at = 0, kept = 0
  while at < @runs.size {
    invariant 0 <= kept <= at <= @runs.size and @runs.size == before.size
    invariant every left in at..@runs.size { @runs[left] == before[left] }
    invariant are_live(@runs[..kept], panel, rules, window + 1, @low, @high)
    invariant at == before.size or every run in @runs[..kept] { run.is_before(before[at]) }
    invariant are_clear(@runs[..kept], @taken + @found) and are_clear(before[at..], @taken + @found)
    invariant @has_sound_segments(panel, rules)
      and are_over(@taken + @found, panel, rules.width, window + 1)

    // No run that has been passed has lost its segment.
    invariant are_carried(before, at, @runs[..kept], @taken + @found, panel, rules, window)

    var run = @runs[at]
    spec (live, history, own) = (@runs[..kept], @taken + @found, at)
    prove run == before[at..][0] and is_clear(run.pair, run.start, history)
    at += 1
    run.extend(panel, rules, window, words)
    has_lapsed = run.mismatches > rules.max_mismatches

    // Whether a run lapses is hard to predict, so it's stored either way, and then overwritten.
    @runs[kept] = run
    kept += Int(not has_lapsed)

    proof too_short_to_last(run, panel, rules, window)
    if has_lapsed & (end - run.start >= rules.min_length) {
      if run.segment(panel, rules, window + 1) is some(segment) {
        @found.push(Found(segment, window))
        spec it = @found[@found.size - 1]
        proof older_ones_lapsed(live, panel, rules, run.pair, run.start, window + 1)

        // The pair's younger runs lie inside that segment.
        while at < @runs.size and @runs[at].pair == run.pair {
          invariant own < at <= @runs.size
            and every inside in own..at { before[inside].pair == run.pair }

          at += 1
        }

        proof inside_are_carried(before, own, at, @runs[..kept], history, it, panel, rules, window)
      }
    }
  }

  @runs.truncate(kept)
  @trim()
}

// Starts a run for each pair that's grouped in this window, unless it has one that will do, in
// which case any younger ones are deleted. The runs must have been extended through it.
pub fn RunTable.seed(
  edit self,
  panel: Panel,
  rules: Rules,
  window: Site,
  groups: Groups,
  lookback: Lookback,
) {
  require @high <= panel.sample_count(), window < panel.site_count / rules.width
  proved require @is_sound(panel, rules, window + 1)
  proved require groups.is_of(
    panel,
    window * rules.width,
    (window + 1) * rules.width,
    rules.max_group,
  )
  proved require lookback.is_of(panel), lookback.from == window * rules.width
  claim @is_sound(panel, rules, window + 1) and @follows(old self)
  claim @keeps(old self, panel, rules, window + 1, window + 1) by {
    more_runs_keep(old self, self, panel, rules, window + 1)
  }

  claim @has_seeded(panel, rules, window) by { started_are_held(self, panel, rules, window) }

  end = (window + 1) * rules.width
  spec history = @taken + @found
  @spare.clear()
  var at = 0
  for first in @low..@high {
    // The lists are merged this far, and each earlier sample's pairs have the runs that they need.
    invariant is_merged(@spare, @runs, at, history, panel, rules, window + 1, @low, @high)
    invariant are_started(@spare, panel, rules, window, @low, first * (1 << 32))

    // No run that was deleted takes a segment with it.
    invariant has_first(@spare, @runs, at, panel, rules)

    partners = groups.partners_of(first)
    proof what_groups_say(groups, panel, window * rules.width, end, rules.max_group, first)
    for k, second in partners {
      invariant every run in @spare {
        run.pair.first < first
          or (k > 0 and run.pair.first == first and run.pair.second <= partners[k - 1])
      }

      invariant are_started(@spare, panel, rules, window, @low, first * (1 << 32))
        and has_first(@spare, @runs, at, panel, rules)
      invariant every done in 0..k {
        is_started(@spare, Pair { first: u32(first), second: partners[done] }, panel, rules, window)
      }

      spec so_far = @spare

      pair = Pair { first: u32(first), second }
      while at < @runs.size and order(@runs[at].pair) <= order(pair) {
        invariant is_merged(@spare, @runs, at, history, panel, rules, window + 1, @low, @high)

        proof has_next(@spare, @runs, at, pair, panel, rules, window)
        if not (@spare.last() is some(older) and older.covers(pair, rules, end)) {
          @spare.push(@runs[at])
        }

        at += 1
      }

      if not (@spare.last() is some(youngest) and youngest.covers(pair, rules, end)) {
        run = Run(panel, rules, pair, window, lookback)
        proof merge_new(@spare, @runs, at, run, history, panel, rules, window + 1, @low, @high)
        @spare.push(run)
      }

      proof youngest_will_do(@spare, pair, panel, rules, window)
      proof still_started(so_far, @spare, panel, rules, window)
    }
  }

  proof still_started(@spare, @spare + @runs[at..], panel, rules, window)
  @spare.extend(@runs[at..])
  swap(edit @runs, edit @spare)
  @trim()
}

// Takes the runs through all the windows from `from` up to `until`, as `extend` and `seed` would,
// but starts runs only for these leads.
pub fn RunTable.advance(
  edit self,
  panel: Panel,
  rules: Rules,
  from: Site,
  until: Site,
  leads: [Lead],
  edit meter: Meter,
) {
  proved require @is_sound(panel, rules, from), from <= until
  proved require are_sound_leads(leads, panel, rules, from, until), are_seeded(leads, panel, rules)
  proved require are_in_order(leads), every lead in leads { @low <= lead.pair.first < @high }
  claim @is_sound(panel, rules, until) and @follows(old self)
  claim @keeps(old self, panel, rules, from, until) by {
    carried_are_kept(old self, self, panel, rules, from, until)
  }

  claim every wanted: Segment {
    if wanted.qualifies(panel, rules) and has_lead(leads, wanted) {
      @holds(wanted, panel, rules, until)
    }
  } by {
    carried_lead_is_held(self, leads, wanted, panel, rules, from, until)
  }

  spec earlier = @taken + @found
  prove are_live(@runs, panel, rules, from, @low, @high) and are_clear(@runs, earlier)
  @spare.clear()
  var next_run = 0, next_lead = 0

  // The last pair, and the earliest start that's neither a repeat nor inside a segment of its own.
  var pair = Pair { first: 0, second: 0 }, open_from = 0
  spec var last_start = 0
  while next_run < @runs.size or next_lead < leads.size {
    invariant next_run == @runs.size or pair.rank() <= @runs[next_run].pair.rank()
    invariant next_lead == leads.size or pair.rank() <= leads[next_lead].pair.rank()
    invariant is_advanced(
      @spare,
      earlier,
      @taken + @found,
      pair,
      open_from,
      panel,
      rules,
      until,
      @low,
      @high,
    )

    invariant are_carried(@runs, next_run, @spare, @taken + @found, panel, rules, from)
    invariant every done in 0..next_lead {
      is_carried(leads[done].pair, leads[done].start, @spare, @taken + @found, panel, rules, from)
    }

    invariant every start in last_start..open_from {
      is_carried(pair, start, @spare, @taken + @found, panel, rules, from)
    }

    invariant every left in next_run..@runs.size {
      @runs[left].pair != pair or last_start <= @runs[left].start
    }

    invariant every left in next_lead..leads.size {
      leads[left].pair != pair or last_start <= leads[left].start
    }

    spec (kept, history, last_pair, last_from) = (@spare, @taken + @found, pair, open_from)
    if next_lead == leads.size
        or (next_run < @runs.size and order(@runs[next_run].pair) <= order(leads[next_lead].pair)) {
      var run = @runs[next_run]
      next_run += 1
      if @runs.get(next_run + runs_ahead) is some(later) {
        panel.prefetch_words(later.pair.first, from * rules.width / 64, words_ahead)
        panel.prefetch_words(later.pair.second, from * rules.width / 64, words_ahead)
      }

      if run.pair == pair and run.start < open_from { continue }
      proof leads_are_younger(run, leads, panel, rules, from, until)
      spec last_start = run.start
      (pair, open_from) = (run.pair, run.start + 1)
      lapse = run.follow(panel, rules, from, until, edit meter)
      if lapse == until {
        proof advance_run(
          @spare, earlier, history, last_pair, last_from, run, panel, rules, until, @low, @high,
        )
        @spare.push(run)
      } else if run.segment(panel, rules, lapse + 1) is some(segment) {
        it = Found(segment, lapse)
        proof more_missed(panel, rules.width, run.pair, run.start, run.start, lapse + 1, until)
        proof advance_found(
          @spare, earlier, history, last_pair, last_from, it, panel, rules, until, @low, @high,
        )
        @found.push(it)
        prove identical(@taken + @found, history + [it])
        proof segment_carries(@spare, history, it, panel, rules, from, lapse + 1)
        open_from = segment.end
      } else {
        proof advance_past(
          @spare, earlier, history, last_pair, last_from, pair, open_from, panel, rules, until,
          @low, @high,
        )
      }
    } else {
      lead = leads[next_lead]
      next_lead += 1
      if lead.pair == pair and lead.start < open_from { continue }
      pair = lead.pair
      spec last_start = lead.start
      proof lead_is_clear(lead, earlier, panel, rules, from, until)
      if lead.lapse == until {
        proof advance_run(
          @spare,
          earlier,
          history,
          last_pair,
          last_from,
          lead.run(),
          panel,
          rules,
          until,
          @low,
          @high,
        )
        @spare.push(lead.run())
        open_from = lead.start + 1
      } else {
        proof advance_found(
          @spare,
          earlier,
          history,
          last_pair,
          last_from,
          lead.found(),
          panel,
          rules,
          until,
          @low,
          @high,
        )
        @found.push(lead.found())
        proof lead_carries(@spare, history, lead, panel, rules, from, until)
        open_from = lead.end
      }
    }

    proof still_carried(kept, history, @spare, @taken + @found, panel, rules, from)
    prove last_start < open_from and every start in last_start..open_from {
      is_carried(pair, start, @spare, @taken + @found, panel, rules, from)
    }
  }

  // The old list isn't kept as scratch space, since the next batch's leads need the memory.
  @runs = @spare.take()
  @trim()
}

// Gives memory back once a burst of runs has lapsed.
fn RunTable.trim(edit self) {
  @room = max(@room, @runs.size)
  if @room > max(4 * @runs.size, min_room_to_trim) {
    @runs.shrink_to_fit()
    @spare = []
    @room = @runs.size
  }
}

// Ends every run, after the last of the chromosome's windows.
pub fn RunTable.finish(edit self, panel: Panel, rules: Rules, window_count: Site) {
  proved require @is_sound(panel, rules, window_count),
    window_count == panel.site_count / rules.width
  claim @has_sound_segments(panel, rules) and @follows(old self)
  claim every wanted: Segment {
    if (old self).holds(wanted, panel, rules, window_count) { is_hit(@taken + @untaken(), wanted) }
  }

  prove are_live(@runs, panel, rules, window_count, @low, @high)
  for at, run in @runs {
    invariant every left in at..@runs.size {
      (at > 0 and @runs[at - 1].pair == @runs[left].pair)
        or is_clear(@runs[left].pair, @runs[left].start, @taken + @found)
    }

    invariant every done, it in @runs {
      if done < at or (at > 0 and @runs[at - 1].pair == it.pair) {
        is_carried(it.pair, it.start, [], @taken + @found, panel, rules, window_count)
      }
    }

    // A pair's runs all end together, so its oldest is its longest.
    if at > 0 and @runs[at - 1].pair == run.pair { continue }
    if run.segment(panel, rules, window_count) is some(segment) {
      spec history = @taken + @found
      it = Found(segment, window_count)
      proof one_more_found(history, it, panel, rules, @low, @high)
      @found.push(it)
      prove identical(@taken + @found, history + [it])
      proof younger_are_carried(@runs, at, history, it, panel, rules, window_count)
    }
  }

  proof carried_are_hit(old self, @taken + @found, panel, rules, window_count)
  @runs.clear()
}

// Starts a run for a pair that matches in this window, which is the one after `lookback`.
inline fn Run.new(panel: Panel, rules: Rules, pair: Pair, window: Site, lookback: Lookback) -> Run {
  proved require is_pair(panel, pair), is_same_window(panel, rules.width, pair, window)
  proved require lookback.is_of(panel), lookback.from == window * rules.width
  proved require window < panel.site_count / rules.width,
    not is_crowded(panel, rules, pair.first, window)
  claim result.pair == pair and result.is_sound(panel, rules, window + 1) and result.mismatches == 0
  claim panel.agrees_from(pair, result.start, (window + 1) * rules.width)

  start = lookback.agreement_start(panel, pair)
  proof none_missed(panel, rules.width, pair, start, window + 1)
  Run { pair, start: u32(start), mismatches: 0 }
}

// Takes the run through a window, where the samples have these words.
inline fn Run.extend(edit self, panel: Panel, rules: Rules, window: Site, words: [u64]) {
  proved require @is_alive(panel, rules, window)
  proved require panel.has_words(words, window * rules.width, (window + 1) * rules.width)
  claim @pair == old @pair and @start == old @start
  claim @is_alive(panel, rules, window + 1) or @has_lapsed(panel, rules, window)

  @mismatches += u32(words[@pair.first] != words[@pair.second])
}

// This window is the one that took it over the allowance.
spec fn Run.has_lapsed(self, panel: Panel, rules: Rules, window: Int) -> Bool {
  @is_counted(panel, rules.width, window + 1)
    and @mismatches == rules.max_mismatches + 1
    and not is_same_window(panel, rules.width, @pair, window)
}

// Counts the run's mismatches from the window `from`. Returns the window in which it lapses, or
// else `until`.
inline fn Run.follow(
  edit self,
  panel: Panel,
  rules: Rules,
  from: Site,
  until: Site,
  edit meter: Meter,
) -> Site {
  proved require @is_alive(panel, rules, from)
  claim @pair == old @pair and @start == old @start
  claim from <= until or result == until
  claim if from <= until {
    from <= result <= until
      and if result == until {
        @is_alive(panel, rules, until)
      } else {
        @has_lapsed(panel, rules, result)
      }
  }

  var window = from
  while window < until {
    invariant @pair == old @pair
      and @start == old @start
      and from <= window
      and (window <= until or window == from)
    invariant @is_counted(panel, rules.width, window) and @mismatches <= rules.max_mismatches

    reached = panel.agreement_end_before(@pair, window * rules.width, until * rules.width)
    proof agreed_up_to(panel, rules.width, @pair, @start, window, reached, until)
    meter.add_walk(reached - window * rules.width, 1)
    window = reached / rules.width
    if window == until { break }
    proof one_missed(panel, rules.width, @pair, @start, window)
    @mismatches += 1
    if @mismatches > rules.max_mismatches { return window }
    window += 1
  }

  until
}

// Says whether this run makes a younger one pointless for a pair that matches in the window up to
// `end`. Either the two would be the same, or this one is sure to be reported.
inline fn Run.covers(self, pair: Pair, rules: Rules, end: Site) -> Bool {
  @pair == pair and (@mismatches == 0 or end - @start >= rules.min_length)
}

// Returns what a run that has been extended up to the window `next` amounts to, if that's long
// enough. It stops at the first difference after its last matching window.
fn Run.segment(self, panel: Panel, rules: Rules, next: Site) -> Segment? {
  proved require @has_lapsed(panel, rules, next - 1)
    or (@is_alive(panel, rules, next) and next == panel.site_count / rules.width)
  claim if result is some(segment) {
    segment.is_exact(panel, rules) and segment.pair == @pair and segment.start == @start
  }

  claim if result is some(segment) and @has_lapsed(panel, rules, next - 1) {
    segment.end < next * rules.width and not panel.agrees(@pair, segment.end)
  }

  claim if result is some(segment) { spans(panel, rules.width, @pair, segment.end, next) }
  claim result is not none or not will_last(panel, rules, @pair, @start)
  claim result is not none
    or @has_lapsed(panel, rules, next - 1)
    or every younger in @start..panel.site_count { not will_last(panel, rules, @pair, younger) }

  width = rules.width
  var window = next, mismatches = Int(@mismatches)
  loop {
    invariant Int(@start).ceil_div(width) < window <= next
    invariant mismatches == misses(panel, width, @pair, @start, window)
      and mismatches <= @mismatches
    invariant window == next
      or (not is_same_window(panel, width, @pair, window) and mismatches <= rules.max_mismatches)

    window -= 1
    end = panel.agreement_end(@pair, window * width)
    proof one_missed(panel, width, @pair, @start, window)
    if end >= (window + 1) * width {
      prove end < (window + 2) * width
      proof ends_for_good(panel, rules, @pair, @start, end, next)
      if end - @start < rules.min_length { return none }
      segment = Segment { pair: @pair, start: @start, end, mismatches }
      proof exact_segment(panel, rules, segment)
      return segment
    }

    prove not is_same_window(panel, width, @pair, window)
    mismatches -= 1
  }
}

inline fn order(pair: Pair) -> u64 {
  claim result == pair.rank()

  (u64(pair.first) << 32) | u64(pair.second)
}
