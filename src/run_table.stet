// The second table, of the pairs whose runs of matching windows are still alive.
//
// It's one flat list, sorted by pair. Every run is visited at each step, and the new ones come in
// the same order, so deleting and inserting are passes from left to right, with no lookups. A step
// is one window, with `extend` and `seed`, or a batch of them that has been sifted, with `advance`.
part advance, proofs/run_table, proofs/promises, proofs/advance

import ./budget { Meter }
import ./found { Found, are_apart, are_sound, is_hit, is_over }
import ./groups { Groups, what_groups_say }
import ./leads { Lead, are_in_order, are_seeded, are_sound_leads, has_lead }
import ./panel { Lookback, Pair, Panel, SampleCount, Site, Width }
import ./rules { Rules, Segment, has_seed, is_crowded, is_pair, is_seed }
import ./runs { Run, is_same_window, misses, spans, too_short_to_last, what_qualifies, will_last }

const min_room_to_trim = 1024

// A pair can have several runs, oldest first, with a mismatch between the starts of any two. If it
// had just one, a chance match could use up the allowance that a real segment just after it needs.
pub type RunTable {
  // It has the pairs whose first sample is from `low` up to `high`.
  pub readonly low: SampleCount,
  pub readonly high: SampleCount,
  runs: List<Run>,
  spare: List<Run>,  // scratch space for inserting
  room: Size = 0,    // the most runs that the lists have held since they were last trimmed

  // The segments of its runs. Those that have been taken are remembered only by the proof.
  found: List<Found> = [],
  pub readonly taken: ProofOnly<List<Found>> = proof_only([]),
}

pub fn RunTable.new(low: SampleCount, high: SampleCount) -> RunTable {
  claim result.low == low and result.high == high and result.is_unused()

  RunTable { low, high, runs: [], spare: [] }
}

pub spec fn RunTable.is_unused(self) -> Bool {
  @runs.size == 0 and @found.size == 0 and @taken.size == 0
}

// Its runs are sound and in order, and have been extended up to the window `next`. Its segments
// ended before there, and before any run of their pair began.
pub spec fn RunTable.is_sound(self, panel: Panel, rules: Rules, next: Int) -> Bool {
  opaque

  @has_sound_segments(panel, rules)
    and are_over(@taken + @found, panel, rules.width, next)
    and are_live(@runs, panel, rules, next, @low, @high)
    and are_clear(@runs, @taken + @found)
}

// All that it has ever found are sound, are of its own pairs, and share no site.
pub spec fn RunTable.has_sound_segments(self, panel: Panel, rules: Rules) -> Bool {
  is_history(@taken + @found, panel, rules, @low, @high)
}

// It has the same pairs as `before`, and no more has been taken from it.
pub spec fn RunTable.follows(self, before: RunTable) -> Bool {
  @low == before.low and @high == before.high and identical(@taken, before.taken)
}

// It has a segment with the first site of `wanted`, or a run that's sure to give one.
pub spec fn RunTable.holds(self, wanted: Segment, panel: Panel, rules: Rules, next: Int) -> Bool {
  opaque

  wanted.qualifies(panel, rules)
    and wanted.start.ceil_div(rules.width) < next
    and (is_hit(@taken + @found, wanted) or is_promised(@runs, wanted, panel, rules))
}

// It holds at the window `until` all that `before` did at `from`.
pub spec fn RunTable.keeps(
  self,
  before: RunTable,
  panel: Panel,
  rules: Rules,
  from: Int,
  until: Int,
) -> Bool {
  every wanted: Segment {
    if before.holds(wanted, panel, rules, from) { @holds(wanted, panel, rules, until) }
  }
}

// It holds all of its own that this window can start.
pub spec fn RunTable.has_seeded(self, panel: Panel, rules: Rules, window: Int) -> Bool {
  every wanted: Segment {
    if wanted.qualifies(panel, rules)
        and @low <= wanted.pair.first < @high
        and is_seed(panel, rules, wanted.pair, wanted.start, window) {
      @holds(wanted, panel, rules, window + 1)
    }
  }
}

pub spec fn RunTable.untaken(self) -> [Found] { @found }

// Returns the segments that have ended since the last call.
pub fn RunTable.take_found(edit self, panel: Panel, rules: Rules, next: Site) -> List<Found> {
  proved require @has_sound_segments(panel, rules)
  claim @low == old @low and @high == old @high and identical(@taken, old @taken + result)
  claim identical(result, old @untaken()) and @untaken().size == 0
  claim @keeps(old self, panel, rules, next, next)
  claim @has_sound_segments(panel, rules) and is_history(@taken, panel, rules, @low, @high)
  claim if (old self).is_sound(panel, rules, next) { @is_sound(panel, rules, next) }

  @taken = proof_only(@taken + @found)
  @found.take()
}

pub fn RunTable.size(self) -> Size { @runs.size }

// Takes the runs through a window, where the samples have these words. Deletes those that lapse,
// and keeps the segments of any that were long enough.
pub fn RunTable.extend(edit self, panel: Panel, rules: Rules, window: Site, words: [u64]) {
  proved require @is_sound(panel, rules, window)
  proved require panel.has_words(words, window * rules.width, (window + 1) * rules.width)
  claim @is_sound(panel, rules, window + 1) and @follows(old self)
  claim @keeps(old self, panel, rules, window, window + 1) by {
    carried_are_kept(old self, self, panel, rules, window, window + 1)
  }

  end = (window + 1) * rules.width
  spec before = @runs
  prove are_live(before, panel, rules, window, @low, @high)
  var at = 0, kept = 0
  while at < @runs.size {
    invariant 0 <= kept <= at <= @runs.size and @runs.size == before.size
    invariant every left in at..@runs.size { @runs[left] == before[left] }
    invariant are_live(@runs[..kept], panel, rules, window + 1, @low, @high)
    invariant at == before.size or every run in @runs[..kept] { run.is_before(before[at]) }
    invariant are_clear(@runs[..kept], @taken + @found) and are_clear(before[at..], @taken + @found)
    invariant @has_sound_segments(panel, rules)
      and are_over(@taken + @found, panel, rules.width, window + 1)

    // No run that has been passed has lost its segment.
    invariant are_carried(before, at, @runs[..kept], @taken + @found, panel, rules, window)

    var run = @runs[at]
    spec (live, history, own) = (@runs[..kept], @taken + @found, at)
    prove run == before[at..][0] and is_clear(run.pair, run.start, history)
    at += 1
    run.extend(panel, rules, window, words)
    has_lapsed = run.mismatches > rules.max_mismatches

    // Whether a run lapses is hard to predict, so it's stored either way, and then overwritten.
    @runs[kept] = run
    kept += Int(not has_lapsed)

    proof too_short_to_last(run, panel, rules, window)
    if has_lapsed & (end - run.start >= rules.min_length) {
      if run.segment(panel, rules, window + 1) is some(segment) {
        @found.push(Found(segment, window))
        spec it = @found[@found.size - 1]
        proof older_ones_lapsed(live, panel, rules, run.pair, run.start, window + 1)

        // The pair's younger runs lie inside that segment.
        while at < @runs.size and @runs[at].pair == run.pair {
          invariant own < at <= @runs.size
            and every inside in own..at { before[inside].pair == run.pair }

          at += 1
        }

        proof inside_are_carried(before, own, at, @runs[..kept], history, it, panel, rules, window)
      }
    }
  }

  @runs.truncate(kept)
  @trim()
}

// Starts a run for each pair that's grouped in this window, unless it has one that will do, in
// which case any younger ones are deleted. The runs must have been extended through it.
pub fn RunTable.seed(
  edit self,
  panel: Panel,
  rules: Rules,
  window: Site,
  groups: Groups,
  lookback: Lookback,
) {
  require @high <= panel.sample_count(), window < panel.site_count / rules.width
  proved require @is_sound(panel, rules, window + 1)
  proved require groups.is_of(
    panel,
    window * rules.width,
    (window + 1) * rules.width,
    rules.max_group,
  )
  proved require lookback.is_of(panel), lookback.from == window * rules.width
  claim @is_sound(panel, rules, window + 1) and @follows(old self)
  claim @keeps(old self, panel, rules, window + 1, window + 1) by {
    more_runs_keep(old self, self, panel, rules, window + 1)
  }

  claim @has_seeded(panel, rules, window) by { started_are_held(self, panel, rules, window) }

  end = (window + 1) * rules.width
  spec history = @taken + @found
  @spare.clear()
  var at = 0
  for first in @low..@high {
    // The lists are merged this far, and each earlier sample's pairs have the runs that they need.
    invariant is_merged(@spare, @runs, at, history, panel, rules, window + 1, @low, @high)
    invariant are_started(@spare, panel, rules, window, @low, first * (1 << 32))

    // No run that was deleted takes a segment with it.
    invariant has_first(@spare, @runs, at, panel, rules)

    partners = groups.partners_of(first)
    proof what_groups_say(groups, panel, window * rules.width, end, rules.max_group, first)
    for k, second in partners {
      invariant every run in @spare {
        run.pair.first < first
          or (k > 0 and run.pair.first == first and run.pair.second <= partners[k - 1])
      }

      invariant are_started(@spare, panel, rules, window, @low, first * (1 << 32))
        and has_first(@spare, @runs, at, panel, rules)
      invariant every done in 0..k {
        is_started(@spare, Pair { first: u32(first), second: partners[done] }, panel, rules, window)
      }

      spec so_far = @spare

      pair = Pair { first: u32(first), second }
      while at < @runs.size and order(@runs[at].pair) <= order(pair) {
        invariant is_merged(@spare, @runs, at, history, panel, rules, window + 1, @low, @high)

        proof has_next(@spare, @runs, at, pair, panel, rules, window)
        if not (@spare.last() is some(older) and older.covers(pair, rules, end)) {
          @spare.push(@runs[at])
        }

        at += 1
      }

      if not (@spare.last() is some(youngest) and youngest.covers(pair, rules, end)) {
        run = Run(panel, rules, pair, window, lookback)
        proof merge_new(@spare, @runs, at, run, history, panel, rules, window + 1, @low, @high)
        @spare.push(run)
      }

      proof youngest_will_do(@spare, pair, panel, rules, window)
      proof still_started(so_far, @spare, panel, rules, window)
    }
  }

  proof still_started(@spare, @spare + @runs[at..], panel, rules, window)
  @spare.extend(@runs[at..])
  swap(edit @runs, edit @spare)
  @trim()
}

// Gives memory back once a burst of runs has lapsed.
fn RunTable.trim(edit self) {
  @room = max(@room, @runs.size)
  if @room > max(4 * @runs.size, min_room_to_trim) {
    @runs.shrink_to_fit()
    @spare = []
    @room = @runs.size
  }
}

// Ends every run, after the last of the chromosome's windows.
pub fn RunTable.finish(edit self, panel: Panel, rules: Rules, window_count: Site) {
  proved require @is_sound(panel, rules, window_count),
    window_count == panel.site_count / rules.width
  claim @has_sound_segments(panel, rules) and @follows(old self)
  claim every wanted: Segment {
    if (old self).holds(wanted, panel, rules, window_count) { is_hit(@taken + @untaken(), wanted) }
  }

  prove are_live(@runs, panel, rules, window_count, @low, @high)
  for at, run in @runs {
    invariant every left in at..@runs.size {
      (at > 0 and @runs[at - 1].pair == @runs[left].pair)
        or is_clear(@runs[left].pair, @runs[left].start, @taken + @found)
    }

    invariant every done, it in @runs {
      if done < at or (at > 0 and @runs[at - 1].pair == it.pair) {
        is_carried(it.pair, it.start, [], @taken + @found, panel, rules, window_count)
      }
    }

    // A pair's runs all end together, so its oldest is its longest.
    if at > 0 and @runs[at - 1].pair == run.pair { continue }
    if run.segment(panel, rules, window_count) is some(segment) {
      spec history = @taken + @found
      it = Found(segment, window_count)
      proof one_more_found(history, it, panel, rules, @low, @high)
      @found.push(it)
      prove identical(@taken + @found, history + [it])
      proof younger_are_carried(@runs, at, history, it, panel, rules, window_count)
    }
  }

  proof carried_are_hit(old self, @taken + @found, panel, rules, window_count)
  @runs.clear()
}

inline fn order(pair: Pair) -> u64 {
  claim result == pair.rank()

  (u64(pair.first) << 32) | u64(pair.second)
}
