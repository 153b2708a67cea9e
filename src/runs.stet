// A run follows one pair's match along the chromosome, until it has too many mismatching windows.
// Then it lapses, and leaves a segment if it was long enough.
part proofs/runs, proofs/lasting

import ./budget { Meter }
import ./panel { Lookback, Pair, Panel, Site, Width }
import ./rules { Rules, Segment, has_seed, is_crowded, is_exact_start, is_pair }

// `start` is exact from the outset. `mismatches` includes any since the last matching window.
pub data Run { pair: Pair, start: u32, mismatches: u32 }

// The pair's match begins exactly at `start`, and has a whole window before the one numbered
// `until`.
pub spec fn is_match(panel: Panel, width: Width, pair: Pair, start: Int, until: Int) -> Bool {
  is_pair(panel, pair)
    and is_exact_start(panel, pair, start)
    and 0 <= start
    and start.ceil_div(width) < until
    and panel.agrees_from(pair, start, (start.ceil_div(width) + 1) * width)
}

// It has been extended up to the window `next`, whether or not it has lapsed.
spec fn Run.is_counted(self, panel: Panel, width: Width, next: Int) -> Bool {
  is_match(panel, width, @pair, @start, next)
    and @mismatches == misses(panel, width, @pair, @start, next)
}

pub spec fn Run.is_sound(self, panel: Panel, rules: Rules, next: Int) -> Bool {
  @is_alive(panel, rules, next) and has_seed(panel, rules, @pair, @start)
}

pub spec fn Run.is_alive(self, panel: Panel, rules: Rules, next: Int) -> Bool {
  opaque

  @is_counted(panel, rules.width, next) and @mismatches <= rules.max_mismatches
}

// Runs are in order of pair, and then of start.
pub spec fn Run.is_before(self, other: Run) -> Bool {
  @pair.rank() < other.pair.rank() or (@pair == other.pair and @start <= other.start)
}

// Starts a run for a pair that matches in this window, which is the one after `lookback`.
pub inline fn Run.new(
  panel: Panel,
  rules: Rules,
  pair: Pair,
  window: Site,
  lookback: Lookback,
) -> Run {
  proved require is_pair(panel, pair), is_same_window(panel, rules.width, pair, window)
  proved require lookback.is_of(panel), lookback.from == window * rules.width
  proved require window < panel.site_count / rules.width,
    not is_crowded(panel, rules, pair.first, window)
  claim result.pair == pair and result.is_sound(panel, rules, window + 1) and result.mismatches == 0
  claim panel.agrees_from(pair, result.start, (window + 1) * rules.width)

  start = lookback.agreement_start(panel, pair)
  proof none_missed(panel, rules.width, pair, start, window + 1)
  Run { pair, start: u32(start), mismatches: 0 }
}

// Takes the run through a window, where the samples have these words.
pub inline fn Run.extend(edit self, panel: Panel, rules: Rules, window: Site, words: [u64]) {
  proved require @is_alive(panel, rules, window)
  proved require panel.has_words(words, window * rules.width, (window + 1) * rules.width)
  claim @pair == old @pair and @start == old @start
  claim @is_alive(panel, rules, window + 1) or @has_lapsed(panel, rules, window)

  @mismatches += u32(words[@pair.first] != words[@pair.second])
}

// This window is the one that took it over the allowance.
pub spec fn Run.has_lapsed(self, panel: Panel, rules: Rules, window: Int) -> Bool {
  @is_counted(panel, rules.width, window + 1)
    and @mismatches == rules.max_mismatches + 1
    and not is_same_window(panel, rules.width, @pair, window)
}

// Counts the run's mismatches from the window `from`. Returns the window in which it lapses, or
// else `until`.
pub inline fn Run.follow(
  edit self,
  panel: Panel,
  rules: Rules,
  from: Site,
  until: Site,
  edit meter: Meter,
) -> Site {
  proved require @is_alive(panel, rules, from)
  claim @pair == old @pair and @start == old @start
  claim from <= until or result == until
  claim if from <= until {
    from <= result <= until
      and if result == until {
        @is_alive(panel, rules, until)
      } else {
        @has_lapsed(panel, rules, result)
      }
  }

  var window = from
  while window < until {
    invariant @pair == old @pair
      and @start == old @start
      and from <= window
      and (window <= until or window == from)
    invariant @is_counted(panel, rules.width, window) and @mismatches <= rules.max_mismatches

    reached = panel.agreement_end_before(@pair, window * rules.width, until * rules.width)
    proof agreed_up_to(panel, rules.width, @pair, @start, window, reached, until)
    meter.add_walk(reached - window * rules.width, 1)
    window = reached / rules.width
    if window == until { break }
    proof one_missed(panel, rules.width, @pair, @start, window)
    @mismatches += 1
    if @mismatches > rules.max_mismatches { return window }
    window += 1
  }

  until
}

// Says whether this run makes a younger one pointless for a pair that matches in the window up to
// `end`. Either the two would be the same, or this one is sure to be reported.
pub inline fn Run.covers(self, pair: Pair, rules: Rules, end: Site) -> Bool {
  @pair == pair and (@mismatches == 0 or end - @start >= rules.min_length)
}

// Returns what a run that has been extended up to the window `next` amounts to, if that's long
// enough. It stops at the first difference after its last matching window.
pub fn Run.segment(self, panel: Panel, rules: Rules, next: Site) -> Segment? {
  proved require @has_lapsed(panel, rules, next - 1)
    or (@is_alive(panel, rules, next) and next == panel.site_count / rules.width)
  claim if result is some(segment) {
    segment.is_exact(panel, rules) and segment.pair == @pair and segment.start == @start
  }

  claim if result is some(segment) and @has_lapsed(panel, rules, next - 1) {
    segment.end < next * rules.width and not panel.agrees(@pair, segment.end)
  }

  claim if result is some(segment) { spans(panel, rules.width, @pair, segment.end, next) }
  claim result is not none or not will_last(panel, rules, @pair, @start)
  claim result is not none
    or @has_lapsed(panel, rules, next - 1)
    or every younger in @start..panel.site_count { not will_last(panel, rules, @pair, younger) }

  width = rules.width
  var window = next, mismatches = Int(@mismatches)
  loop {
    invariant Int(@start).ceil_div(width) < window <= next
    invariant mismatches == misses(panel, width, @pair, @start, window)
      and mismatches <= @mismatches
    invariant window == next
      or (not is_same_window(panel, width, @pair, window) and mismatches <= rules.max_mismatches)

    window -= 1
    end = panel.agreement_end(@pair, window * width)
    proof one_missed(panel, width, @pair, @start, window)
    if end >= (window + 1) * width {
      prove end < (window + 2) * width
      proof ends_for_good(panel, rules, @pair, @start, end, next)
      if end - @start < rules.min_length { return none }
      segment = Segment { pair: @pair, start: @start, end, mismatches }
      proof exact_segment(panel, rules, segment)
      return segment
    }

    prove not is_same_window(panel, width, @pair, window)
    mismatches -= 1
  }
}
