// Which runs will be long enough to report, and why a run that's dropped wouldn't have been.
part of runs

// A run from `start` could have its last matching window just before `end`, and be long enough.
spec fn reaches(panel: Panel, rules: Rules, pair: Pair, start: Int, end: Int) -> Bool {
  end - start >= rules.min_length
    and start <= (end / rules.width - 1) * rules.width
    and panel.agrees_from(pair, (end / rules.width - 1) * rules.width, end)
    and misses(panel, rules.width, pair, start, end / rules.width) <= rules.max_mismatches
}

pub spec fn will_last(panel: Panel, rules: Rules, pair: Pair, start: Int) -> Bool {
  opaque

  any end in 0..=panel.site_count { reaches(panel, rules, pair, start, end) }
}

// All of the pair's matching windows before `next` are before the site `end`.
pub spec fn spans(panel: Panel, width: Width, pair: Pair, end: Int, next: Int) -> Bool {
  every window in 0..next {
    if is_same_window(panel, width, pair, window) { (window + 1) * width <= end }
  }
}

pub proof fn what_qualifies(wanted: Segment, panel: Panel, rules: Rules) {
  require wanted.qualifies(panel, rules)
  claim wanted.is_exact(panel, rules) and has_seed(panel, rules, wanted.pair, wanted.start)
  claim will_last(panel, rules, wanted.pair, wanted.start)
  claim is_match(
    panel,
    rules.width,
    wanted.pair,
    wanted.start,
    wanted.start.ceil_div(rules.width) + 1,
  )
  claim is_same_window(panel, rules.width, wanted.pair, wanted.start.ceil_div(rules.width))
  claim misses(panel, rules.width, wanted.pair, wanted.start, wanted.end / rules.width)
    <= rules.max_mismatches

  (width, first) = (rules.width, wanted.start.ceil_div(rules.width))
  misses_are_counted(panel, width, wanted, wanted.end / width)
  prove wanted.mismatches == wanted.mismatching_windows(panel, width)
}

pub proof fn too_short_to_last(run: Run, panel: Panel, rules: Rules, window: Int) {
  claim if run.has_lapsed(panel, rules, window)
      and (window + 1) * rules.width - run.start <= rules.min_length {
    not will_last(panel, rules, run.pair, run.start)
  }
}

// If no window matches from `end` up to `next`, where the run is over, it can get no further.
pub proof fn ends_for_good(
  panel: Panel,
  rules: Rules,
  pair: Pair,
  start: Int,
  end: Int,
  next: Int,
) {
  require 0 <= start, 0 <= end, end == panel.site_count or not panel.agrees(pair, end)
  require every later in end / rules.width..next {
    not is_same_window(panel, rules.width, pair, later)
  }

  require next == panel.site_count / rules.width
    or misses(panel, rules.width, pair, start, next) > rules.max_mismatches
  claim spans(panel, rules.width, pair, end, next)
  claim end - start >= rules.min_length or not will_last(panel, rules, pair, start)
  claim end - start >= rules.min_length
    or next != panel.site_count / rules.width
    or every younger in start..panel.site_count { not will_last(panel, rules, pair, younger) }

  prove every other in 0..=panel.site_count {
    if reaches(panel, rules, pair, start, other) { other <= end }
  }
}
