// Why a run's count of mismatching windows is right.
part of runs

pub spec fn is_same_window(panel: Panel, width: Width, pair: Pair, window: Int) -> Bool {
  panel.agrees_from(pair, window * width, (window + 1) * width)
}

// The number of windows before `until` in which the pair differs at some site from `start` on.
pub spec fn misses(panel: Panel, width: Width, pair: Pair, start: Int, until: Int) -> Int {
  opaque

  claim result >= 0

  if until <= 0 { return 0 }
  misses(panel, width, pair, start, until - 1)
    + Int(not panel.agrees_from(pair, max(start, (until - 1) * width), until * width))
}

// The pair agrees from the last window that's wholly before `end` up to `end`, and has this many
// mismatching windows before that.
pub spec fn is_last_match(
  panel: Panel,
  width: Width,
  pair: Pair,
  start: Int,
  end: Int,
  mismatches: Int,
) -> Bool {
  start < end <= panel.site_count
    and panel.agrees(pair, end - 1)
    and panel.agrees_from(pair, end / width * width, end)
    and mismatches == misses(panel, width, pair, start, end / width)
}

pub proof fn one_missed(panel: Panel, width: Width, pair: Pair, start: Int, window: Int) {
  require 0 <= start, start.ceil_div(width) <= window
  claim misses(panel, width, pair, start, window + 1)
    == misses(panel, width, pair, start, window)
      + Int(not is_same_window(panel, width, pair, window))
}

pub proof fn none_missed(panel: Panel, width: Width, pair: Pair, start: Int, until: Int) {
  require 0 <= until, panel.agrees_from(pair, start, until * width)
  claim misses(panel, width, pair, start, until) == 0
}

// What's known after walking from a window to the pair's next difference, or to the window `until`.
pub proof fn agreed_up_to(
  panel: Panel,
  width: Width,
  pair: Pair,
  start: Int,
  window: Int,
  reached: Int,
  until: Int,
) {
  require 0 <= window,
    window * width <= reached <= until * width,
    panel.agrees_from(pair, window * width, reached)
  require reached == until * width or not panel.agrees(pair, reached)
  claim window <= reached / width <= until
    and (reached >= (window + 1) * width) == (window < reached / width)
  claim misses(panel, width, pair, start, reached / width)
    == misses(panel, width, pair, start, window)
  claim panel.agrees_from(pair, reached / width * width, reached)
  claim reached / width == until
    or not (panel.agrees(pair, reached) or is_same_window(panel, width, pair, reached / width))
}

// An earlier start and a later end can only add mismatches.
pub proof fn more_missed(
  panel: Panel,
  width: Width,
  pair: Pair,
  older: Int,
  start: Int,
  until: Int,
  later: Int,
) {
  require older <= start, until <= later
  claim misses(panel, width, pair, start, until) <= misses(panel, width, pair, older, later)
  decreases max(later, 0)

  if later > 0 {
    more_missed(panel, width, pair, older, start, min(until, later - 1), later - 1)
  }
}

pub proof fn misses_are_counted(panel: Panel, width: Width, segment: Segment, until: Int) {
  require 0 <= until, until * width <= segment.end
  claim misses(panel, width, segment.pair, segment.start, until)
    == range_list(0, until).count(window => {
      not panel.agrees_from(
        segment.pair,
        max(segment.start, window * width),
        min(segment.end, (window + 1) * width),
      )
    })

  decreases until

  if until > 0 { misses_are_counted(panel, width, segment, until - 1) }
}

pub proof fn exact_segment(panel: Panel, rules: Rules, segment: Segment) {
  require is_pair(panel, segment.pair), is_exact_start(panel, segment.pair, segment.start)
  require is_last_match(
    panel, rules.width, segment.pair, segment.start, segment.end, segment.mismatches,
  )
  require segment.end == panel.site_count or not panel.agrees(segment.pair, segment.end)
  require segment.end - segment.start >= rules.min_length,
    segment.mismatches <= rules.max_mismatches
  claim segment.is_exact(panel, rules)

  misses_are_counted(panel, rules.width, segment, segment.end / rules.width)
}
