// The plain version, which compares every pair a site at a time. It shares no code with the search.
import ./panel { Pair }
import ./rules { Rules, Segment }

// What one pair has in common.
pub data Comparison {
  pair: Pair,
  rules: Rules,
  agrees: List<Bool>,   // for each site
  matches: List<Bool>,  // for each whole window
  is_seed: List<Bool>,  // for each whole window: it matches, and isn't crowded
}

pub fn compare_all(chromosomes: [Text], rules: Rules) -> List<Comparison> {
  var comparisons = List<Comparison>()
  for first, a in chromosomes {
    for second, b in chromosomes {
      if second <= first { continue }
      var matches = List<Bool>(), is_seed = List<Bool>()
      for window in 0..a.size / rules.width {
        (from, to) = (window * rules.width, (window + 1) * rules.width)
        is_match = a[from..to] == b[from..to]
        matches.push(is_match)
        is_seed.push(
          is_match and chromosomes.count(c => c[from..to] == a[from..to]) <= rules.max_group
        )
      }

      pair = Pair { first: u32(first), second: u32(second) }
      agrees = List.filled_by(a.size, site => a[site] == b[site])
      comparisons.push(Comparison { pair, rules, agrees, matches, is_seed })
    }
  }

  comparisons
}

// Returns the longest stretch that this window can start, if it qualifies.
pub fn Comparison.stretch_from(self, seed: Int) -> Segment? {
  if not @is_seed[seed] { return none }
  var last = seed, mismatches = 0, passed = 0
  for window in seed..@matches.size {
    if not @matches[window] {
      passed += 1
    } else if passed <= @rules.max_mismatches {
      (last, mismatches) = (window, passed)
    }
  }

  var start = seed * @rules.width, end = (last + 1) * @rules.width
  while start > 0 and @agrees[start - 1] { start -= 1 }
  while end < @agrees.size and @agrees[end] { end += 1 }
  if end - start < @rules.min_length { return none }
  Segment { pair: @pair, start, end, mismatches }
}

pub fn plain_segments(chromosomes: [Text], rules: Rules) -> List<Segment> {
  var segments = List<Segment>()
  for comparison in compare_all(chromosomes, rules) {
    var taken = 0
    for seed in 0..comparison.matches.size {
      if seed * rules.width >= taken and comparison.stretch_from(seed) is some(segment) {
        segments.push(segment)
        taken = segment.end
      }
    }
  }

  segments
}

// What the search must answer: the segments in the order of the output, and the most runs that are
// alive after any window.
pub data Answer { segments: List<Segment>, peak_runs: Int }

type PlainRun { seed: Int, start: Int, mismatches: Int }

// Takes every run of every pair through the windows, one at a time.
pub fn plain_answer(chromosomes: [Text], rules: Rules) -> Answer {
  window_count = (chromosomes.first()?.size else 0) / rules.width
  var lapsed = List.filled(window_count + 1, List<Segment>()), alive = List.filled(window_count, 0)
  for comparison in compare_all(chromosomes, rules) {
    var runs = List<PlainRun>()
    for window in 0..=window_count {
      for edit run in runs {
        run.mismatches += Int(comparison.matches.get(window) == false)
      }

      while runs.first() is some(oldest)
          and (window == window_count or oldest.mismatches > rules.max_mismatches) {
        if comparison.stretch_from(runs.remove(0).seed) is some(segment) {
          lapsed[window].push(segment)
          runs.clear()
        }
      }

      if window == window_count { break }
      if comparison.is_seed[window] {
        var start = window * rules.width
        while start > 0 and comparison.agrees[start - 1] { start -= 1 }
        if not runs.any(run => run.start == start) {
          runs.push(PlainRun { seed: window, start, mismatches: 0 })
        }

        // If the oldest is sure to be reported, the rest lie inside its segment.
        if (window + 1) * rules.width - runs[0].start >= rules.min_length { runs.truncate(1) }
      }

      alive[window] += runs.size
    }
  }

  Answer { segments: lapsed.flatten(), peak_runs: alive.max() else 0 }
}

// Returns the samples that have a whole window, and are crowded in each one.
pub fn plain_hidden(chromosomes: [Text], rules: Rules) -> List<Int> {
  var hidden = List<Int>()
  for sample, own in chromosomes {
    sharers = List.filled_by(own.size / rules.width, window => {
      (from, to) = (window * rules.width, (window + 1) * rules.width)
      chromosomes.count(other => other[from..to] == own[from..to])
    })

    if sharers.min() is some(fewest) and fewest > rules.max_group { hidden.push(sample) }
  }

  hidden
}

pub data PlainPoint { site: Int, millionths: Int }

// Returns thousandths of a centimorgan. With no points, there's no map.
pub fn plain_position(points: [PlainPoint], site: Int) -> Int {
  if points.is_empty() { return site }
  if site <= points[0].site { return points[0].millionths / 1000 }
  for at in 1..points.size {
    (a, b) = (points[at - 1], points[at])
    if site <= b.site {
      weighted = i128(a.millionths) * (b.site - site) + i128(b.millionths) * (site - a.site)
      return Int(weighted / (1000 * (b.site - a.site)))
    }
  }

  points[points.size - 1].millionths / 1000
}

pub fn decimal_text(units: Int, places: Int) -> Text {
  "{units / 10.pow(places)}.{(units % 10.pow(places)).zero_pad(places)}"
}

pub data PlainTract { pair: Pair, start: Int, end: Int, length: Int }

// Has every segment in hand before it joins any. The tracts are in order of pair, and then of
// start.
pub fn plain_tracts(segments: [Segment], max_gap: Int, points: [PlainPoint]) -> List<PlainTract> {
  sorted = segments.sorted_by(it => (it.pair.first, it.pair.second, it.start))
  var tracts = List<PlainTract>(), start = 0
  for at, it in sorted {
    if at == 0 or not are_joined(sorted[at - 1], it, max_gap) { start = it.start }
    if at + 1 == sorted.size or not are_joined(it, sorted[at + 1], max_gap) {
      length = plain_position(points, it.end) - plain_position(points, start)
      tracts.push(PlainTract { pair: it.pair, start, end: it.end, length })
    }
  }

  tracts
}

fn are_joined(earlier: Segment, later: Segment, max_gap: Int) -> Bool {
  earlier.pair == later.pair and later.start - earlier.end <= max_gap
}

// The rows of `relatives`, with spaces between the columns. The minimum is in millionths.
pub fn plain_relatives(tracts: [PlainTract], names: [Text], min_total: Int) -> List<Text> {
  var rows = List<(Int, Int, Int, Text)>()
  for first, a in names {
    for second, b in names {
      own = tracts.filter(it => it.pair.first == first and it.pair.second == second)
      total = own.sum(it => it.length)
      longest = own.map(it => it.length).max() else continue
      if 1000 * total < min_total { continue }
      lengths = "{decimal_text(total, 3)} {decimal_text(longest, 3)}"
      sites = own.sorted_by(it => it.start).map(it => "{it.start}-{it.end}").join(",")
      rows.push((-total, first, second, "{a} {b} {lengths} {own.size} {sites}"))
    }
  }

  rows.sorted().map(row => row.3)
}

// What `--for` prints, picked from the text of all the rows. No row is printed twice.
pub fn plain_match_lists(rows: [Text], names: [Text]) -> List<Text> {
  var picked = List<Text>()
  for name in names {
    for row in rows {
      if row.split(' ').list()[..2].has(name) { picked.push_unique(row) }
    }
  }

  picked
}
