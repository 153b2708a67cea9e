// The rules for a segment, a site at a time. They're what is proved of every one that's reported.
import ./panel { Pair, Panel, Site, Width }

pub data Rules {
  width: Width,
  min_length: Int,       // in sites
  max_mismatches: Size,  // windows, in the whole segment
  max_group: Int,        // a word that more samples share can't start a run
}

// The fewest whole words of a row that a segment can have.
pub fn Rules.whole_words(self) -> Int { (max(@min_length, 63) - 63) / 64 }

// Says whether a window can lie in two words.
pub fn Rules.can_straddle(self) -> Bool { 64 % @width != 0 }

// The pair shares the sites from `start` up to `end`, apart from some in `mismatches` windows.
pub data Segment { pair: Pair, start: Site, end: Site, mismatches: Size }

pub spec fn Segment.is_sound(self, panel: Panel, rules: Rules) -> Bool {
  @is_exact(panel, rules) and has_seed(panel, rules, @pair, @start)
}

// It keeps every rule but the one on crowds.
pub spec fn Segment.is_exact(self, panel: Panel, rules: Rules) -> Bool {
  opaque

  is_pair(panel, @pair)
    and @start < @end
    and @end - @start >= rules.min_length
    and is_exact_start(panel, @pair, @start)
    and is_exact_end(panel, @pair, @end)
    and @mismatches == @mismatching_windows(panel, rules.width)
    and @mismatches <= rules.max_mismatches
}

// The search mustn't miss it: it's sound, and its last whole window matches.
pub spec fn Segment.qualifies(self, panel: Panel, rules: Rules) -> Bool {
  opaque

  last = (@end / rules.width - 1) * rules.width
  @is_sound(panel, rules) and @start <= last and panel.agrees_from(@pair, last, @end)
}

pub spec fn Segment.has_site(self, pair: Pair, site: Int) -> Bool {
  @pair == pair and @start <= site < @end
}

// No site of a pair is in both.
pub spec fn Segment.is_apart_from(self, other: Segment) -> Bool {
  @pair != other.pair or @end <= other.start or other.end <= @start
}

// It has two different samples, and the earlier is first.
pub spec fn is_pair(panel: Panel, pair: Pair) -> Bool {
  pair.first < pair.second < panel.sample_count()
}

pub spec fn is_exact_start(panel: Panel, pair: Pair, start: Int) -> Bool {
  panel.agrees(pair, start) and (start == 0 or not panel.agrees(pair, start - 1))
}

pub spec fn is_exact_end(panel: Panel, pair: Pair, end: Int) -> Bool {
  end <= panel.site_count
    and panel.agrees(pair, end - 1)
    and (end == panel.site_count or not panel.agrees(pair, end))
}

// The number of windows in which the pair differs at one of the segment's sites.
pub spec fn Segment.mismatching_windows(self, panel: Panel, width: Width) -> Int {
  range_list(0, @end / width + 1).count(window => {
    not panel.agrees_from(@pair, max(@start, window * width), min(@end, (window + 1) * width))
  })
}

// A window that isn't crowded started the match.
pub spec fn has_seed(panel: Panel, rules: Rules, pair: Pair, start: Int) -> Bool {
  opaque

  any window in 0..panel.site_count / rules.width { is_seed(panel, rules, pair, start, window) }
}

// The window isn't crowded, and the pair agrees from `start` to its end.
pub spec fn is_seed(panel: Panel, rules: Rules, pair: Pair, start: Int, window: Int) -> Bool {
  start <= window * rules.width
    and panel.agrees_from(pair, start, (window + 1) * rules.width)
    and not is_crowded(panel, rules, pair.first, window)
}

pub spec fn is_crowded(panel: Panel, rules: Rules, sample: Int, window: Int) -> Bool {
  panel.sharers(sample, window * rules.width, (window + 1) * rules.width) > rules.max_group
}

// These rules don't ask so much that twins could be missed. Two long enough chromosomes that are
// the same throughout qualify whole, if they have one window that isn't crowded.
pub proof fn twins_qualify(twins: Segment, panel: Panel, rules: Rules, window: Int) {
  require is_pair(panel, twins.pair), panel.agrees_from(twins.pair, 0, panel.site_count)
  require twins.start == 0, twins.end == panel.site_count, twins.mismatches == 0
  require panel.site_count >= rules.min_length, 0 <= window < panel.site_count / rules.width
  require not is_crowded(panel, rules, twins.pair.first, window)
  claim twins.qualifies(panel, rules)
}
