// The segments that a search has found, as it holds them until they're reported.
import ./panel { Pair, Panel, Site }
import ./rules { Rules, Segment }

// A segment in little space, and the window in which its run lapsed, or else the number of windows.
pub type Found {
  pub readonly pair: Pair,
  pub readonly start: u32,
  pub readonly end: u32,
  mismatches: u32,
  pub readonly lapse: u32,
}

pub Found is Equal

pub fn Found.new(segment: Segment, lapse: Site) -> Found {
  Segment { pair, start, end, mismatches } = segment
  Found { pair, start: u32(start), end: u32(end), mismatches: u32(mismatches), lapse: u32(lapse) }
}

pub fn Found.segment(self) -> Segment {
  Segment { pair: @pair, start: @start, end: @end, mismatches: @mismatches }
}

pub spec fn are_sound(found: [Found], panel: Panel, rules: Rules) -> Bool {
  every it in found { it.segment().is_sound(panel, rules) }
}

pub spec fn are_apart(found: [Found]) -> Bool {
  every later in 0..found.size {
    every at in 0..later { found[at].segment().is_apart_from(found[later].segment()) }
  }
}

pub spec fn is_hit(found: [Found], wanted: Segment) -> Bool {
  any it in found { it.segment().has_site(wanted.pair, wanted.start) }
}

// It ends at a difference before the window `next`.
pub spec fn is_over(it: Found, panel: Panel, width: Int, next: Int) -> Bool {
  it.end < next * width and not panel.agrees(it.pair, it.end)
}
