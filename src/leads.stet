// The matches that the sieve passes on to the table, as they may become segments.
import ./budget { Meter }
import ./found { Found, is_over }
import ./panel { Pair, Panel, Site }
import ./rules { Rules, Segment, has_seed, is_crowded }
import ./runs {
  Run, agreed_up_to, ends_for_good, exact_segment, is_last_match, is_match, is_same_window, misses,
  more_missed, none_missed, will_last,
}

// A new run that has been extended through a batch of windows while its rows were in the cache.
pub type Lead {
  pub readonly pair: Pair,
  pub readonly start: u32,
  pub readonly first_mismatch: u32,  // a window, or else the batch's end

  // The window where it lapses, and its segment's end and mismatches. If `lapse` is the batch's
  // end, the run is still alive, and has this many mismatches so far.
  pub readonly lapse: u32,
  pub readonly end: u32,
  mismatches: u32,
}

pub Lead is Equal

pub spec fn are_sound_leads(
  leads: [Lead],
  panel: Panel,
  rules: Rules,
  from: Site,
  until: Site,
) -> Bool {
  every lead in leads {
    from <= lead.first_mismatch and lead.is_sound(panel, rules, until)
  }
}

pub spec fn has_lead(leads: [Lead], wanted: Segment) -> Bool {
  any lead in leads { lead.pair == wanted.pair and lead.start == wanted.start }
}

pub spec fn are_seeded(leads: [Lead], panel: Panel, rules: Rules) -> Bool {
  every lead in leads { has_seed(panel, rules, lead.pair, lead.start) }
}

// But for crowds, it's a sound run if it's alive at the window `until`, and otherwise it has a
// sound segment.
pub spec fn Lead.is_sound(self, panel: Panel, rules: Rules, until: Site) -> Bool {
  opaque

  is_match(panel, rules.width, @pair, @start, @first_mismatch)
    and @first_mismatch <= @lapse <= until <= panel.site_count / rules.width
    and panel.agrees_from(@pair, @start, @first_mismatch * rules.width)
    and (@first_mismatch == until or not is_same_window(panel, rules.width, @pair, @first_mismatch))
    and if @lapse == until {
      @run().is_alive(panel, rules, until)
    } else {
      @found().segment().is_exact(panel, rules)
        and is_over(@found(), panel, rules.width, until)
        and @first_mismatch * rules.width <= @end
        and misses(panel, rules.width, @pair, @start, until) > rules.max_mismatches
    }
}

pub inline fn Lead.run(self) -> Run { Run { pair: @pair, start: @start, mismatches: @mismatches } }

pub inline fn Lead.found(self) -> Found {
  Found(Segment { pair: @pair, start: @start, end: @end, mismatches: @mismatches }, @lapse)
}

pub spec fn all_sound_leads(
  lists: [List<Lead>],
  panel: Panel,
  rules: Rules,
  from: Site,
  until: Site,
) -> Bool {
  every leads in lists { are_sound_leads(leads, panel, rules, from, until) }
}

// They're in order of pair, and then of start.
pub spec fn are_in_order(leads: [Lead]) -> Bool {
  every later in 0..leads.size {
    every at in 0..later {
      leads[at].pair.rank() < leads[later].pair.rank()
        or (leads[at].pair == leads[later].pair and leads[at].start <= leads[later].start)
    }
  }
}

// Extends a match up to the window `until`. It begins exactly at the site `start`, and has every
// site up to `matched`, including a whole window. Returns none if it lapses before it's long
// enough.
pub inline fn Lead.new(
  panel: Panel,
  rules: Rules,
  pair: Pair,
  start: Site,
  matched: Site,
  until: Site,
  edit meter: Meter,
) -> Lead? {
  proved require is_match(panel, rules.width, pair, start, until),
    panel.agrees_from(pair, start, matched)
  proved require (start.ceil_div(rules.width) + 1) * rules.width <= matched
  claim if result is some(lead) {
    lead.is_sound(panel, rules, until) and min(matched / rules.width, until) <= lead.first_mismatch
  }

  claim if result is some(lead) {
    lead.pair == pair and lead.start == start
  } else {
    not will_last(panel, rules, pair, start)
  }

  (width, limit) = (rules.width, until * rules.width)
  var end = panel.agreement_end_before(pair, min(matched, limit), limit)
  first_mismatch = end / width
  prove panel.agrees_from(pair, start, end) and start.ceil_div(width) < first_mismatch <= until
  proof none_missed(panel, width, pair, start, first_mismatch)

  // `window` is the next that mismatches, and `passed` counts those before it.
  var window = first_mismatch, passed = 0, mismatches = 0
  while window < until and passed < rules.max_mismatches {
    invariant first_mismatch <= end / width <= window <= until
      and mismatches <= passed <= rules.max_mismatches
    invariant passed == misses(panel, width, pair, start, window)
    invariant window == until or not is_same_window(panel, width, pair, window)
    invariant is_last_match(panel, width, pair, start, end, mismatches)
    invariant window == until or not panel.agrees(pair, end)
    invariant every later in end / width..window { not is_same_window(panel, width, pair, later) }

    window += 1
    passed += 1
    reached = panel.agreement_end_before(pair, window * width, limit)
    proof agreed_up_to(panel, width, pair, start, window, reached, until)
    if reached >= (window + 1) * width {
      (end, mismatches, window) = (reached, passed, reached / width)
    }
  }

  meter.add_walk(window * width - min(matched, limit), passed + 1)
  if window < until and end - start < rules.min_length {
    proof ends_for_good(panel, rules, pair, start, end, window + 1)
    return none
  }

  lead = Lead {
    pair,
    start: u32(start),
    first_mismatch: u32(first_mismatch),
    lapse: u32(window),
    end: u32(end),
    mismatches: u32(if window < until { mismatches } else { passed }),
  }

  prove window == until or lead.found().segment().is_exact(panel, rules) by {
    if window < until { exact_segment(panel, rules, lead.found().segment()) }
  }

  prove window == until or misses(panel, width, pair, start, until) > rules.max_mismatches by {
    if window < until {
      more_missed(panel, width, pair, start, start, window + 1, until)
    }
  }

  lead
}

// Says whether a lead that's alive at the window `until` is sure to lapse before it's long enough.
pub inline fn Lead.falls_short(
  self,
  panel: Panel,
  rules: Rules,
  until: Site,
  edit meter: Meter,
) -> Bool {
  proved require @is_sound(panel, rules, until)
  claim not (result and will_last(panel, rules, @pair, @start))

  if @lapse < until { return false }
  if rules.min_length > panel.site_count - @start { return true }
  needed = (@start + rules.min_length) / rules.width
  var run = @run()
  lapse = run.follow(panel, rules, until, needed, edit meter)
  lapse < needed
}

// Any window of a lead's first match is a seed, unless it's crowded.
pub proof fn seed_at(lead: Lead, panel: Panel, rules: Rules, until: Site, window: Int) {
  require lead.is_sound(panel, rules, until),
    lead.start <= window * rules.width,
    window < lead.first_mismatch
  require not is_crowded(panel, rules, lead.pair.first, window)
  claim has_seed(panel, rules, lead.pair, lead.start)
}

pub proof fn has_a_window(lead: Lead, panel: Panel, rules: Rules, until: Site) {
  require lead.is_sound(panel, rules, until)
  claim lead.start <= (lead.first_mismatch - 1) * rules.width
    and lead.pair.first < panel.sample_count()
}
