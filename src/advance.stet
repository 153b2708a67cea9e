// Takes the table through a batch of windows that has been sifted.
//
// The table's runs and the batch's leads are both in order of pair, and then of start. So this
// merges the two lists, and each match in turn stays alive, leaves a segment or is dropped.
part of run_table

// How many runs ahead to prefetch a pair's rows, and how much of them.
const runs_ahead = 4
const words_ahead = 32

// What a match has come to by the end of the batch.
type Outcome = alive(Run) | segment(Found) | too_short

// The table's new lists, as far as they've been merged.
type Merge {
  runs: List<Run>,
  found: List<Found>,

  // The last pair, and the earliest start that's neither a repeat nor inside a segment of its own.
  pair: Pair = Pair { first: 0, second: 0 },
  open_from: Int = 0,

  last_start: ProofOnly<Int> = proof_only(0),
  setting: ProofOnly<Setting>,
}

// Takes the runs through all the windows from `from` up to `until`, as `extend` and `seed` would,
// but starts runs only for these leads.
pub fn RunTable.advance(
  edit self,
  panel: Panel,
  rules: Rules,
  from: Site,
  until: Site,
  leads: [Lead],
  edit meter: Meter,
) {
  proved require @is_sound(panel, rules, from), from <= until
  proved require are_sound_leads(leads, panel, rules, from, until), are_seeded(leads, panel, rules)
  proved require are_in_order(leads), every lead in leads { @low <= lead.pair.first < @high }
  claim @is_sound(panel, rules, until) and @follows(old self)
  claim @keeps(old self, panel, rules, from, until) by {
    carried_are_kept(old self, self, panel, rules, from, until)
  }

  claim every wanted: Segment {
    if wanted.qualifies(panel, rules) and has_lead(leads, wanted) {
      @holds(wanted, panel, rules, until)
    }
  } by {
    carried_lead_is_held(self, leads, wanted, panel, rules, from, until)
  }

  spec setting = Setting { before: self, rules, from, until }

  // The old list won't be kept as scratch space, since the next batch's leads need the memory.
  @spare.clear()
  var merge = Merge { runs: @spare.take(), found: @found.take(), setting: proof_only(setting) }
  var next_run = 0, next_lead = 0
  while next_run < @runs.size or next_lead < leads.size {
    invariant identical(merge.setting, setting) and merge.is_sound(panel)
    invariant merge.has_reached(panel, @runs, next_run, leads, next_lead)

    // A pair's runs began no later than its leads, so they go first.
    if next_lead == leads.size
        or (next_run < @runs.size and order(@runs[next_run].pair) <= order(leads[next_lead].pair)) {
      run = @runs[next_run]
      next_run += 1
      if @runs.get(next_run + runs_ahead) is some(later) { prefetch(later, panel, rules, from) }
      if merge.covers(run.pair, run.start) { continue }
      proof leads_are_younger(run, leads, panel, rules, from, until)
      outcome = run_outcome(run, panel, rules, from, until, edit meter)
      merge.add(panel, run.pair, run.start, outcome)
    } else {
      lead = leads[next_lead]
      next_lead += 1
      if merge.covers(lead.pair, lead.start) { continue }
      proof lead_is_usable(lead, panel, setting)
      merge.add(panel, lead.pair, lead.start, lead_outcome(lead, until))
    }
  }

  (@runs, @found) = (take merge.runs, take merge.found)
  @trim()
}

inline fn prefetch(run: Run, panel: Panel, rules: Rules, window: Site) {
  panel.prefetch_words(run.pair.first, window * rules.width / 64, words_ahead)
  panel.prefetch_words(run.pair.second, window * rules.width / 64, words_ahead)
}

// Follows the run through the batch.
inline fn run_outcome(
  take run: Run,
  panel: Panel,
  rules: Rules,
  from: Site,
  until: Site,
  edit meter: Meter,
) -> Outcome {
  proved require run.is_sound(panel, rules, from), from <= until
  claim result.is_of(old run.pair, old run.start, panel, rules, from, until)

  lapse = run.follow(panel, rules, from, until, edit meter)
  if lapse == until { return :alive(run) }
  segment = run.segment(panel, rules, lapse + 1) else return :too_short
  :segment(Found(segment, lapse))
}

// The sieve has already followed it, and left it out if it was too short.
inline fn lead_outcome(lead: Lead, until: Site) -> Outcome {
  if lead.lapse == until { :alive(lead.run()) } else { :segment(lead.found()) }
}

// Says whether this match repeats the last one, or lies inside its segment.
inline fn Merge.covers(self, pair: Pair, start: Int) -> Bool {
  pair == @pair and start < @open_from
}

// Adds what came of the next match.
inline fn Merge.add(edit self, panel: Panel, pair: Pair, start: u32, outcome: Outcome) {
  proved require @is_sound(panel), @is_before(pair, start), not @covers(pair, start)
  proved require @setting.allows(panel, pair, start, outcome)
  claim identical(@setting, old @setting) and @is_sound(panel)
  claim @pair == pair and @last_start == start and @carries(panel, pair, start)
  claim @carries_all_of(old self, panel)

  spec before = self
  (@pair, @open_from, @last_start) = (pair, start + 1, proof_only(start))
  match outcome {
    :alive(run) => @runs.push(run)
    :segment(it) => {
      @found.push(it)
      @open_from = it.end
    }

    :too_short => {}
  }

  proof one_more_outcome(before, self, panel, outcome)
}
