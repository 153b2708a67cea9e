// Why merging a table's runs with a batch's leads keeps it sound, and loses no segment.
part of run_table

// The table as it was, and the batch that it's being taken through. The panel is passed beside it,
// since storing one here would narrow what's proved of every type that has claims.
spec data Setting { before: RunTable, rules: Rules, from: Int, until: Int }

spec fn Setting.earlier(self) -> [Found] { @before.taken + @before.found }

// The match is the table's own, it's after its pair's earlier segments, and this came of it.
spec fn Setting.allows(self, panel: Panel, pair: Pair, start: Int, outcome: Outcome) -> Bool {
  @before.low <= pair.first < @before.high
    and is_clear(pair, start, @earlier())
    and outcome.is_of(pair, start, panel, @rules, @from, @until)
}

spec fn Outcome.is_of(
  self,
  pair: Pair,
  start: Int,
  panel: Panel,
  rules: Rules,
  from: Int,
  until: Int,
) -> Bool {
  match self {
    :alive(run) => run.pair == pair and run.start == start and run.is_sound(panel, rules, until)
    :segment(it) => it.pair == pair
      and it.start == start
      and start < it.end
      and it.segment().is_sound(panel, rules)
      and is_over(it, panel, rules.width, until)
      and misses(panel, rules.width, pair, start, until) > rules.max_mismatches
      and spans(panel, rules.width, pair, it.end, from)
    :too_short => not will_last(panel, rules, pair, start)
  }
}

spec fn Merge.history(self) -> [Found] { @setting.before.taken + @found }

// Its lists would make a sound table at the batch's end. What has been added to them is of pairs
// before the last, or else is that pair's and before the site `open_from`.
spec fn Merge.is_sound(self, panel: Panel) -> Bool {
  Setting { before, rules, until, .. } = @setting
  (history, earlier) = (@history(), @setting.earlier())
  are_live(@runs, panel, rules, until, before.low, before.high)
    and are_clear(@runs, history)
    and is_history(history, panel, rules, before.low, before.high)
    and are_over(history, panel, rules.width, until)
    and earlier.is_prefix_of(history)
    and (every run in @runs {
      run.pair.rank() < @pair.rank() or (run.pair == @pair and run.start < @open_from)
    })
    and (every at, it in history {
      at < earlier.size
        or it.pair.rank() < @pair.rank()
        or (it.pair == @pair and it.end <= @open_from)
    })
    and every start in @last_start..@open_from { @carries(panel, @pair, start) }
}

// If this match will be long enough, it has a run or lies inside a segment.
spec fn Merge.carries(self, panel: Panel, pair: Pair, start: Int) -> Bool {
  is_carried(pair, start, @runs, @history(), panel, @setting.rules, @setting.from)
}

spec fn Merge.carries_all_of(self, before: Merge, panel: Panel) -> Bool {
  every pair: Pair {
    every start in 0..1 << 32 {
      if before.carries(panel, pair, start) { @carries(panel, pair, start) }
    }
  }
}

// The last match that was added isn't after this one.
spec fn Merge.is_before(self, pair: Pair, start: Int) -> Bool {
  @pair.rank() < pair.rank() or (@pair == pair and @last_start <= start)
}

// It carries the runs and the leads before these places, and the rest are still to come.
spec fn Merge.has_reached(
  self,
  panel: Panel,
  runs: [Run],
  next_run: Int,
  leads: [Lead],
  next_lead: Int,
) -> Bool {
  0 <= next_run <= runs.size
    and 0 <= next_lead <= leads.size
    and (every at in 0..next_run { @carries(panel, runs[at].pair, runs[at].start) })
    and (every at in 0..next_lead { @carries(panel, leads[at].pair, leads[at].start) })
    and (every at in next_run..runs.size { @is_before(runs[at].pair, runs[at].start) })
    and every at in next_lead..leads.size { @is_before(leads[at].pair, leads[at].start) }
}

proof fn lead_is_usable(lead: Lead, panel: Panel, setting: Setting) {
  require 0 <= setting.from <= lead.first_mismatch, 0 <= setting.until < 1 << 32
  require lead.is_sound(panel, setting.rules, setting.until),
    has_seed(panel, setting.rules, lead.pair, lead.start)
  require setting.before.low <= lead.pair.first < setting.before.high,
    are_over(setting.earlier(), panel, setting.rules.width, setting.from)
  claim setting.allows(panel, lead.pair, lead.start, lead_outcome(lead, setting.until))
}

proof fn one_more_outcome(before: Merge, merge: Merge, panel: Panel, outcome: Outcome) {
  require before.is_sound(panel), identical(merge.setting, before.setting)
  require before.is_before(merge.pair, merge.last_start),
    not before.covers(merge.pair, merge.last_start),
    before.setting.allows(panel, merge.pair, merge.last_start, outcome)
  require identical(
    merge.runs,
    if outcome is :alive(run) { before.runs + [run] } else { before.runs },
  )
  require identical(
    merge.found,
    if outcome is :segment(it) { before.found + [it] } else { before.found },
  )
  require merge.open_from == if outcome is :segment(it) { it.end } else { merge.last_start + 1 }
  claim merge.is_sound(panel) and merge.carries_all_of(before, panel)

  Setting { rules, until, .. } = before.setting
  if outcome is :segment(it) {
    older_ones_lapsed(before.runs, panel, rules, it.pair, it.start, until)
  }
}
