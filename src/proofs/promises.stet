// Why a table loses no segment that it has a run for.
//
// A run that will be long enough is carried from each step to the next, either as a run or inside a
// segment that the table has found.
part of run_table

spec fn is_promised(runs: [Run], wanted: Segment, panel: Panel, rules: Rules) -> Bool {
  any run in runs {
    run.pair == wanted.pair
      and run.start <= wanted.start
      and will_last(panel, rules, run.pair, run.start)
  }
}

spec fn is_carried(
  pair: Pair,
  start: Int,
  runs: [Run],
  history: [Found],
  panel: Panel,
  rules: Rules,
  next: Int,
) -> Bool {
  opaque

  not will_last(panel, rules, pair, start)
    or (any run in runs { run.pair == pair and run.start == start })
    or any it in history {
      it.segment().has_site(pair, start) and spans(panel, rules.width, pair, it.end, next)
    }
}

// The first `count` of `before` are.
spec fn are_carried(
  before: [Run],
  count: Int,
  runs: [Run],
  history: [Found],
  panel: Panel,
  rules: Rules,
  next: Int,
) -> Bool {
  count <= before.size and every at in 0..count {
    is_carried(before[at].pair, before[at].start, runs, history, panel, rules, next)
  }
}

proof fn inside_are_carried(
  before: [Run],
  own: Int,
  at: Int,
  runs: [Run],
  history: [Found],
  it: Found,
  panel: Panel,
  rules: Rules,
  window: Int,
) {
  require 0 <= own < at <= before.size, spans(panel, rules.width, it.pair, it.end, window + 1)
  require every inside in own..at {
    before[inside].pair == it.pair
      and it.start <= before[inside].start
      and before[inside].is_sound(panel, rules, window)
  }

  claim every inside in own..at {
    is_carried(
      before[inside].pair,
      before[inside].start,
      runs,
      history + [it],
      panel,
      rules,
      window,
    )
  }
}

proof fn younger_are_carried(
  runs: [Run],
  at: Int,
  history: [Found],
  it: Found,
  panel: Panel,
  rules: Rules,
  next: Int,
) {
  require 0 <= at < runs.size, spans(panel, rules.width, it.pair, it.end, next)
  require every run in runs {
    run.is_sound(panel, rules, next) and (run.pair != it.pair or it.start <= run.start)
  }

  claim every run in runs {
    if run.pair == it.pair {
      is_carried(run.pair, run.start, [], history + [it], panel, rules, next)
    }
  }
}

proof fn carried_is_kept(
  before: RunTable,
  runs: [Run],
  history: [Found],
  wanted: Segment,
  panel: Panel,
  rules: Rules,
  next: Int,
) {
  require before.holds(wanted, panel, rules, next),
    (before.taken + before.found).is_prefix_of(history)
  require are_carried(before.runs, before.runs.size, runs, history, panel, rules, next)
  claim is_hit(history, wanted) or is_promised(runs, wanted, panel, rules)

  what_qualifies(wanted, panel, rules)
}

proof fn carried_are_kept(
  before: RunTable,
  table: RunTable,
  panel: Panel,
  rules: Rules,
  from: Int,
  until: Int,
) {
  require (before.taken + before.found).is_prefix_of(table.taken + table.found), from <= until
  require are_carried(
    before.runs,
    before.runs.size,
    table.runs,
    table.taken + table.found,
    panel,
    rules,
    from,
  )
  claim table.keeps(before, panel, rules, from, until)

  prove every wanted: Segment {
    if before.holds(wanted, panel, rules, from) { table.holds(wanted, panel, rules, until) }
  } by {
    carried_is_kept(before, table.runs, table.taken + table.found, wanted, panel, rules, from)
  }
}

proof fn carried_are_hit(
  before: RunTable,
  history: [Found],
  panel: Panel,
  rules: Rules,
  next: Int,
) {
  require (before.taken + before.found).is_prefix_of(history),
    are_carried(before.runs, before.runs.size, [], history, panel, rules, next)
  claim every wanted: Segment {
    if before.holds(wanted, panel, rules, next) { is_hit(history, wanted) }
  } by {
    carried_is_kept(before, [], history, wanted, panel, rules, next)
  }
}

proof fn carried_lead_is_held(
  table: RunTable,
  leads: [Lead],
  wanted: Segment,
  panel: Panel,
  rules: Rules,
  from: Site,
  until: Site,
) {
  require are_sound_leads(leads, panel, rules, from, until),
    wanted.qualifies(panel, rules),
    has_lead(leads, wanted)
  require every lead in leads {
    is_carried(lead.pair, lead.start, table.runs, table.taken + table.found, panel, rules, from)
  }

  claim table.holds(wanted, panel, rules, until)

  what_qualifies(wanted, panel, rules)
}

// A run begins after a difference, so a match that goes on from there can't have begun earlier.
proof fn began_no_later(run: Run, start: Int, panel: Panel, rules: Rules, next: Int) {
  require run.is_sound(panel, rules, next),
    0 <= start,
    panel.agrees_from(run.pair, start, next * rules.width)
  claim run.start <= start
}

proof fn leads_are_younger(
  run: Run,
  leads: [Lead],
  panel: Panel,
  rules: Rules,
  from: Site,
  until: Site,
) {
  require run.is_sound(panel, rules, from), are_sound_leads(leads, panel, rules, from, until)
  claim every lead in leads {
    if lead.pair == run.pair { run.start <= lead.start }
  }
}

// The pair has a run that began with its match in this window, or one that will be long enough.
spec fn is_started(runs: [Run], pair: Pair, panel: Panel, rules: Rules, window: Int) -> Bool {
  opaque

  any run in runs {
    run.pair == pair
      and (panel.agrees_from(pair, run.start, (window + 1) * rules.width)
        or will_last(panel, rules, pair, run.start))
  }
}

// That's so of each pair that this window can start, from the sample `low` up to this rank.
spec fn are_started(
  runs: [Run],
  panel: Panel,
  rules: Rules,
  window: Int,
  low: Int,
  rank: Int,
) -> Bool {
  every pair: Pair {
    if is_pair(panel, pair)
        and low <= pair.first
        and pair.rank() < rank
        and is_same_window(panel, rules.width, pair, window)
        and not is_crowded(panel, rules, pair.first, window) {
      is_started(runs, pair, panel, rules, window)
    }
  }
}

// If the run will be long enough, so will one of these that's at least as old.
spec fn stands_for(merged: [Run], run: Run, panel: Panel, rules: Rules) -> Bool {
  not will_last(panel, rules, run.pair, run.start) or any older in merged {
    older.pair == run.pair
      and older.start <= run.start
      and will_last(panel, rules, older.pair, older.start)
  }
}

// That's so of the first `count` of `runs`.
spec fn has_first(merged: [Run], runs: [Run], count: Int, panel: Panel, rules: Rules) -> Bool {
  opaque

  count <= runs.size and every at in 0..count { stands_for(merged, runs[at], panel, rules) }
}

// The next run is either kept, or covered by the last that was.
proof fn has_next(
  merged: [Run],
  runs: [Run],
  at: Int,
  pair: Pair,
  panel: Panel,
  rules: Rules,
  window: Site,
) {
  require has_first(merged, runs, at, panel, rules), 0 <= at < runs.size
  require is_same_window(panel, rules.width, pair, window), window < panel.site_count / rules.width
  require runs[at].is_sound(panel, rules, window + 1), runs[at].pair.rank() <= pair.rank()
  require every run in merged {
    run.is_sound(panel, rules, window + 1) and run.is_before(runs[at])
  }

  claim has_first(merged + [runs[at]], runs, at + 1, panel, rules)
  claim if merged.last() is some(older) and older.covers(pair, rules, (window + 1) * rules.width) {
    has_first(merged, runs, at + 1, panel, rules)
  }

  if merged.last() is some(older) and older.covers(pair, rules, (window + 1) * rules.width) {
    if older.mismatches == 0 { no_misses(panel, rules.width, pair, older.start, window + 1) }
  }
}

proof fn still_started(runs: [Run], more: [Run], panel: Panel, rules: Rules, window: Int) {
  require runs.is_prefix_of(more)
  claim every pair: Pair {
    if is_started(runs, pair, panel, rules, window) { is_started(more, pair, panel, rules, window) }
  }
}

proof fn no_misses(panel: Panel, width: Width, pair: Pair, start: Int, until: Int) {
  require 0 <= start, misses(panel, width, pair, start, until) == 0
  claim panel.agrees_from(pair, start, until * width)
  decreases max(until, 0)

  if until > 0 { no_misses(panel, width, pair, start, until - 1) }
}

proof fn youngest_will_do(runs: [Run], pair: Pair, panel: Panel, rules: Rules, window: Site) {
  require is_same_window(panel, rules.width, pair, window), window < panel.site_count / rules.width
  require runs.size > 0,
    runs[runs.size - 1].pair == pair,
    runs[runs.size - 1].is_sound(panel, rules, window + 1)
  require runs[runs.size - 1].mismatches == 0
    or (window + 1) * rules.width - runs[runs.size - 1].start >= rules.min_length
  claim is_started(runs, pair, panel, rules, window)

  (run, end) = (runs[runs.size - 1], (window + 1) * rules.width)
  if run.mismatches == 0 { no_misses(panel, rules.width, pair, run.start, window + 1) }
}

proof fn more_runs_keep(before: RunTable, table: RunTable, panel: Panel, rules: Rules, next: Int) {
  require identical(before.taken + before.found, table.taken + table.found),
    has_first(table.runs, before.runs, before.runs.size, panel, rules)
  claim table.keeps(before, panel, rules, next, next)
}

proof fn started_are_held(table: RunTable, panel: Panel, rules: Rules, window: Site) {
  require table.is_sound(panel, rules, window + 1),
    table.high <= table.low
      or are_started(table.runs, panel, rules, window, table.low, table.high * (1 << 32))
  claim table.has_seeded(panel, rules, window)

  prove every wanted: Segment {
    if wanted.qualifies(panel, rules)
        and table.low <= wanted.pair.first < table.high
        and is_seed(panel, rules, wanted.pair, wanted.start, window) {
      table.holds(wanted, panel, rules, window + 1)
    }
  } by {
    what_qualifies(wanted, panel, rules)
    prove is_started(table.runs, wanted.pair, panel, rules, window)
    prove every run in table.runs {
      if run.pair == wanted.pair { run.start <= wanted.start }
    } by {
      began_no_later(run, wanted.start, panel, rules, window + 1)
    }
  }
}

// With no pairs in a window's groups, it has nothing to start.
pub proof fn nothing_to_seed(
  table: RunTable,
  groups: Groups,
  panel: Panel,
  rules: Rules,
  window: Site,
) {
  require groups.is_of(panel, window * rules.width, (window + 1) * rules.width, rules.max_group)
  claim groups.has_pairs or table.has_seeded(panel, rules, window)

  if not groups.has_pairs {
    prove every wanted: Segment {
      if wanted.qualifies(panel, rules) {
        not is_seed(panel, rules, wanted.pair, wanted.start, window)
      }
    } by {
      what_groups_say(
        groups,
        panel,
        window * rules.width,
        (window + 1) * rules.width,
        rules.max_group,
        wanted.pair.first,
      )
    }
  }
}
