// Why a table never finds a site of a pair twice.
//
// Its history is every segment that it has found. Each of those ends at a difference in a window
// that's past, and a pair has no run that began before there.
part of run_table

spec fn are_live(runs: [Run], panel: Panel, rules: Rules, next: Int, low: Int, high: Int) -> Bool {
  (every run in runs {
    run.is_sound(panel, rules, next) and low <= run.pair.first < high
  })
    and every later in 0..runs.size {
      every at in 0..later { runs[at].is_before(runs[later]) }
    }
}

pub spec fn is_history(history: [Found], panel: Panel, rules: Rules, low: Int, high: Int) -> Bool {
  opaque

  are_sound(history, panel, rules)
    and are_apart(history)
    and every it in history { low <= it.pair.first < high }
}

spec fn are_over(history: [Found], panel: Panel, width: Int, next: Int) -> Bool {
  every it in history { is_over(it, panel, width, next) }
}

// A segment of this pair that began at `start` would be after all those that it has had.
spec fn is_clear(pair: Pair, start: Int, history: [Found]) -> Bool {
  every it in history { it.pair != pair or it.end <= start }
}

spec fn are_clear(runs: [Run], history: [Found]) -> Bool {
  every run in runs { is_clear(run.pair, run.start, history) }
}

pub proof fn unused_is_sound(table: RunTable, panel: Panel, rules: Rules, next: Int) {
  require table.is_unused()
  claim table.is_sound(panel, rules, next)
}

proof fn one_more_found(
  history: [Found],
  it: Found,
  panel: Panel,
  rules: Rules,
  low: Int,
  high: Int,
) {
  require is_history(history, panel, rules, low, high), is_clear(it.pair, it.start, history)
  require it.segment().is_sound(panel, rules), low <= it.pair.first < high
  claim is_history(history + [it], panel, rules, low, high)
}

// A run has all the mismatches of a younger one, so it can't outlive it.
proof fn older_ones_lapsed(
  runs: [Run],
  panel: Panel,
  rules: Rules,
  pair: Pair,
  start: Int,
  next: Int,
) {
  require every run in runs {
    run.is_sound(panel, rules, next) and (run.pair != pair or run.start <= start)
  }

  require misses(panel, rules.width, pair, start, next) > rules.max_mismatches
  claim every run in runs { run.pair != pair }
}

// While it seeds, `merged` has the runs before runs[at], and the new ones among them.
spec fn is_merged(
  merged: [Run],
  runs: [Run],
  at: Int,
  history: [Found],
  panel: Panel,
  rules: Rules,
  next: Int,
  low: Int,
  high: Int,
) -> Bool {
  0 <= at <= runs.size
    and are_live(merged, panel, rules, next, low, high)
    and are_clear(merged, history)
    and (at == runs.size or every run in merged { run.is_before(runs[at]) })
}

proof fn merge_new(
  merged: [Run],
  runs: [Run],
  at: Int,
  new: Run,
  history: [Found],
  panel: Panel,
  rules: Rules,
  next: Int,
  low: Int,
  high: Int,
) {
  require is_merged(merged, runs, at, history, panel, rules, next, low, high),
    are_over(history, panel, rules.width, next)
  require new.is_sound(panel, rules, next),
    low <= new.pair.first < high,
    panel.agrees_from(new.pair, new.start, next * rules.width)
  require every run in merged { run.pair.rank() <= new.pair.rank() }
  require at == runs.size or new.pair.rank() < runs[at].pair.rank()
  claim is_merged(merged + [new], runs, at, history, panel, rules, next, low, high)

  prove every run in merged { run.is_before(new) }
}
