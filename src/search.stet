// Finds the shared segments of a panel, one window at a time, on all cores.
//
// A few windows are grouped side by side. Then for each in turn, the pairs are shared out by their
// first sample. A thread only edits its own item, so the result is the same on every run.
import ./groups { Groups }
import ./panel { Panel, SampleCount, Site }
import ./runs { Rules, RunTable, Segment, are_sound }

const batch_windows = 4

// Low samples are first in more pairs, so it takes many shards to keep the cores evenly busy.
const shard_samples = 256

// Grouping fewer words than this isn't worth another thread.
const min_words_per_thread = 4096

type Shard { table: RunTable, found: List<Segment> = [] }

spec fn all_sound(shards: [Shard], panel: Panel, rules: Rules) -> Bool {
  every shard in shards {
    shard.table.has_exact_starts(panel) and are_sound(shard.found, panel, rules)
  }
}

// Passes each segment to `report` as soon as it has ended, so that they needn't be kept. Returns
// the most runs that were alive at once.
pub fn find_segments<E>(panel: Panel, rules: Rules, report: fn(Segment) fails E) -> Size {
  claim before pass_on(segment, _) { segment.is_sound(panel, rules) }

  samples = panel.sample_count
  if samples < 2 { return 0 }
  var batch = List.filled_by(batch_windows, _ => Groups.new(samples))
  var shards = new_shards(samples), peak_runs: Size = 0

  // Sites after the last whole window are too few to be evidence, and only affect endpoints.
  window_count = panel.site_count / rules.width
  for window in 0..window_count {
    invariant all_sound(shards, panel, rules)

    start = window * rules.width
    if window % batch_windows == 0 {
      group_windows(edit batch[..min(batch_windows, window_count - window)], panel, rules, start)
    }

    groups = batch[window % batch_windows]
    shards.parallel_each((_, edit shard) => {
      shard.table.extend(panel, rules, start, groups.words, edit shard.found)
      shard.table.seed(panel, rules, start, groups)
    })

    peak_runs = max(peak_runs, shards.sum(shard => shard.table.size()))
    for edit shard in shards { shard.flush(report) }
  }

  for edit shard in shards {
    shard.table.finish(panel, rules, window_count * rules.width, edit shard.found)
    shard.flush(report)
  }

  peak_runs
}

fn group_windows(edit batch: [Groups], panel: Panel, rules: Rules, start: Site) {
  batch.parallel_chunks(min_words_per_thread.ceil_div(panel.sample_count), (first, edit part) => {
    for i, edit groups in part {
      groups.fill(panel, start + (first + i) * rules.width, rules.width, rules.max_group)
    }
  })
}

fn new_shards(samples: SampleCount) -> List<Shard> {
  List.filled_by(samples.ceil_div(shard_samples), index => {
    low = index * shard_samples
    Shard { table: RunTable.new(low, min(low + shard_samples, samples)) }
  })
}

fn Shard.flush<E>(edit self, report: fn(Segment) fails E) {
  claim @found.is_empty() and identical(@table, old @table)

  for segment in replace(edit @found, []) { pass_on(segment, report) }
}

// Always call `report` through this, since the claim on find_segments only sees these calls.
fn pass_on<E>(segment: Segment, report: fn(Segment) fails E) { report(segment) }
