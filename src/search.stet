// Finds the shared segments of a panel, a batch of windows at a time, on all cores.
//
// A batch's windows are grouped side by side. Then the pairs are shared out by their first sample.
// A thread only edits its own item, so the result is the same on every run.
import ./groups { Groups }
import ./panel { Lookback, Panel, SampleCount, Site }
import ./runs { Found, Rules, RunTable, Segment, are_sound }

const batch_windows = 4

// Low samples are first in more pairs, so it takes many shards to keep the cores evenly busy.
const shard_samples = 256

// Grouping fewer words than this isn't worth another thread.
const min_words_per_thread = 4096

type Window { groups: Groups, lookback: Lookback }

type Shard {
  table: RunTable,
  found: List<Found> = [],
  sizes: [Size; batch_windows] = [0; batch_windows],  // the table's, after each window of a batch
}

// Passes the segments to `report` as soon as they have ended, so that they needn't be kept. Returns
// the most runs that were alive at once.
pub fn find_segments<E>(panel: Panel, rules: Rules, report: fn([Segment]) fails E) -> Size {
  tested claim before pass_on(segments, _) { are_sound(segments, panel, rules) }

  samples = panel.sample_count()
  if samples < 2 { return 0 }
  var batch = List.filled_by(batch_windows, _ => Window {
    groups: Groups.new(samples),
    lookback: Lookback.new(),
  })

  var shards = new_shards(samples), peak_runs: Size = 0

  // Sites after the last whole window are too few to be evidence, and only affect endpoints.
  window_count = panel.site_count / rules.width
  for from in 0..window_count by batch_windows {
    size = min(batch_windows, window_count - from)
    peak_runs = max(peak_runs, seed_windows(edit shards, edit batch[..size], panel, rules, from))
    pass_on(take_found(edit shards), report)
  }

  shards.parallel_each((_, edit shard) => {
    shard.table.finish(panel, rules, window_count * rules.width, edit shard.found)
  })

  pass_on(take_found(edit shards), report)
  peak_runs
}

// Takes the tables through one window for each of `batch`, and returns the most runs in any.
fn seed_windows(
  edit shards: [Shard],
  edit batch: [Window],
  panel: Panel,
  rules: Rules,
  from: Site,
) -> Size {
  batch.parallel_chunks(min_words_per_thread.ceil_div(panel.sample_count()), (first, edit part) => {
    for i, edit window in part {
      start = (from + first + i) * rules.width
      window.groups.fill(panel, start, rules.width, rules.max_group)
      window.lookback.move_to(panel, start)
    }
  })

  shards.parallel_each((_, edit shard) => {
    for i, window in batch {
      shard.table.extend(panel, rules, window.lookback.from, window.groups.words, edit shard.found)
      shard.table.seed(panel, rules, window.groups, window.lookback)
      shard.sizes[i] = shard.table.size()
    }
  })

  var most: Size = 0
  for i in 0..batch.size { most = max(most, shards.sum(shard => shard.sizes[i])) }
  most
}

fn new_shards(samples: SampleCount) -> List<Shard> {
  List.filled_by(samples.ceil_div(shard_samples), index => {
    low = index * shard_samples
    Shard { table: RunTable.new(low, min(low + shard_samples, samples)) }
  })
}

// Returns the segments in the order that their runs lapsed, and then by pair.
fn take_found(edit shards: [Shard]) -> List<Segment> {
  var found = List<Found>()
  for edit shard in shards { found.append(shard.found.take()) }
  found.sort_by_int(it => it.lapse)
  found.map(it => it.segment)
}

// Always call `report` through this, since the claim on find_segments only sees these calls.
fn pass_on<E>(segments: [Segment], report: fn([Segment]) fails E) { report(segments) }
