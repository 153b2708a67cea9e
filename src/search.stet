// Finds the shared segments of a panel, a batch of windows at a time, on all cores.
//
// A batch's windows are grouped side by side. Then the pairs are shared out by their first sample.
// A thread only edits its own item, so the result is the same on every run.
import parallel
import ./buckets
import ./crowds
import ./groups { Groups }
import ./panel { Lookback, Panel, SampleCount, Site }
import ./runs { Found, Rules, RunTable, Segment, are_sound }
import ./sieve { Sieve }

const batch_windows = 4

// Low samples are first in more pairs, so it takes many shards to keep the cores evenly busy.
const shard_samples = 256

// Grouping fewer words than this isn't worth another thread.
const min_words_per_thread = 4096

type Window { groups: Groups, lookback: Lookback }

type Shard {
  table: RunTable,
  found: List<Found> = [],
  sizes: [Size; batch_windows] = [0; batch_windows],  // the table's, after each window of a batch
}

// Passes the segments to `report` as soon as they have ended, so that they needn't be kept.
//
// With `count_runs`, every match gets a run, and it returns the most that were alive at once.
// Otherwise it leaves out those that it can see will be too short, which is far quicker.
pub fn find_segments<E>(
  panel: Panel,
  rules: Rules,
  count_runs: Bool,
  report: fn([Segment]) fails E,
  batch_blocks: Size? = none,
) -> Size? {
  tested claim before pass_on(segments, _) { are_sound(segments, panel, rules) }

  samples = panel.sample_count()
  if samples < 2 {
    return if count_runs { 0 } else { none }
  }

  var batch = List.filled_by(batch_windows, _ => {
    Window { groups: Groups.new(), lookback: Lookback.new() }
  })

  var shards = new_shards(samples), peak_runs: Size = 0
  sieve = if count_runs { none } else { Sieve.for_rules(rules) }

  // Sites after the last whole window are too few to be evidence, and only affect endpoints.
  window_count = panel.site_count / rules.width
  stage = sieve?.windows_in(batch_blocks else usual_batch_blocks(panel, rules)) else window_count
  var from = 0, is_fresh = false
  while from < window_count {
    until = min(from + stage, window_count)
    if sieve is some(given)
        and sift(edit shards, given, panel, rules, from, until, is_fresh) is some(goes_on) {
      is_fresh = goes_on
      pass_on(take_found(edit shards), report)
    } else {
      is_fresh = true
      for window in from..until by batch_windows {
        size = min(batch_windows, until - window)
        peak_runs =
          max(peak_runs, seed_windows(edit shards, edit batch[..size], panel, rules, window))
        pass_on(take_found(edit shards), report)
      }
    }

    from = until
  }

  shards.parallel_each((_, edit shard) => {
    shard.table.finish(panel, rules, window_count * rules.width, edit shard.found)
  })

  pass_on(take_found(edit shards), report)
  if count_runs { peak_runs } else { none }
}

fn usual_batch_blocks(panel: Panel, rules: Rules) -> Size {
  max(16 * max(min(rules.max_mismatches, 1 << 26) / 2, 1), (1 << 16) / max(panel.sample_count(), 1))
}

fn sift(
  edit shards: [Shard],
  sieve: Sieve,
  panel: Panel,
  rules: Rules,
  from: Site,
  until: Site,
  is_fresh: Bool,
) -> Bool? {
  var lists = try sieve.find_leads(panel, from, until, is_fresh)
  goes_on = try crowds.drop_crowded(edit lists, panel, rules, from, until)
  shard_count = shards.size
  by_shard = parallel.map(lists, leads => {
    buckets.sort_into([leads[..]], shard_count, lead => lead.pair.first / shard_samples)
  })

  shards.parallel_each((index, edit shard) => {
    var own = buckets.sort_into(by_shard.map(it => it.with_key(index)), shard_samples, lead => {
      lead.pair.first % shard_samples
    })

    for first in 0..shard_samples {
      own.with_key(first).sort_with(
        (a, b) => (u64(a.pair.second) << 32 | u64(a.start))
          < (u64(b.pair.second) << 32 | u64(b.start))
      )
    }

    shard.table.advance(panel, rules, from, until, own.items, edit shard.found)
  })

  goes_on
}

// Takes the tables through one window for each of `batch`, and returns the most runs in any.
fn seed_windows(
  edit shards: [Shard],
  edit batch: [Window],
  panel: Panel,
  rules: Rules,
  from: Site,
) -> Size {
  batch.parallel_chunks(min_words_per_thread.ceil_div(panel.sample_count()), (first, edit part) => {
    for i, edit window in part {
      start = (from + first + i) * rules.width
      window.groups.fill(panel, start, rules.width, rules.max_group)
      window.lookback.move_to(panel, start)
    }
  })

  shards.parallel_each((_, edit shard) => {
    for i, window in batch {
      shard.table.extend(panel, rules, window.lookback.from, window.groups.words, edit shard.found)
      shard.table.seed(panel, rules, window.groups, window.lookback)
      shard.sizes[i] = shard.table.size()
    }
  })

  var most: Size = 0
  for i in 0..batch.size { most = max(most, shards.sum(shard => shard.sizes[i])) }
  most
}

fn new_shards(samples: SampleCount) -> List<Shard> {
  List.filled_by(samples.ceil_div(shard_samples), index => {
    low = index * shard_samples
    Shard { table: RunTable.new(low, min(low + shard_samples, samples)) }
  })
}

// Returns the segments in the order that their runs lapsed, and then by pair.
fn take_found(edit shards: [Shard]) -> List<Segment> {
  var found = List<Found>()
  for edit shard in shards { found.append(shard.found.take()) }
  found.sort_by_int(it => it.lapse)
  found.map(it => it.segment)
}

// Always call `report` through this, since the claim on find_segments only sees these calls.
fn pass_on<E>(segments: [Segment], report: fn([Segment]) fails E) { report(segments) }
