// Finds the shared segments of a panel, from left to right, on all cores.
//
// Each step either takes a batch of windows that has been sifted for the few matches that are worth
// a run, or groups a few windows, and gives every match one. Either way the pairs are shared out by
// their first sample. A thread only edits its own item, so the result is the same on every run.
part proofs/search

import parallel
import ./buckets { Buckets, begin_of, is_bucketed, joined }
import ./budget { Meter }
import ./crowds { all_seeded }
import ./found { Found, are_apart, are_sound, is_hit }
import ./groups { Groups }
import ./leads { Lead, all_sound_leads, are_in_order, are_seeded, are_sound_leads, has_lead }
import ./ledger { Ledger, Report, all_of }
import ./panel { Lookback, Panel, Site }
import ./rules { Rules, Segment }
import ./run_table { RunTable, is_history, nothing_to_seed }
import ./sieve { Batch }
import ./sifter { Limits, Sifted, Sifter, are_enough, is_ahead }

// This many windows are grouped side by side, where they aren't sifted.
const windows_together = 4

// Low samples are first in more pairs, so it takes many shards to keep the cores evenly busy.
const shard_samples = 256

// Grouping fewer words than this isn't worth another thread.
const min_words_per_thread = 4096

// Nor is reporting fewer segments than this.
const min_segments_per_thread = 4096

type Window { groups: Groups = Groups.new(), lookback: Lookback = Lookback.new() }

type Shard {
  table: RunTable,

  // The table's size after each window of the last step that wasn't sifted.
  sizes: [Size; windows_together] = [0; windows_together],

  // The work that it did in the last batch that was sifted.
  steps: Int = 0,
}

type Search {
  rules: Rules,
  sifter: Sifter?,  // with none, every match gets a run
  shards: List<Shard>,
  windows: List<Window> = List.filled(windows_together, Window {}),
  peak_runs: Size = 0,
  from: Site = 0,  // the next window

  // Whether a match that began before `from` may still be without a run that it needs.
  is_fresh: Bool = false,
}

// It has the pairs whose first sample is in the part with this number.
spec fn Shard.is_number(self, panel: Panel, index: Int) -> Bool {
  @table.low == index * shard_samples
    and @table.high == min((index + 1) * shard_samples, panel.sample_count())
}

// They have the same pairs as before, and no more has been taken from them.
spec fn follow(shards: [Shard], before: [Shard]) -> Bool {
  shards.size == before.size
    and every index, shard in shards { shard.table.follows(before[index].table) }
}

// The entries are what has been taken from the shards, and no two share a site.
spec fn is_ledger_of(entries: [Found], shards: [Shard]) -> Bool {
  are_apart(entries)
    and (every shard in shards {
      every it in shard.table.taken { entries.has(it) }
    })
    and every it in entries {
      it.pair.first / shard_samples < shards.size
        and shards[it.pair.first / shard_samples].table.taken.has(it)
    }
}

// Each of its pairs' stretches that qualifies is held, or has a seed that's still to come. If its
// match is already under way, only a fresh batch would look for it.
spec fn is_complete(
  table: RunTable,
  panel: Panel,
  rules: Rules,
  next: Int,
  is_fresh: Bool,
) -> Bool {
  opaque

  every wanted: Segment {
    if wanted.qualifies(panel, rules) and table.low <= wanted.pair.first < table.high {
      table.holds(wanted, panel, rules, next)
        or (is_ahead(wanted, panel, rules, next)
          and (is_fresh or wanted.start.ceil_div(rules.width) >= next))
    }
  }
}

spec fn are_ready(shards: [Shard], panel: Panel, rules: Rules, next: Int, is_fresh: Bool) -> Bool {
  every index, shard in shards {
    shard.is_number(panel, index)
      and shard.table.is_sound(panel, rules, next)
      and is_complete(shard.table, panel, rules, next, is_fresh)
  }
}

spec fn Search.is_sound(self, panel: Panel) -> Bool {
  (if @sifter is some(sifter) { sifter.rules() == @rules })
    and are_ready(@shards, panel, @rules, @from, @is_fresh)
}

// Passes the segments on soon after they have ended, so that they needn't be kept.
//
// With `count_runs`, every match gets a run, and it returns the most that were alive at once.
// Otherwise it leaves out those that it can see will be too short, wherever that's quicker.
pub fn find_segments<E>(
  panel: Panel,
  rules: Rules,
  count_runs: Bool,
  pass_on: nonblocking fn(take Report) fails E,
  limits: Limits = Limits {},
) -> Size? {
  claim Ledger.new.calls.size <= 1
  claim before Ledger.enter(_, _, of, under) { identical(of, panel) and under == rules }
  claim before Ledger.close(_, of, under) { identical(of, panel) and under == rules }
  claim if succeeds { Ledger.close called }

  var ledger = Ledger.new()
  var search = Search {
    rules,
    sifter: if count_runs { none } else { Sifter(panel, rules, limits) },
    shards: new_shards(panel.sample_count()),
  }

  // Sites after the last whole window are too few to be evidence, and only affect endpoints.
  window_count = panel.site_count / rules.width
  if panel.sample_count() < 2 { search.from = window_count }
  proof complete_at_first(search.shards, panel, rules, search.from)
  while search.from < window_count {
    invariant search.is_sound(panel) and search.rules == rules and search.from <= window_count
    invariant is_ledger_of(ledger.entries, search.shards)

    spec before = search.shards
    report = take_report(edit search.shards, edit ledger, panel, rules, search.from)
    proof still_complete(before, search.shards, panel, rules, search.from, search.is_fresh)
    if report.size() < min_segments_per_thread {
      pass_on(report)
      search.step(panel, window_count)
    } else {
      var waiting: Report? = report
      _ = parallel.both_complete(
        () => pass_on(waiting.take() else panic("this runs once")),
        () => search.step(panel, window_count),
      )
    }
  }

  pass_on(search.finish(ledger, panel))
  if count_runs { search.peak_runs } else { none }
}

// Takes the tables through the next windows, which are sifted if they can be.
fn Search.step(edit self, panel: Panel, window_count: Site) {
  proved require @is_sound(panel), @from <= window_count
  proved require window_count == panel.site_count / @rules.width
  claim follow(@shards, old @shards)
  claim @is_sound(panel) and @rules == old @rules and @from <= window_count

  if edit @sifter is some(sifter)
      and sifter.sift(panel, @from, @is_fresh, live_runs(@shards)) is some(sifted) {
    (@from, @is_fresh) = (sifted.batch.until, sifted.is_next_fresh)
    advance_all(edit @shards, sifted, panel, @rules)
    sifter.note_advanced(@shards.sum(shard => shard.steps))
  } else {
    @seed_all(panel, min(@from + windows_together, window_count))
  }
}

fn live_runs(shards: [Shard]) -> Size { shards.sum(shard => shard.table.size()) }

// Takes each table through the batch with its own share of the leads.
fn advance_all(edit shards: [Shard], take sifted: Sifted, panel: Panel, rules: Rules) {
  proved require sifted.is_sound(panel, rules)
  proved require are_ready(shards, panel, rules, sifted.batch.from, sifted.batch.is_fresh)
  claim follow(shards, old shards)
  claim are_ready(shards, panel, rules, (old sifted).batch.until, (old sifted).is_next_fresh)

  Sifted { batch, lists, is_next_fresh } = take sifted
  spec given = lists
  by_shard = share_out(lists, shards.size)
  shards.parallel_each((index, edit shard) => {
    leads = leads_for(by_shard, index)
    proof own_share(given, by_shard, leads, index, panel, rules, batch)
    spec before = shard.table
    var meter = Meter()
    shard.table.advance(panel, rules, batch.from, batch.until, leads, edit meter)
    shard.steps = meter.steps
    proof complete_by_leads(before, shard.table, given, leads, panel, rules, batch, is_next_fresh)
  })
}

inline fn shard_of(lead: Lead) -> Int { lead.pair.first / shard_samples }

spec fn is_shared_out(sorted: Buckets<Lead>, shard_count: Int) -> Bool {
  sorted.ends.size == shard_count and is_bucketed(sorted.items, sorted.ends, lead => shard_of(lead))
}

// Sorts each list by shard, and frees it as soon as that's done.
fn share_out(take lists: List<List<Lead>>, shard_count: Size) -> List<Buckets<Lead>> {
  claim result.size == (old lists).size
  claim every i, sorted in result {
    is_permutation(sorted.items, (old lists)[i]) and is_shared_out(sorted, shard_count)
  }

  var by_shard = List.filled(lists.size, Buckets.empty<Lead>())
  parallel.each_index(lists.size, i => {
    by_shard[i] = sorted_by_shard(lists[i].take(), shard_count)
  })

  by_shard
}

fn sorted_by_shard(leads: [Lead], shard_count: Size) -> Buckets<Lead> {
  claim is_permutation(result.items, leads) and is_shared_out(result, shard_count)

  buckets.sort_into([leads], shard_count, lead => shard_of(lead))
}

// Returns one shard's leads in order of pair, and then of start.
fn leads_for(by_shard: [Buckets<Lead>], index: Size) -> List<Lead> {
  proved require every sorted in by_shard {
    index < sorted.ends.size and is_shared_out(sorted, sorted.ends.size)
  }

  claim every lead in result {
    shard_of(lead) == index and any sorted in by_shard { sorted.items.has(lead) }
  }

  claim every sorted in by_shard {
    every lead in sorted.items {
      if shard_of(lead) == index { result.has(lead) }
    }
  }

  claim are_in_order(result)

  lists = by_shard.map(it => it.with_key(index))

  sorted_leads(lists, index)
}

fn sorted_leads(lists: [[Lead]], index: Size) -> List<Lead> {
  proved require every leads in lists {
    every lead in leads { shard_of(lead) == index }
  }

  claim is_permutation(result, joined(lists)) and are_in_order(result)

  if lists.all(leads => leads.is_empty()) { return [] }
  low = index * shard_samples
  var sorted = buckets.sort_into(lists, shard_samples, lead => lead.pair.first - low)
  for first in 0..shard_samples {
    invariant sorted.ends.size == shard_samples
      and is_bucketed(sorted.items, sorted.ends, lead => lead.pair.first - low)
    invariant are_in_order(sorted.items[..begin_of(sorted.ends, first)])

    sorted.with_key(first).sort_with((a, b) => second_then_start(a) < second_then_start(b))
  }

  take sorted.items
}

inline fn second_then_start(lead: Lead) -> u64 {
  claim result == lead.pair.second * (1 << 32) + lead.start

  (u64(lead.pair.second) << 32) | u64(lead.start)
}

// Goes on to the window `until`, a window at a time, with a run for every match.
fn Search.seed_all(edit self, panel: Panel, until: Site) {
  proved require @is_sound(panel)
  claim follow(@shards, old @shards)
  claim @is_sound(panel) and @rules == old @rules and @from == until

  (rules, from) = (@rules, @from)
  edit windows = @windows[..until - from]
  per_thread = min_words_per_thread.ceil_div(panel.sample_count())
  windows.parallel_chunks(per_thread, (first, edit part) => {
    for i, edit window in part {
      invariant every done in 0..i { part[done].is_ready(panel, rules, from + first + done) }

      window.fill(panel, rules, from + first + i)
    }
  })

  prove every i, window in windows { window.is_ready(panel, rules, from + i) }
  proof complete_if_fresh(@shards, panel, rules, from, @is_fresh)
  @shards.parallel_each((_, edit shard) => shard.seed_all(panel, rules, from, windows))
  for i in 0..until - from {
    runs = @shards.sum(shard => shard.sizes[i])
    @peak_runs = max(@peak_runs, runs)
    if edit @sifter is some(sifter) { sifter.note_unsifted(panel.sample_count(), runs) }
  }

  (@from, @is_fresh) = (until, true)
}

fn Shard.seed_all(edit self, panel: Panel, rules: Rules, from: Site, windows: [Window]) {
  proved require @table.is_sound(panel, rules, from),
    every i, window in windows { window.is_ready(panel, rules, from + i) }
  proved require is_complete(@table, panel, rules, from, true)
  claim @table.is_sound(panel, rules, from + windows.size) and @table.follows(old @table)
  claim is_complete(@table, panel, rules, from + windows.size, true)

  for i, window in windows {
    @table.extend(panel, rules, from + i, window.groups.words)
    proof nothing_to_seed(@table, window.groups, panel, rules, from + i)
    if window.groups.has_pairs {
      @table.seed(panel, rules, from + i, window.groups, window.lookback)
    }

    @sizes[i] = @table.size()
  }
}

fn Window.fill(edit self, panel: Panel, rules: Rules, number: Site) {
  claim @is_ready(panel, rules, number)

  start = number * rules.width
  @groups.fill(panel, start, rules.width, rules.max_group)
  if @groups.has_pairs { @lookback.move_to(panel, start) }
}

spec fn Window.is_ready(self, panel: Panel, rules: Rules, number: Int) -> Bool {
  opaque

  @groups.is_of(panel, number * rules.width, (number + 1) * rules.width, rules.max_group)
    and (not @groups.has_pairs
      or (@lookback.is_of(panel) and @lookback.from == number * rules.width))
}

fn new_shards(samples: Size) -> List<Shard> {
  claim result.size == samples.ceil_div(shard_samples)
  claim every index, shard in result {
    shard.table.is_unused()
      and shard.table.low == index * shard_samples
      and shard.table.high == min((index + 1) * shard_samples, samples)
  }

  List.filled_by(samples.ceil_div(shard_samples), index => {
    low = index * shard_samples
    Shard { table: RunTable.new(low, min(low + shard_samples, samples)) }
  })
}

// Ends every run, after the last window, and returns the last report.
fn Search.finish(edit self, take ledger: Ledger, panel: Panel) -> Report {
  proved require @is_sound(panel), is_ledger_of(ledger.entries, @shards)
  proved require @from == panel.site_count / @rules.width,
    @shards.size == panel.sample_count().ceil_div(shard_samples)

  (rules, window_count) = (@rules, @from)
  proof complete_if_fresh(@shards, panel, rules, window_count, @is_fresh)
  finish_tables(edit @shards, panel, rules, window_count)
  spec finished = @shards
  report = take_report(edit @shards, edit ledger, panel, rules, window_count)
  proof none_is_missed(ledger.entries, finished, @shards, panel, rules)
  ledger.close(panel, rules)
  report
}

fn finish_tables(edit shards: [Shard], panel: Panel, rules: Rules, window_count: Site) {
  proved require window_count == panel.site_count / rules.width
  proved require every shard in shards {
    shard.table.is_sound(panel, rules, window_count)
      and is_complete(shard.table, panel, rules, window_count, true)
  }

  claim follow(shards, old shards)
  claim every shard in shards {
    shard.table.has_sound_segments(panel, rules) and has_found_all(shard.table, panel, rules)
  }

  shards.parallel_each((_, edit shard) => shard.table.finish(panel, rules, window_count))
}

// Takes the segments that the tables have found since the last report.
fn take_report(
  edit shards: [Shard],
  edit ledger: Ledger,
  panel: Panel,
  rules: Rules,
  next: Site,
) -> Report {
  proved require is_ledger_of(ledger.entries, shards)
  proved require every index, shard in shards {
    shard.is_number(panel, index) and shard.table.has_sound_segments(panel, rules)
  }

  claim is_ledger_of(ledger.entries, shards)
  claim every index, shard in shards {
    is_emptied(shard.table, (old shards)[index].table, panel, rules, next)
  }

  var lists = List<List<Found>>()
  for index, edit shard in shards {
    invariant is_ledger_of(ledger.entries + all_of(lists), shards)
      and are_sound(all_of(lists), panel, rules)

    invariant every left in index..shards.size { identical(shards[left], (old shards)[left]) }
    invariant every done in 0..index {
      is_emptied(shards[done].table, (old shards)[done].table, panel, rules, next)
    }

    spec (before, so_far) = (shards, all_of(lists))
    found = shard.table.take_found(panel, rules, next)
    proof one_more_shard(ledger.entries + so_far, found, before, shards, index, panel, rules)
    spec added = found
    if not found.is_empty() { lists.push(found) }
    prove identical(all_of(lists), so_far + added)
  }

  ledger.enter(lists, panel, rules)
}
