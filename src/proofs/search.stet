// Why the segments of different shards and batches share no site, and why none is missed.
part of search

proof fn one_more_shard(
  entries: [Found],
  found: [Found],
  before: [Shard],
  shards: [Shard],
  index: Int,
  panel: Panel,
  rules: Rules,
) {
  require is_ledger_of(entries, before), 0 <= index < shards.size, shards.size == before.size
  require every other in 0..shards.size {
    other == index or identical(shards[other], before[other])
  }

  require identical(shards[index].table.taken, before[index].table.taken + found),
    shards[index].is_number(panel, index)
  require is_history(
    shards[index].table.taken,
    panel,
    rules,
    shards[index].table.low,
    shards[index].table.high,
  )
  claim is_ledger_of(entries + found, shards) and are_sound(found, panel, rules)
}

// It's `before`, but with all of its segments taken.
spec fn is_emptied(
  table: RunTable,
  before: RunTable,
  panel: Panel,
  rules: Rules,
  next: Int,
) -> Bool {
  table.low == before.low
    and table.high == before.high
    and identical(table.taken, before.taken + before.untaken())
    and table.keeps(before, panel, rules, next, next)
    and (table.is_sound(panel, rules, next) or not before.is_sound(panel, rules, next))
}

spec fn has_found_all(table: RunTable, panel: Panel, rules: Rules) -> Bool {
  opaque

  every wanted: Segment {
    if wanted.qualifies(panel, rules) and table.low <= wanted.pair.first < table.high {
      is_hit(table.taken + table.untaken(), wanted)
    }
  }
}

proof fn complete_at_first(shards: [Shard], panel: Panel, rules: Rules, next: Int) {
  require next == 0 or panel.sample_count() < 2
  claim every shard in shards { is_complete(shard.table, panel, rules, next, false) }
}

proof fn complete_if_fresh(shards: [Shard], panel: Panel, rules: Rules, next: Int, is_fresh: Bool) {
  require are_ready(shards, panel, rules, next, is_fresh)
  claim are_ready(shards, panel, rules, next, true)
}

proof fn still_complete(
  before: [Shard],
  shards: [Shard],
  panel: Panel,
  rules: Rules,
  next: Int,
  is_fresh: Bool,
) {
  require are_ready(before, panel, rules, next, is_fresh), shards.size == before.size
  require every index, shard in shards {
    is_emptied(shard.table, before[index].table, panel, rules, next)
  }

  claim are_ready(shards, panel, rules, next, is_fresh)
}

proof fn own_share(
  lists: [List<Lead>],
  by_shard: [Buckets<Lead>],
  leads: [Lead],
  index: Int,
  panel: Panel,
  rules: Rules,
  batch: Batch,
) {
  require all_sound_leads(lists, panel, rules, batch.from, batch.until),
    all_seeded(lists, panel, rules)
  require by_shard.size == lists.size,
    every i, sorted in by_shard { is_permutation(sorted.items, lists[i]) }
  require every lead in leads {
    any sorted in by_shard { sorted.items.has(lead) }
  }

  require every sorted in by_shard {
    every lead in sorted.items {
      if shard_of(lead) == index { leads.has(lead) }
    }
  }

  claim are_sound_leads(leads, panel, rules, batch.from, batch.until)
    and are_seeded(leads, panel, rules)
  claim every lead in leads { lead.pair.first < panel.sample_count() }
  claim every list in lists {
    every lead in list {
      if lead.pair.first / shard_samples == index { leads.has(lead) }
    }
  }
}

proof fn complete_by_leads(
  before: RunTable,
  table: RunTable,
  lists: [List<Lead>],
  leads: [Lead],
  panel: Panel,
  rules: Rules,
  batch: Batch,
  is_fresh: Bool,
) {
  require is_complete(before, panel, rules, batch.from, batch.is_fresh),
    are_enough(lists, panel, rules, batch, is_fresh)
  require table.follows(before),
    table.keeps(before, panel, rules, batch.from, batch.until),
    batch.from < batch.until <= panel.site_count / rules.width
  require every list in lists {
    every lead in list {
      if table.low <= lead.pair.first < table.high { leads.has(lead) }
    }
  }

  require every wanted: Segment {
    if wanted.qualifies(panel, rules) and has_lead(leads, wanted) {
      table.holds(wanted, panel, rules, batch.until)
    }
  }

  claim is_complete(table, panel, rules, batch.until, is_fresh)
}

proof fn none_is_missed(
  entries: [Found],
  before: [Shard],
  shards: [Shard],
  panel: Panel,
  rules: Rules,
) {
  require is_ledger_of(entries, shards),
    shards.size == panel.sample_count().ceil_div(shard_samples),
    before.size == shards.size
  require every index, shard in before {
    shard.is_number(panel, index)
      and has_found_all(shard.table, panel, rules)
      and identical(shards[index].table.taken, shard.table.taken + shard.table.untaken())
  }

  claim every wanted: Segment {
    if wanted.qualifies(panel, rules) { is_hit(entries, wanted) }
  } by {
    index = wanted.pair.first / shard_samples
    prove before[index].is_number(panel, index) and has_found_all(before[index].table, panel, rules)
  }
}
