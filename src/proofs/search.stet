// Why the segments of different shards and batches share no site.
part of search

proof fn one_more_shard(
  entries: [Found],
  found: [Found],
  before: [Shard],
  shards: [Shard],
  index: Int,
  panel: Panel,
  rules: Rules,
) {
  require is_ledger_of(entries, before), 0 <= index < shards.size, shards.size == before.size
  require every other in 0..shards.size {
    other == index or identical(shards[other], before[other])
  }

  require identical(shards[index].table.taken, before[index].table.taken + found),
    shards[index].is_number(panel, index)
  require is_history(
    shards[index].table.taken,
    panel,
    rules,
    shards[index].table.low,
    shards[index].table.high,
  )
  claim is_ledger_of(entries + found, shards) and are_sound(found, panel, rules)

  (earlier, taken) = (before[index].table.taken, shards[index].table.taken)
  prove every at, it in found {
    taken[earlier.size + at] == it and it.pair.first / shard_samples == index
  }

  prove are_apart(found)
  prove every entry in entries {
    every at, it in found { entry.segment().is_apart_from(it.segment()) }
  } by {
    if entry.pair == it.pair and earlier.find(entry) is some(own) {
      prove taken[own].segment().is_apart_from(taken[earlier.size + at].segment())
    }
  }

  prove are_apart(entries + found)
}
