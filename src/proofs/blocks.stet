// Why two samples with the same block are always in one group of its sharers.
part of blocks

// The band has the hashes of its first `rows` samples, and of the next one's first `done` blocks.
spec fn has_hashes(
  values: [u32],
  blocks: Blocks,
  panel: Panel,
  first: Int,
  count: Int,
  band: Size,
  rows: Int,
  done: Int,
) -> Bool {
  size = rows_in(band, panel.sample_count())
  values.size == count * size and every index in 0..count {
    every i in 0..min(rows + Int(index < done), size) {
      values.get(place_of(index, size, i)) is some(hash)
        and hash == blocks.hash_at(panel, band * band_samples + i, first + index)
    }
  }
}

spec fn place_of(index: Int, size: Int, i: Int) -> Int { index * size + i }

spec fn is_hashed(
  values: [u32],
  blocks: Blocks,
  panel: Panel,
  first: Int,
  count: Int,
  band: Size,
) -> Bool {
  has_hashes(values, blocks, panel, first, count, band, band_samples, 0)
}

proof fn one_more_hash(
  values: [u32],
  blocks: Blocks,
  panel: Panel,
  first: Int,
  count: Int,
  band: Size,
  row: Int,
  done: Int,
  hash: u32,
) {
  require has_hashes(values, blocks, panel, first, count, band, row, done), 0 <= done < count
  require 0 <= row < rows_in(band, panel.sample_count())
  require hash == blocks.hash_at(panel, band * band_samples + row, first + done)
  claim 0 <= place_of(done, rows_in(band, panel.sample_count()), row) < values.size
  claim has_hashes(
    values.with_item_at(place_of(done, rows_in(band, panel.sample_count()), row), hash),
    blocks,
    panel,
    first,
    count,
    band,
    row,
    done + 1,
  )
}

// The hash has been seen, or with `times` of 1, seen again.
spec fn is_marked(marks: [Mark], times: Int, hash: Int) -> Bool {
  opaque

  0 <= hash < 1 << 32
    and 0 <= times < 2
    and 0 < marks.size <= 1 << 48
    and marks.get(mark_of(u32(hash), marks.size)) is some(mark)
    and has_bit(mark[times], hash % 64)
}

spec fn are_marked(hashes: Hashes, index: Int, marks: [Mark], done: Int) -> Bool {
  every b in 0..done {
    is_marked(marks, 0, hashes.at(index, b)) and every a in 0..b {
      if hashes.at(index, a) == hashes.at(index, b) { is_marked(marks, 1, hashes.at(index, b)) }
    }
  }
}

// The first `kept` samples are in order and below `next`, and have these values.
spec fn are_suspects(
  hashes: Hashes,
  index: Int,
  samples: [u32],
  values: [u64],
  kept: Int,
  next: Int,
) -> Bool {
  0 <= kept <= min(samples.size, values.size)
    and is_rising(samples[..kept])
    and every at in 0..kept {
      samples[at] < next and values[at] == hashes.at(index, samples[at])
    }
}

spec fn has_repeats(
  hashes: Hashes,
  index: Int,
  marks: [Mark],
  samples: [u32],
  kept: Int,
  next: Int,
) -> Bool {
  kept <= samples.size and every sample in 0..next {
    if is_marked(marks, 1, hashes.at(index, sample)) {
      any at in 0..kept { samples[at] == sample }
    }
  }
}

// It has the pairs of the first `count` groups.
spec fn has_groups(sharers: Sharers, suspects: [u32], groups: Groups, count: Int) -> Bool {
  suspects.size == groups.words.size and every i in 0..suspects.size {
    every j in i + 1..suspects.size {
      if groups.words[i] == groups.words[j] and groups.number_of(i) < count {
        sharers.has_pair(suspects[i], suspects[j])
      }
    }
  }
}

// A pair that agrees throughout a block has the same hash of it.
pub proof fn same_hash(blocks: Blocks, panel: Panel, pair: Pair, block: Size) {
  require panel.has(pair), 64 * (block * blocks.period + blocks.size) <= panel.site_count
  require panel.agrees_from(
    pair,
    64 * (block * blocks.period),
    64 * (block * blocks.period + blocks.size),
  )
  claim blocks.hash_at(panel, pair.first, block) == blocks.hash_at(panel, pair.second, block)

  (from, to) = (block * blocks.period, block * blocks.period + blocks.size)
  prove every word in from..to { panel.has_same_word(pair, word) } by {
    agreeing_word(panel, pair, word)
  }
}
