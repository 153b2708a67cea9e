// Why the sieve gives a lead to every segment that a batch needs.
//
// Such a segment has an entry: a block that its pair shares, and that isn't left to the one before.
// There the pair is grouped and its sketches are alike, and stepping back comes to its start.
part of sieve

spec fn is_first_block(batch: Batch, first: Int, index: Int) -> Bool {
  first + index == 0 or (batch.is_fresh and index == 0)
}

// The block is the segment's, and near enough to its start.
spec fn is_near(wanted: Segment, sieve: Sieve, panel: Panel, batch: Batch, block: Int) -> Bool {
  is_inside(sieve.blocks, wanted, block)
    and is_shared(sieve.blocks, panel, wanted.pair, block)
    and (block - sieve.rules.max_mismatches - 1) * (64 * sieve.blocks.period)
      < (max(wanted.start.ceil_div(sieve.rules.width), batch.from) + 1) * sieve.rules.width
}

spec fn is_entry(
  wanted: Segment,
  sieve: Sieve,
  panel: Panel,
  batch: Batch,
  block: Int,
  is_first: Bool,
) -> Bool {
  opaque

  batch.needs(wanted, panel, sieve.rules)
    and is_near(wanted, sieve, panel, batch, block)
    and (is_first
      or not panel.agrees_from(
        wanted.pair,
        64 * ((block - 1) * sieve.blocks.period),
        64 * (block * sieve.blocks.period),
      ))
}

spec fn has_entries(
  leads: [Lead],
  sieve: Sieve,
  panel: Panel,
  batch: Batch,
  block: Int,
  is_first: Bool,
) -> Bool {
  opaque

  every wanted: Segment {
    if is_entry(wanted, sieve, panel, batch, block, is_first) { has_lead(leads, wanted) }
  }
}

// Each segment that the batch needs has an entry among these blocks.
spec fn are_entered(sieve: Sieve, panel: Panel, batch: Batch, first: Int, count: Int) -> Bool {
  every wanted: Segment {
    if batch.needs(wanted, panel, sieve.rules) {
      any index in 0..count {
        is_entry(wanted, sieve, panel, batch, first + index, is_first_block(batch, first, index))
      }
    }
  }
}

// It has the leads of this pair's entries at the frame's block.
spec fn is_done(
  leads: [Lead],
  sieve: Sieve,
  panel: Panel,
  batch: Batch,
  frame: Frame,
  a: Int,
  b: Int,
) -> Bool {
  opaque

  every wanted: Segment {
    if wanted.pair.first == a
        and wanted.pair.second == b
        and is_entry(wanted, sieve, panel, batch, frame.block, frame.is_first) {
      has_lead(leads, wanted)
    }
  }
}

spec fn is_group_done(
  leads: [Lead],
  sieve: Sieve,
  panel: Panel,
  batch: Batch,
  frame: Frame,
  group: [u32],
  count: Int,
) -> Bool {
  count <= group.size and every j in 0..count {
    every i in 0..j {
      is_done(leads, sieve, panel, batch, frame, group[i], group[j])
    }
  }
}

spec fn members_of(sharers: Sharers, index: Int) -> [u32] {
  (begin, end) = (begin_of(sharers.ends, index), sharers.ends.get(index) else 0)
  if begin <= end <= sharers.samples.size { sharers.samples[begin..end] } else { [] }
}

spec fn are_groups_done(
  leads: [Lead],
  sieve: Sieve,
  panel: Panel,
  batch: Batch,
  frame: Frame,
  sharers: Sharers,
  count: Int,
) -> Bool {
  every index in 0..count {
    is_group_done(
      leads,
      sieve,
      panel,
      batch,
      frame,
      members_of(sharers, index),
      members_of(sharers, index).size,
    )
  }
}

spec fn are_hashes_of(
  hashes: Hashes,
  index: Int,
  blocks: Blocks,
  panel: Panel,
  block: Int,
) -> Bool {
  hashes.samples == panel.sample_count() and every sample in 0..hashes.samples {
    hashes.at(index, sample) == blocks.hash_at(panel, sample, block)
  }
}

spec fn Frame.is_of(self, sieve: Sieve, panel: Panel) -> Bool {
  (period, size) = (sieve.blocks.period, sieve.blocks.size)
  @from + @offset == @block * period
    and (@from == 0 or @offset >= sieve.reach)
    and (@is_first or @offset >= period)
    and min(@offset + size + sieve.reach, panel.row_size() - @from) <= sketch_words
    and (every bit in 0..64 {
      has_bit(@in_reach, bit)
        == (@offset - sieve.reach
          <= bit
          < min(@offset + size + sieve.reach, panel.row_size() - @from))
    })
    and @offset <= sketch_words
    and every bit in 0..64 {
      has_bit(@since_last_block, bit) == (@offset - period <= bit < @offset)
    }
}

spec fn is_sketch(sketch: Sketch, panel: Panel, sample: Size, from: Int) -> Bool {
  opaque

  sample < panel.sample_count()
    and 0 <= from
    and every k in 0..min(sketch_words, panel.row_size() - from) {
      sketch[k] == byte_of(panel.row(sample)[from + k])
    }
}

spec fn has_start(
  leads: [Lead],
  panel: Panel,
  rules: Rules,
  batch: Batch,
  pair: Pair,
  start: Int,
) -> Bool {
  every wanted: Segment {
    if wanted.pair == pair and wanted.start == start and batch.needs(wanted, panel, rules) {
      has_lead(leads, wanted)
    }
  }
}

// Stepping back from `start` will come to its start within the allowance.
spec fn is_ahead(wanted: Segment, panel: Panel, rules: Rules, start: Int, passed: Int) -> Bool {
  wanted.start <= start
    and misses(panel, rules.width, wanted.pair, wanted.start, start.ceil_div(rules.width)) + passed
      <= rules.max_mismatches
}

spec fn are_ahead(
  leads: [Lead],
  sieve: Sieve,
  panel: Panel,
  batch: Batch,
  frame: Frame,
  pair: Pair,
  start: Int,
  passed: Int,
) -> Bool {
  opaque

  every wanted: Segment {
    if wanted.pair == pair and is_entry(wanted, sieve, panel, batch, frame.block, frame.is_first) {
      has_lead(leads, wanted) or is_ahead(wanted, panel, sieve.rules, start, passed)
    }
  }
}

proof fn needed_will_last(panel: Panel, rules: Rules, batch: Batch, pair: Pair, start: Int) {
  claim every wanted: Segment {
    if wanted.pair == pair and wanted.start == start and batch.needs(wanted, panel, rules) {
      will_last(panel, rules, pair, start)
    }
  } by {
    what_qualifies(wanted, panel, rules)
  }
}

proof fn still_done(
  leads: [Lead],
  more: [Lead],
  sieve: Sieve,
  panel: Panel,
  batch: Batch,
  frame: Frame,
) {
  require leads.is_prefix_of(more)
  claim every a in 0..1 << 32 {
    every b in 0..1 << 32 {
      if is_done(leads, sieve, panel, batch, frame, a, b) {
        is_done(more, sieve, panel, batch, frame, a, b)
      }
    }
  }
}

proof fn first_step(
  leads: [Lead],
  sieve: Sieve,
  panel: Panel,
  batch: Batch,
  frame: Frame,
  pair: Pair,
  start: Site,
  right: Site,
) {
  require start <= 64 * (frame.block * sieve.blocks.period),
    min(64 * (frame.block * sieve.blocks.period), panel.site_count) <= right
  require panel.agrees_from(pair, start, right)
  claim are_ahead(leads, sieve, panel, batch, frame, pair, start, 0)

  (rules, width) = (sieve.rules, sieve.rules.width)
  prove every wanted: Segment {
    if wanted.pair == pair and is_entry(wanted, sieve, panel, batch, frame.block, frame.is_first) {
      is_ahead(wanted, panel, rules, start, 0)
    }
  } by {
    what_qualifies(wanted, panel, rules)
    prove start + width <= wanted.end <= panel.site_count and wanted.start <= right
  }
}

// Until it comes to the segment's start, each step is over one of its mismatching windows.
proof fn one_step(
  wanted: Segment,
  sieve: Sieve,
  panel: Panel,
  batch: Batch,
  frame: Frame,
  start: Site,
  passed: Int,
) {
  require is_entry(wanted, sieve, panel, batch, frame.block, frame.is_first),
    is_ahead(wanted, panel, sieve.rules, start, passed)
  require wanted.start < start, not panel.agrees(wanted.pair, start - 1)
  claim (max(wanted.start.ceil_div(sieve.rules.width), batch.from) + 1) * sieve.rules.width
    <= (start.ceil_div(sieve.rules.width) - 1) * sieve.rules.width
  claim misses(
    panel,
    sieve.rules.width,
    wanted.pair,
    wanted.start,
    start.ceil_div(sieve.rules.width) - 1,
  ) + passed < sieve.rules.max_mismatches
}

proof fn last_step(
  before: [Lead],
  leads: [Lead],
  sieve: Sieve,
  panel: Panel,
  batch: Batch,
  frame: Frame,
  pair: Pair,
  start: Site,
  passed: Int,
) {
  require are_ahead(before, sieve, panel, batch, frame, pair, start, passed),
    before.is_prefix_of(leads)
  require has_start(leads, panel, sieve.rules, batch, pair, start),
    start == 0 or not panel.agrees(pair, start - 1)
  require passed == sieve.rules.max_mismatches
    or max(start.ceil_div(sieve.rules.width) - 1, 0) * sieve.rules.width <= max(
      batch.from * sieve.rules.width,
      (frame.block - sieve.rules.max_mismatches - 1) * (64 * sieve.blocks.period),
    )
  claim is_done(leads, sieve, panel, batch, frame, pair.first, pair.second)

  prove every wanted: Segment {
    if wanted.pair == pair and is_entry(wanted, sieve, panel, batch, frame.block, frame.is_first) {
      has_lead(leads, wanted)
    }
  } by {
    if not has_lead(before, wanted) and wanted.start != start {
      one_step(wanted, sieve, panel, batch, frame, start, passed)
    }
  }
}

proof fn next_step(
  before: [Lead],
  leads: [Lead],
  sieve: Sieve,
  panel: Panel,
  batch: Batch,
  frame: Frame,
  pair: Pair,
  start: Site,
  next: Site,
  passed: Int,
) {
  require are_ahead(before, sieve, panel, batch, frame, pair, start, passed),
    before.is_prefix_of(leads)
  require has_start(leads, panel, sieve.rules, batch, pair, start),
    start == 0 or not panel.agrees(pair, start - 1)
  require next <= (start.ceil_div(sieve.rules.width) - 1) * sieve.rules.width
  require panel.agrees_from(pair, next, (start.ceil_div(sieve.rules.width) - 1) * sieve.rules.width)
  claim are_ahead(leads, sieve, panel, batch, frame, pair, next, passed + 1)

  (rules, width, window) = (sieve.rules, sieve.rules.width, start.ceil_div(sieve.rules.width) - 1)
  prove every wanted: Segment {
    if wanted.pair == pair and is_entry(wanted, sieve, panel, batch, frame.block, frame.is_first) {
      has_lead(leads, wanted) or is_ahead(wanted, panel, rules, next, passed + 1)
    }
  } by {
    if not has_lead(before, wanted) and wanted.start != start {
      what_qualifies(wanted, panel, rules)
      one_step(wanted, sieve, panel, batch, frame, start, passed)
      prove wanted.start <= next and next.ceil_div(width) <= window
    }
  }
}

proof fn left_to_last_block(
  leads: [Lead],
  sieve: Sieve,
  panel: Panel,
  batch: Batch,
  frame: Frame,
  pair: Pair,
  same: u64,
) {
  require frame.is_of(sieve, panel),
    not frame.is_first,
    same & frame.since_last_block == frame.since_last_block
  require every bit in 0..64 {
    if has_bit(same, bit) { panel.has_same_word(pair, frame.from + bit) }
  }

  claim is_done(leads, sieve, panel, batch, frame, pair.first, pair.second)

  (from, to) = ((frame.block - 1) * sieve.blocks.period, frame.block * sieve.blocks.period)
  prove every word in from..to { panel.has_same_word(pair, word) }
}

spec fn ones_below(bits: u64, count: Int) -> Int {
  if count <= 0 {
    0
  } else if count >= 64 {
    bits.count_ones()
  } else {
    (bits & (u64.max_value() >> (64 - count))).count_ones()
  }
}

proof fn one_more_bit(bits: u64, at: Int) {
  require 0 <= at < 64
  claim ones_below(bits, at + 1) == ones_below(bits, at) + Int(has_bit(bits, at)) by { cases at }
}

// Each shared word from `low` up to `high` has a bit, counting from the word `from`.
proof fn a_bit_for_each(bits: u64, panel: Panel, pair: Pair, from: Int, low: Int, high: Int) {
  require every word in low..high {
    if 0 <= word < panel.site_count / 64 and panel.agrees_from(pair, 64 * word, 64 * word + 64) {
      has_bit(bits, word - from)
    }
  }

  claim shared_words(panel, pair, low, high) <= ones_below(bits, high - from) <= bits.count_ones()
  decreases max(high - low, 0)

  if low < high {
    a_bit_for_each(bits, panel, pair, from, low, high - 1)
    if 0 <= high - 1 - from < 64 { one_more_bit(bits, high - 1 - from) }
  }
}

proof fn entry_is_alike(
  wanted: Segment,
  sieve: Sieve,
  panel: Panel,
  batch: Batch,
  frame: Frame,
  a: Sketch,
  b: Sketch,
) {
  require frame.is_of(sieve, panel),
    is_entry(wanted, sieve, panel, batch, frame.block, frame.is_first)
  require is_sketch(a, panel, wanted.pair.first, frame.from),
    is_sketch(b, panel, wanted.pair.second, frame.from)
  claim sieve.are_alike(frame, a, b)

  (pair, word) = (wanted.pair, frame.block * sieve.blocks.period)
  (low, high) = (word - sieve.reach, word + sieve.blocks.size + sieve.reach)
  bits = same_bytes(a, b) & frame.in_reach
  enough_words_are_shared(sieve, panel, wanted, frame.block)
  prove every it in low..high {
    if 0 <= it < panel.site_count / 64 and panel.agrees_from(pair, 64 * it, 64 * it + 64) {
      has_bit(bits, it - frame.from)
    }
  } by {
    agreeing_word(panel, pair, it)
  }

  a_bit_for_each(bits, panel, pair, frame.from, low, high)
}

proof fn unlike_is_done(
  leads: [Lead],
  sieve: Sieve,
  panel: Panel,
  batch: Batch,
  frame: Frame,
  a: u32,
  b: u32,
  of_a: Sketch,
  of_b: Sketch,
) {
  require frame.is_of(sieve, panel),
    is_sketch(of_a, panel, a, frame.from),
    is_sketch(of_b, panel, b, frame.from)
  claim sieve.are_alike(frame, of_a, of_b) or is_done(leads, sieve, panel, batch, frame, a, b)

  prove every wanted: Segment {
    if wanted.pair.first == a
        and wanted.pair.second == b
        and is_entry(wanted, sieve, panel, batch, frame.block, frame.is_first) {
      sieve.are_alike(frame, of_a, of_b)
    }
  } by {
    entry_is_alike(wanted, sieve, panel, batch, frame, of_a, of_b)
  }
}

proof fn one_more_sample(
  before: [Lead],
  leads: [Lead],
  sieve: Sieve,
  panel: Panel,
  batch: Batch,
  frame: Frame,
  group: [u32],
  at: Int,
  sketches: [Sketch],
  alike: [u32],
) {
  require frame.is_of(sieve, panel),
    0 <= at < min(group.size, sketches.size),
    before.is_prefix_of(leads)
  require is_group_done(before, sieve, panel, batch, frame, group, at)
  require every i in 0..=at { is_sketch(sketches[i], panel, group[i], frame.from) }
  require every i in 0..at {
    if sieve.are_alike(frame, sketches[i], sketches[at]) { alike.has(group[i]) }
  }

  require every first in alike { is_done(leads, sieve, panel, batch, frame, first, group[at]) }
  claim is_group_done(leads, sieve, panel, batch, frame, group, at + 1)

  still_done(before, leads, sieve, panel, batch, frame)
  prove every i in 0..at {
    is_done(leads, sieve, panel, batch, frame, group[i], group[at])
  } by {
    unlike_is_done(
      leads,
      sieve,
      panel,
      batch,
      frame,
      group[i],
      group[at],
      sketches[i],
      sketches[at],
    )
  }
}

proof fn pair_is_done(
  leads: [Lead],
  sieve: Sieve,
  panel: Panel,
  batch: Batch,
  frame: Frame,
  sharers: Sharers,
  a: Int,
  b: Int,
) {
  require sharers.is_in_order(),
    are_groups_done(leads, sieve, panel, batch, frame, sharers, sharers.ends.size)
  require sharers.has_pair(a, b), a < b
  claim is_done(leads, sieve, panel, batch, frame, a, b)
}

proof fn sharers_suffice(
  leads: [Lead],
  sieve: Sieve,
  panel: Panel,
  batch: Batch,
  frame: Frame,
  hashes: Hashes,
  index: Int,
  sharers: Sharers,
) {
  require sharers.is_in_order(),
    are_groups_done(leads, sieve, panel, batch, frame, sharers, sharers.ends.size)
  require every b in 0..hashes.samples {
    every a in 0..b {
      if hashes.at(index, a) == hashes.at(index, b) { sharers.has_pair(a, b) }
    }
  }

  claim if are_hashes_of(hashes, index, sieve.blocks, panel, frame.block) {
    has_entries(leads, sieve, panel, batch, frame.block, frame.is_first)
  }

  if are_hashes_of(hashes, index, sieve.blocks, panel, frame.block) {
    prove every wanted: Segment {
      if is_entry(wanted, sieve, panel, batch, frame.block, frame.is_first) {
        has_lead(leads, wanted)
      }
    } by {
      what_qualifies(wanted, panel, sieve.rules)
      same_hash(sieve.blocks, panel, wanted.pair, frame.block)
      pair_is_done(
        leads, sieve, panel, batch, frame, sharers, wanted.pair.first, wanted.pair.second,
      )
    }
  }
}

// Going back from a block that's near, while the pair agrees, comes to an entry.
proof fn back_to_entry(
  wanted: Segment,
  sieve: Sieve,
  panel: Panel,
  batch: Batch,
  first: Int,
  block: Int,
) {
  require batch.needs(wanted, panel, sieve.rules),
    is_near(wanted, sieve, panel, batch, block),
    0 <= first <= block
  require batch.is_fresh or 64 * ((first - 1) * sieve.blocks.period) < wanted.start
  claim any index in 0..=block - first {
    is_entry(wanted, sieve, panel, batch, first + index, is_first_block(batch, first, index))
  }

  decreases block - first

  if not is_entry(
    wanted,
    sieve,
    panel,
    batch,
    first + (block - first),
    is_first_block(batch, first, block - first),
  ) {
    what_qualifies(wanted, panel, sieve.rules)
    back_to_entry(wanted, sieve, panel, batch, first, block - 1)
  }
}

spec fn first_of(sieve: Sieve, batch: Batch) -> Int {
  (width, stride) = (sieve.rules.width, 64 * sieve.blocks.period)
  if batch.is_fresh {
    max(batch.from * width / stride - 1, 0)
  } else {
    max((batch.from - 1) * width + 1, 0).ceil_div(stride)
  }
}

spec fn end_of(sieve: Sieve, panel: Panel, batch: Batch) -> Int {
  (width, period) = (sieve.rules.width, sieve.blocks.period)
  min(
    ((batch.until - 1) * width).ceil_div(64 * period) + sieve.rules.max_mismatches + 1,
    (panel.site_count / 64 + period - sieve.blocks.size) / period,
  )
}

proof fn near_is_enough(wanted: Segment, sieve: Sieve, panel: Panel, batch: Batch, block: Int) {
  require batch.needs(wanted, panel, sieve.rules),
    is_near(wanted, sieve, panel, batch, block),
    first_of(sieve, batch) <= block
  require block
    <= ((batch.until - 1) * sieve.rules.width).ceil_div(64 * sieve.blocks.period)
      + sieve.rules.max_mismatches
  claim any index in 0..end_of(sieve, panel, batch) - first_of(sieve, batch) {
    is_entry(
      wanted,
      sieve,
      panel,
      batch,
      first_of(sieve, batch) + index,
      is_first_block(batch, first_of(sieve, batch), index),
    )
  }

  (width, period, first) = (sieve.rules.width, sieve.blocks.period, first_of(sieve, batch))
  what_qualifies(wanted, panel, sieve.rules)
  prove (block + 1) * period <= panel.site_count / 64 + period - sieve.blocks.size

  back_to_entry(wanted, sieve, panel, batch, first, block)
}

proof fn has_an_entry(wanted: Segment, sieve: Sieve, panel: Panel, batch: Batch) {
  require batch.needs(wanted, panel, sieve.rules)
  claim any index in 0..end_of(sieve, panel, batch) - first_of(sieve, batch) {
    is_entry(
      wanted,
      sieve,
      panel,
      batch,
      first_of(sieve, batch) + index,
      is_first_block(batch, first_of(sieve, batch), index),
    )
  }

  (blocks, width, stride) = (sieve.blocks, sieve.rules.width, 64 * sieve.blocks.period)
  (first, own) = (first_of(sieve, batch), first_block(blocks, wanted))
  what_qualifies(wanted, panel, sieve.rules)
  prove wanted.start <= (batch.until - 1) * width
    and batch.from * width <= (batch.until - 1) * width
  if first <= own {
    some_block_is_shared(sieve, panel, wanted)
    if range_list(own, own + sieve.rules.max_mismatches + 1).first_where(
      block => is_inside(blocks, wanted, block) and is_shared(blocks, panel, wanted.pair, block)
    ) is some(block) {
      prove (block - sieve.rules.max_mismatches - 1) * stride <= (own - 1) * stride < wanted.start
      near_is_enough(wanted, sieve, panel, batch, block)
    } else {
      prove every block in own..=own + sieve.rules.max_mismatches {
        range_list(own, own + sieve.rules.max_mismatches + 1)[block - own] == block
      }
    }
  } else {
    prove batch.is_fresh by {
      prove batch.is_fresh or max((batch.from - 1) * width + 1, 0) <= wanted.start
    }

    prove wanted.start <= own * stride <= first * stride
      and (first + 1) * stride <= batch.from * width

    near_is_enough(wanted, sieve, panel, batch, first)
  }
}

proof fn each_has_an_entry(sieve: Sieve, panel: Panel, batch: Batch, first: Int, count: Int) {
  require first == first_of(sieve, batch), count == end_of(sieve, panel, batch) - first
  claim are_entered(sieve, panel, batch, first, count)

  prove every wanted: Segment {
    if batch.needs(wanted, panel, sieve.rules) {
      any index in 0..count {
        is_entry(wanted, sieve, panel, batch, first + index, is_first_block(batch, first, index))
      }
    }
  } by {
    has_an_entry(wanted, sieve, panel, batch)
  }
}
