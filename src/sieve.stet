// Looks ahead for the few matches that could become segments, so that the rest needn't have runs.
//
// Only the pairs that share a block are looked at, and most of those are ruled out by their
// sketches. A sketch has a hash of one byte for each word around the block, so one instruction
// compares two.
part proofs/sieve, proofs/entries

import masks
import parallel
import cpu/simd512
import ./bits { has_bit }
import ./blocks { Blocks, Hashes, Sharers, same_hash }
import ./buckets { begin_of }
import ./budget {
  Meter, block_steps, crowd_steps, hash_steps, lead_steps, pair_steps, sketch_steps,
}
import ./groups { hash_factor }
import ./leads { Lead, all_sound_leads, are_sound_leads, has_lead }
import ./pace { Pace }
import ./panel { Pair, Panel, Site, agreeing_word }
import ./rules { Rules, Segment }
import ./runs { misses, what_qualifies, will_last }

const sketch_words = 64
type Sketch = [u8; sketch_words]

// How many rows ahead to prefetch. Their first lines are fetched sooner still, and many at once, so
// that the processor looks up their pages side by side.
const rows_ahead = 12
const pages_together = 16

pub type Sieve {
  pub readonly rules: Rules,
  blocks: Blocks,

  // A segment through a block has `min_same` words that are the same, within `reach` of the block.
  reach: Size,
  min_same: Int,
}
  claim @blocks.suit(@rules) and @blocks.size + @reach <= @rules.whole_words()
  claim @min_same
    <= @blocks.size + @reach - @rules.max_mismatches * (1 + Int(@rules.can_straddle()))

// The windows from `from` up to `until`. If it's fresh, the matches that began before it may be
// without the runs that they need. Its blocks share room for `room` leads, and the first has as
// much again to itself, since it has the matches that are already under way.
pub data Batch { from: Site, until: Site, is_fresh: Bool, room: Size }

// The batch has to have a lead for it: its first match has a whole window in the batch, and didn't
// have one earlier unless the batch is fresh.
pub spec fn Batch.needs(self, wanted: Segment, panel: Panel, rules: Rules) -> Bool {
  opaque

  first = wanted.start.ceil_div(rules.width)
  wanted.qualifies(panel, rules)
    and max(first, @from) < @until <= panel.site_count / rules.width
    and (first >= @from or @is_fresh)
    and panel.agrees_from(wanted.pair, wanted.start, (max(first, @from) + 1) * rules.width)
}

// Where a block's sketches lie. The masks have a bit for each word of a sketch, which begins at the
// word `from`. A batch's first block is the one that can't leave a pair to the block before.
type Frame {
  block: Size,
  is_first: Bool,
  from: Size,
  offset: Size,
  in_reach: u64,
  since_last_block: u64,
}

// Why a batch can't be sifted. A crowded block could have far too many pairs.
pub type Obstacle = crowds | too_many_leads | too_much_work

// What came of one block. Its steps count even if something got in the way.
type Attempt { leads: List<Lead> = [], obstacle: Obstacle? = none, steps: Int }

// Returns none if these rules allow segments that are too short or too unlike to be sifted out.
pub fn Sieve.for_rules(rules: Rules) -> Sieve? {
  claim if result is some(sieve) { sieve.rules == rules }

  // With so many, a sketch couldn't rule out any pair.
  if rules.max_mismatches >= sketch_words { return none }
  blocks = try Blocks.for_rules(rules)
  reach = min(rules.whole_words() - blocks.size, (sketch_words - blocks.size) / 2)
  spoiled_words = rules.max_mismatches * (1 + Int(rules.can_straddle()))
  min_same = blocks.size + reach - spoiled_words

  // If a sketch can't rule out a pair that shares a block, and that's hardly longer than a window,
  // it's quicker to give every match a run.
  if min_same <= blocks.size and 64 * blocks.size <= 2 * rules.width { return none }
  Sieve { rules, blocks, reach, min_same }
}

// Every segment has one of its first few blocks whole, with no difference in it.
pub proof fn some_block_is_shared(sieve: Sieve, panel: Panel, segment: Segment) {
  require segment.is_exact(panel, sieve.rules)
  claim any block in first_block(sieve.blocks, segment)
      ..=first_block(sieve.blocks, segment) + sieve.rules.max_mismatches {
    is_inside(sieve.blocks, segment, block) and is_shared(sieve.blocks, panel, segment.pair, block)
  }

  not_all_spoiled(sieve.blocks, panel, sieve.rules, segment)
}

// Around any block of a segment, the pair has as many of the same words as a sketch asks for.
pub proof fn enough_words_are_shared(sieve: Sieve, panel: Panel, segment: Segment, block: Int) {
  require segment.is_exact(panel, sieve.rules), is_inside(sieve.blocks, segment, block)
  claim shared_words(
    panel,
    segment.pair,
    block * sieve.blocks.period - sieve.reach,
    block * sieve.blocks.period + sieve.blocks.size + sieve.reach,
  ) >= sieve.min_same

  word = block * sieve.blocks.period
  (low, high) = (word - sieve.reach, word + sieve.blocks.size + sieve.reach)
  (from, to) = (max(low, segment.start.ceil_div(64)), min(high, segment.end / 64))
  few_are_spoiled(panel, sieve.rules, segment, from, to)
  prove range_list(low, high) == range_list(low, from) + range_list(from, to) + range_list(to, high)
}

spec fn first_block(blocks: Blocks, segment: Segment) -> Int {
  segment.start.ceil_div(64 * blocks.period)
}

spec fn is_inside(blocks: Blocks, segment: Segment, block: Int) -> Bool {
  segment.start <= 64 * (block * blocks.period)
    and 64 * (block * blocks.period + blocks.size) <= segment.end
}

spec fn is_shared(blocks: Blocks, panel: Panel, pair: Pair, block: Int) -> Bool {
  panel.agrees_from(pair, 64 * (block * blocks.period), 64 * (block * blocks.period + blocks.size))
}

// The number of whole words from `from` up to `to` in which the pair has no difference.
spec fn shared_words(panel: Panel, pair: Pair, from: Int, to: Int) -> Int {
  range_list(from, to).count(
    word => 0 <= word < panel.site_count / 64 and panel.agrees_from(pair, 64 * word, 64 * word + 64)
  )
}

// Returns how to size the batches. Unless `blocks` says otherwise, the largest have enough to keep
// the cores busy, and to dwarf the blocks after a batch that have to be hashed too. The smallest
// have as many as those.
pub fn Sieve.pace(self, panel: Panel, blocks: Size?) -> Pace {
  usual = ((1 << 16) / max(panel.sample_count(), 1)).clamp(16, 1024)
  most = blocks else max(usual, 8 * @rules.max_mismatches)
  least = min(@rules.max_mismatches + 1, most)
  Pace(least * @blocks.stride() / @rules.width, most * @blocks.stride() / @rules.width)
}

// Returns lists of leads, which have each match that can begin a segment and whose first window is
// in the batch. If it's fresh, they have those that go on into it too.
pub fn Sieve.find_leads(self, panel: Panel, batch: Batch, edit meter: Meter) -> List<List<Lead>> {
  claim if succeeds {
    all_sound_leads(result, panel, @rules, batch.from, batch.until)
  }

  claim if succeeds { result.sum(leads => leads.size) <= 2 * batch.room }
  claim if succeeds {
    every wanted: Segment {
      if batch.needs(wanted, panel, @rules) {
        any leads in result { has_lead(leads, wanted) }
      }
    }
  }

  (width, stride) = (@rules.width, @blocks.stride())

  // A match that goes on into a fresh batch has all of `first`, or else begins after its start.
  first = if batch.is_fresh {
    max(batch.from * width / stride - 1, 0)
  } else {
    max((batch.from - 1) * width + 1, 0).ceil_div(stride)
  }

  last = ((batch.until - 1) * width).ceil_div(stride) + @rules.max_mismatches
  count = min(last + 1, @blocks.count_in(panel)) - first
  proof each_has_an_entry(self, panel, batch, first, count)
  if count <= 0 { return [] }

  hashes = @blocks.hash(panel, first, count)
  meter.add(count * (block_steps + panel.sample_count() * (hash_steps + @blocks.size)))
  attempts = parallel.filled_by(count, i => @attempt(panel, batch, hashes, first, i, count, meter))
  prove every i, it in attempts {
    if it.obstacle is none {
      it.leads.size <= batch.share(i, count)
        and has_entries(it.leads, self, panel, batch, first + i, is_first_block(batch, first, i))
    }
  }

  lists = collect(attempts, edit meter)
  proof within_room(lists, batch.room)
  lists
}

// Returns each block's leads, or fails with the first obstacle.
fn collect(take attempts: List<Attempt>, edit meter: Meter) -> List<List<Lead>> {
  claim if succeeds {
    result.size == (old attempts).size
      and every i, it in old attempts { it.obstacle is none and identical(result[i], it.leads) }
  }

  meter.add_parts(attempts.map(it => it.steps))
  var lists = List<List<Lead>>()
  for it in take attempts {
    if it.obstacle is some(obstacle) { fail obstacle }
    lists.push(take it.leads)
  }

  lists
}

// The room for the leads of one of the batch's `count` blocks.
fn Batch.share(self, index: Size, count: Size) -> Size {
  if index == 0 { @room } else { @room / count }
}

// Looks for the leads of one of the `count` blocks that were hashed, from the one numbered `first`.
fn Sieve.attempt(
  self,
  panel: Panel,
  batch: Batch,
  hashes: Hashes,
  first: Size,
  index: Size,
  count: Size,
  batch_meter: Meter,
) -> Attempt {
  require index < count
  claim are_sound_leads(result.leads, panel, @rules, batch.from, batch.until)
    and result.leads.size <= batch.share(index, count)

  claim if result.obstacle is none and are_hashes_of(hashes, index, @blocks, panel, first + index) {
    has_entries(
      result.leads,
      self,
      panel,
      batch,
      first + index,
      is_first_block(batch, first, index),
    )
  }

  sharers = hashes.sharers(index, @rules.max_group)
    else return Attempt { obstacle: :crowds, steps: crowd_steps * panel.sample_count() }
  frame = @frame(panel, first + index, first + index == 0 or (batch.is_fresh and index == 0))
  var meter = batch_meter.for_block(index, count)
  leads = @leads_in(
    panel,
    batch,
    frame,
    sharers,
    batch.share(index, count),
    edit meter,
  ) catch obstacle {
    return Attempt { obstacle, steps: meter.steps }
  }

  proof sharers_suffice(leads, self, panel, batch, frame, hashes, index, sharers)
  Attempt { leads, steps: meter.steps }
}

fn Sieve.frame(self, panel: Panel, block: Size, is_first: Bool) -> Frame {
  proved require is_first or block > 0
  claim result.block == block and result.is_first == is_first and result.is_of(self, panel)

  word = block * @blocks.period
  from = max(word - max(@reach, @blocks.period), 0)
  offset = word - from
  reach_end = min(offset + @blocks.size + @reach, panel.row_size() - from)
  Frame {
    block,
    is_first,
    from,
    offset,
    in_reach: bit_range(max(offset - @reach, 0), reach_end),
    since_last_block: bit_range(max(offset - @blocks.period, 0), offset),
  }
}

// Returns the leads of the pairs that share a block. Each group's rows are fetched once, and then
// stay in the cache for all of its pairs.
simd fn Sieve.leads_in(
  self,
  panel: Panel,
  batch: Batch,
  frame: Frame,
  sharers: Sharers,
  room: Size,
  edit meter: Meter,
) -> List<Lead> {
  proved require sharers.is_in_order(), frame.is_of(self, panel)
  claim if succeeds {
    are_sound_leads(result, panel, @rules, batch.from, batch.until) and result.size <= room
  }

  claim if succeeds {
    are_groups_done(result, self, panel, batch, frame, sharers, sharers.ends.size)
  }

  simd512.enable()
  var sketches = List.filled(sharers.largest, [u8(0); sketch_words])
  var alike = List.filled(sharers.largest, u32(0)), leads = List<Lead>(), begin = 0
  for index, end in sharers.ends {
    invariant begin == begin_of(sharers.ends, index)

    // Every pair in an earlier group has the leads that it needs from this block.
    invariant are_groups_done(leads, self, panel, batch, frame, sharers, index)

    group = sharers.samples[begin..end]
    spec earlier = leads
    for at, second in group {
      // The group's earlier samples have been sketched.
      invariant at <= sketches.size
        and every i in 0..at { is_sketch(sketches[i], panel, group[i], frame.from) }

      prefetch_rows(panel, sharers.samples, begin + at, frame.from)
      sketch = sketch_of(panel, second, frame.from)
      sketches[at] = sketch
      count = @find_alike(frame, sketches[..at], group, sketch, edit alike)
      meter.add(sketch_steps + at + pair_steps * count)
      if meter.is_over() { fail Obstacle.too_much_work }
      spec before = leads
      @add_pairs(panel, batch, frame, alike[..count], second, room, edit leads, edit meter)
      proof one_more_sample(
        before,
        leads,
        self,
        panel,
        batch,
        frame,
        group,
        at,
        sketches,
        alike[..count],
      )
    }

    proof still_done(earlier, leads, self, panel, batch, frame)
    begin = end
  }

  leads
}

// Begins `alike` with the samples whose sketches are enough like this one, and returns how many.
inline fn Sieve.find_alike(
  self,
  frame: Frame,
  sketches: [Sketch],
  samples: [u32],
  sketch: Sketch,
  edit alike: [u32],
) -> Size {
  claim result <= alike.size and sketches.size <= samples.size
  claim every at in 0..result {
    any i in 0..sketches.size { alike[at] == samples[i] }
  }

  claim every i, it in sketches {
    if @are_alike(frame, it, sketch) {
      any at in 0..result { alike[at] == samples[i] }
    }
  }

  var count = 0
  for i, earlier in sketches {
    alike[count] = samples[i]
    count += Int(@are_alike(frame, earlier, sketch))
  }

  count
}

inline fn Sieve.are_alike(self, frame: Frame, a: Sketch, b: Sketch) -> Bool {
  (same_bytes(a, b) & frame.in_reach).count_ones() >= @min_same
}

inline fn same_bytes(a: Sketch, b: Sketch) -> u64 {
  claim every bit in 0..64 { has_bit(result, bit) == (a[bit] == b[bit]) }

  masks.bitmask_x64(k => a[k] == b[k])
}

// Adds the leads of each of these samples with `second`.
inline fn Sieve.add_pairs(
  self,
  panel: Panel,
  batch: Batch,
  frame: Frame,
  firsts: [u32],
  second: u32,
  room: Size,
  edit leads: List<Lead>,
  edit meter: Meter,
) {
  proved require frame.is_of(self, panel), every first in firsts { first < second }
  proved require are_sound_leads(leads, panel, @rules, batch.from, batch.until), leads.size <= room
  claim if succeeds {
    are_sound_leads(leads, panel, @rules, batch.from, batch.until)
      and leads.size <= room
      and (old leads).is_prefix_of(leads)
      and every first in firsts { is_done(leads, self, panel, batch, frame, first, second) }
  }

  row = panel.row(second)[frame.from..]
  for at, first in firsts {
    invariant (old leads).is_prefix_of(leads) and every done in 0..at {
      is_done(leads, self, panel, batch, frame, firsts[done], second)
    }

    // A pair that's the same from the last block to this one got its leads there.
    pair = Pair { first, second }
    same = same_words(panel.row(first)[frame.from..], row)

    if not frame.is_first and same & frame.since_last_block == frame.since_last_block {
      proof left_to_last_block(leads, self, panel, batch, frame, pair, same)
      continue
    }

    (left, right) = agreement_around(panel, pair, frame.from, frame.offset, same)
    @add_leads(panel, batch, frame, pair, left, right, edit leads, edit meter)
    if leads.size > room { fail Obstacle.too_many_leads }
    if meter.is_over() { fail Obstacle.too_much_work }
  }
}

// Returns sites on both sides of the word `from + offset` between which the pair agrees. `same` has
// a bit for each of its words from `from`.
inline fn agreement_around(
  panel: Panel,
  pair: Pair,
  from: Size,
  offset: Size,
  same: u64,
) -> (Site, Site) {
  require offset < 64, panel.has(pair)
  proved require every bit in 0..64 {
    if has_bit(same, bit) { panel.has_same_word(pair, from + bit) }
  }

  claim panel.agrees_from(pair, result.0, result.1)
  claim result.0 <= 64 * (from + offset) and min(64 * (from + offset), panel.site_count) <= result.1

  (low, high) = set_bits_around(same, offset)

  (64 * (from + low), min(64 * (from + high), panel.site_count))
}

inline fn set_bits_around(bits: u64, at: Int) -> (Int, Int) {
  require 0 <= at < 64
  claim 0 <= result.0 <= at <= result.1 <= 64 by bits
  claim every bit in 0..64 {
    if result.0 <= bit < result.1 { has_bit(bits, bit) }
  } by bits

  (at - (~(bits <<% (63 - at) <<% 1)).leading_zeros(), at + (~(bits >> at)).trailing_zeros())
}

// Adds the matches from which a segment could reach this block. Around the block, the pair agrees
// at least from the site `left` up to `right`.
inline fn Sieve.add_leads(
  self,
  panel: Panel,
  batch: Batch,
  frame: Frame,
  pair: Pair,
  left: Site,
  right: Site,
  edit leads: List<Lead>,
  edit meter: Meter,
) {
  proved require pair.first < pair.second, panel.agrees_from(pair, left, right)
  proved require left <= 64 * (frame.block * @blocks.period),
    min(64 * (frame.block * @blocks.period), panel.site_count) <= right
  proved require are_sound_leads(leads, panel, @rules, batch.from, batch.until)
  claim are_sound_leads(leads, panel, @rules, batch.from, batch.until)
    and (old leads).is_prefix_of(leads)
  claim is_done(leads, self, panel, batch, frame, pair.first, pair.second)

  // A match that's over by this site is an earlier batch's or an earlier block's to find.
  width = @rules.width
  too_early = max(batch.from * width, (frame.block - @rules.max_mismatches - 1) * @blocks.stride())
  var start = panel.agreement_start(pair, left), matched = right, passed = 0
  proof first_step(leads, self, panel, batch, frame, pair, start, right)
  loop {
    invariant 0 <= passed <= @rules.max_mismatches
      and are_ahead(leads, self, panel, batch, frame, pair, start, passed)

    spec (before, last_start) = (leads, start)
    @add_lead(panel, batch, pair, start, matched, edit leads, edit meter)

    // Steps back over the window that has the difference.
    matched = max(start.ceil_div(width) - 1, 0) * width
    if passed == @rules.max_mismatches or matched <= too_early {
      meter.add_walk(left - start, passed + 1)
      proof last_step(before, leads, self, panel, batch, frame, pair, start, passed)
      return
    }

    start = panel.agreement_start(pair, matched)
    proof next_step(before, leads, self, panel, batch, frame, pair, last_start, start, passed)
    passed += 1
  }
}

// Adds the match from `start`, which goes on at least to `matched`, if it's this batch's and may be
// long enough.
inline fn Sieve.add_lead(
  self,
  panel: Panel,
  batch: Batch,
  pair: Pair,
  start: Site,
  matched: Site,
  edit leads: List<Lead>,
  edit meter: Meter,
) {
  require batch.from <= batch.until, panel.has(pair)
  proved require pair.first < pair.second, start <= matched, panel.agrees_from(pair, start, matched)
  proved require start == 0 or not panel.agrees(pair, start - 1)
  proved require are_sound_leads(leads, panel, @rules, batch.from, batch.until)
  claim are_sound_leads(leads, panel, @rules, batch.from, batch.until)
    and (old leads).is_prefix_of(leads)
  claim has_start(leads, panel, @rules, batch, pair, start)

  proof needed_will_last(panel, @rules, batch, pair, start)
  first = start.ceil_div(@rules.width)
  if first >= batch.until or (first < batch.from and not batch.is_fresh) { return }

  // It needs a whole window in the batch.
  end = (max(first, batch.from) + 1) * @rules.width
  if matched < end and panel.agreement_end_before(pair, matched, end) < end { return }
  lead = Lead(panel, @rules, pair, start, max(matched, end), batch.until, edit meter) else return
  if lead.falls_short(panel, @rules, batch.until, edit meter) { return }
  leads.push(lead)
  meter.add(lead_steps)
}

// Prefetches the words that will be sketched for some of the samples after samples[at].
inline fn prefetch_rows(panel: Panel, samples: [u32], at: Size, from: Size) {
  if at % pages_together == 0 {
    for sample in samples[min(at + 2 * pages_together, samples.size)..].first_items(
      pages_together
    ) {
      panel.prefetch(sample, from)
    }
  }

  if samples.get(at + rows_ahead) is some(sample) {
    panel.prefetch_words(sample, from + 8, sketch_words)
  }
}

fn bit_range(from: Size, to: Size) -> u64 {
  require from <= to <= 64
  claim every bit in 0..64 { has_bit(result, bit) == (from <= bit < to) } by bits

  if from == to { 0 } else { (u64.max_value() >> (64 - to)) & (u64.max_value() <<% from) }
}

inline fn sketch_of(panel: Panel, sample: Size, from: Size) -> Sketch {
  claim is_sketch(result, panel, sample, from)

  words = panel.row(sample)[from..]
  var sketch = [u8(0); sketch_words]
  if words.size >= sketch_words {
    for k in 0..sketch_words { sketch[k] = byte_of(words[k]) }
  } else {
    for k, word in words { sketch[k] = byte_of(word) }
  }

  sketch
}

inline fn byte_of(word: u64) -> u8 { u8((word *% hash_factor) >> 56) }

// Returns a bit for each of the first 64 words, which is set if they're the same.
inline fn same_words(a: [u64], b: [u64]) -> u64 {
  require a.size == b.size
  claim every bit in 0..64 {
    if has_bit(result, bit) { bit < a.size and a[bit] == b[bit] }
  }

  if a.size >= 64 { return masks.bitmask_x64(k => a[k] == b[k]) }
  var same: u64 = 0
  for k, word in a { same = with_bit(same, k, word == b[k]) }

  same
}

inline fn with_bit(bits: u64, at: Int, is_set: Bool) -> u64 {
  require 0 <= at < 64
  claim every bit in 0..64 {
    has_bit(result, bit) == (has_bit(bits, bit) or (is_set and bit == at))
  } by bits

  bits | (u64(is_set) << at)
}
