// Marks rows out in blocks of a few words, and groups the samples by each block's hash.
//
// A block is small enough that any segment has one more than its allowance of mismatches. So the
// pair has the same words throughout one of them, and is grouped there.
part proofs/blocks

import parallel
import ./bits { has_bit }
import ./buckets { begin_of }
import ./groups { Groups, has_both, hash_factor }
import ./panel { Pair, Panel, agreeing_word }
import ./rules { Rules }

// Longer blocks would hardly weed out more pairs.
const max_period = 16

// The samples whose blocks one thread hashes. With a power of two, the hashes of one sample would
// all compete for the same lines of the cache.
const band_samples = 528

// How many rows ahead to prefetch.
const rows_ahead = 4

type Words = Int where 1 <= it <= max_period

// Block b has `size` words, from word b * period.
pub data Blocks { period: Words, size: Words }

// The hashes of `count` blocks, a band of samples at a time, and within a band a block at a time.
pub type Hashes { bands: List<List<u32>>, pub readonly samples: Size, pub readonly count: Size }
  claim @bands.size == @samples.ceil_div(band_samples)
  claim every band, values in @bands { values.size == @count * rows_in(band, @samples) }

spec fn rows_in(band: Int, samples: Int) -> Int { min(samples - band * band_samples, band_samples) }

// A sample's hash of one of the blocks.
pub spec fn Hashes.at(self, index: Int, sample: Int) -> Int {
  opaque

  band = sample / band_samples
  values = @bands.get(band) else return 0
  values.get(index * rows_in(band, @samples) + sample % band_samples) else 0
}

// Each has 64 bits for hashes that were seen, and 64 for those that were seen again.
type Mark = [u64; 2]

// The samples that share a block's hash, a group after another. Each group is in order.
pub data Sharers { samples: List<u32>, ends: List<Size>, largest: Size }

pub spec fn is_rising(samples: [u32]) -> Bool {
  every later in 0..samples.size {
    every at in 0..later { samples[at] < samples[later] }
  }
}

pub spec fn Sharers.is_in_order(self) -> Bool {
  every index, end in @ends {
    begin_of(@ends, index) <= end <= @samples.size
      and is_rising(@samples[begin_of(@ends, index)..end])
  }
}

pub spec fn Sharers.has_pair(self, a: Int, b: Int) -> Bool {
  opaque

  any index in 0..@ends.size {
    begin_of(@ends, index) <= @ends[index] <= @samples.size
      and has_both(@samples[begin_of(@ends, index)..@ends[index]], a, b)
  }
}

// The hash of a sample's words in a block.
pub spec fn Blocks.hash_at(self, panel: Panel, sample: Int, block: Int) -> Int {
  opaque

  from = block * @period
  if 0 <= sample < panel.sample_count() and 0 <= from and from + @size <= panel.row_size() {
    hash_of(panel.row(sample)[from..from + @size])
  } else {
    0
  }
}

// A segment has room for enough blocks, and no window can spoil two of them.
pub spec fn Blocks.suit(self, rules: Rules) -> Bool {
  @size <= @period
    and (rules.max_mismatches + 1) * @period + @size - 1 <= rules.whole_words()
    and (@size < @period or rules.max_mismatches == 0 or not rules.can_straddle())
}

// Returns none if a segment can be too short to have enough blocks.
pub fn Blocks.for_rules(rules: Rules) -> Blocks? {
  claim if result is some(blocks) { blocks.suit(rules) }

  // If a window can lie in two words, a gap keeps it from spoiling two blocks.
  gap = Int(rules.can_straddle() and rules.max_mismatches > 0)

  // At worst, a segment begins just after a block does, and so loses nearly a period.
  period = min((rules.whole_words() + 1 + gap) / (rules.max_mismatches + 2), max_period)
  if period - gap < 1 { return none }
  Blocks { period, size: period - gap }
}

// The number of sites from one block's start to the next one's.
pub fn Blocks.stride(self) -> Size { 64 * @period }

pub fn Blocks.count_in(self, panel: Panel) -> Size {
  (panel.site_count / 64 + @period - @size) / @period
}

// Hashes `count` blocks, from the one numbered `first`.
pub fn Blocks.hash(self, panel: Panel, first: Size, count: Size) -> Hashes {
  claim result.samples == panel.sample_count() and result.count == count
  claim every index in 0..count {
    every sample in 0..panel.sample_count() {
      result.at(index, sample) == @hash_at(panel, sample, first + index)
    }
  } by {
    prove is_hashed(
      result.bands[sample / band_samples],
      self,
      panel,
      first,
      count,
      sample / band_samples,
    )
  }

  samples = panel.sample_count()
  bands = parallel.filled_by(
    samples.ceil_div(band_samples),
    band => @hash_band(panel, first, count, band),
  )
  Hashes { bands, samples, count }
}

fn Blocks.hash_band(self, panel: Panel, first: Size, count: Size, band: Size) -> List<u32> {
  claim is_hashed(result, self, panel, first, count, band)

  (low, size) = (band * band_samples, band_size(band, panel.sample_count()))
  (from, to) = (first * @period, (first + count - 1) * @period + @size)
  var values = List.filled(count * size, u32(0))
  for i in 0..size {
    row = panel.row(low + i)[from..to]
    later = panel.row(min(low + i + rows_ahead, panel.sample_count() - 1))[from..to]
    var fetched = 0
    for index in 0..count {
      while fetched < (index + 1) * @period + 7 {
        later.prefetch(fetched)
        fetched += 8
      }

      words = row[index * @period..index * @period + @size]
      hash = hash_of(words)
      proof one_more_hash(values, self, panel, first, count, band, i, index, hash)
      values[index * size + i] = hash
    }
  }

  values
}

inline fn band_size(band: Size, samples: Size) -> Int {
  min(samples - band * band_samples, band_samples)
}

// Returns one band's hashes of one block.
inline fn Hashes.column(self, band: Size, index: Size) -> [u32] {
  claim result.size == rows_in(band, @samples)
  claim every i, hash in result { hash == @at(index, band * band_samples + i) }

  @bands[band].chunk(index, band_size(band, @samples))
}

inline fn hash_of(words: [u64]) -> u32 {
  var hash: u64 = 0
  for word in words { hash = (hash.rotate_left(29) ^ word) *% hash_factor }
  u32(((hash ^ (hash >> 32)) *% hash_factor) >> 32)
}

// Groups the samples by one of the hashed blocks. Returns none if a group is crowded.
pub fn Hashes.sharers(self, index: Size, max_group: Int) -> Sharers? {
  claim if result is some(sharers) { sharers.is_in_order() }
  claim if result is some(sharers) {
    every b in 0..@samples {
      every a in 0..b {
        if @at(index, a) == @at(index, b) { sharers.has_pair(a, b) }
      }
    }
  }

  (suspects, hashes) = @maybe_shared(index)
  groups = Groups.of(hashes, max_group)
  var result = Sharers { samples: [], ends: [], largest: groups.largest_size() }
  if result.largest > max_group { return none }
  for number in 0..groups.group_count() {
    invariant has_groups(result, suspects, groups, number)

    group = groups.shared(number, max_group)
    if not group.is_empty() { result.add(suspects, group) }
  }

  result
}

// Adds a group of the suspects at these positions.
inline fn Sharers.add(edit self, suspects: [u32], group: [u32]) {
  proved require @is_in_order(), @samples.size == begin_of(@ends, @ends.size)
  proved require is_rising(suspects), every at in 1..group.size { group[at - 1] < group[at] }
  claim @is_in_order() and @samples.size == begin_of(@ends, @ends.size)
  claim every a in suspects {
    every b in suspects {
      if (old self).has_pair(a, b) { @has_pair(a, b) }
    }
  }

  claim every i in 0..suspects.size {
    every j in 0..suspects.size {
      if has_both(group, i, j) { @has_pair(suspects[i], suspects[j]) }
    }
  }

  spec before = @samples
  for done, at in group {
    invariant before.is_prefix_of(@samples) and @samples.size == before.size + done

    @samples.push(suspects[at])
  }

  @ends.push(@samples.size)
  prove every i in 0..group.size { @samples[before.size..][i] == suspects[group[i]] }

  prove @samples[begin_of(@ends, @ends.size - 1)..@ends[@ends.size - 1]] == @samples[before.size..]
}

// Returns the samples that may share the block's hash with another, and their hashes. Most are
// alone, which two sets of bits show more quickly than a table of groups could.
fn Hashes.maybe_shared(self, index: Size) -> (List<u32>, List<u64>) {
  claim result.0.size == result.1.size
    and are_suspects(self, index, result.0, result.1, result.0.size, @samples)
  claim every b in 0..@samples {
    every a in 0..b {
      if @at(index, a) == @at(index, b) { has_both(result.0, a, b) }
    }
  }

  marks = @marks(index)
  var samples = List<u32>(), hashes = List<u64>(), sample = 0, kept = 0
  for band in 0..@bands.size {
    invariant sample == min(band * band_samples, @samples)
      and are_suspects(self, index, samples, hashes, kept, sample)
    invariant has_repeats(self, index, marks, samples, kept, sample)

    samples.grow_to(kept + band_samples, 0)
    hashes.grow_to(kept + band_samples, 0)
    for i, hash in @column(band, index) {
      invariant sample == band * band_samples + i
        and are_suspects(self, index, samples, hashes, kept, sample)

      // Whether one is kept is hard to predict, so it's stored either way, and then overwritten.
      (samples[kept], hashes[kept]) = (u32(sample), hash)
      kept += Int(is_repeated(marks, hash))
      sample += 1
    }
  }

  samples.truncate(kept)
  hashes.truncate(kept)
  (samples, hashes)
}

fn Hashes.marks(self, index: Size) -> List<Mark> {
  claim are_marked(self, index, result, @samples)

  var marks = List.filled(1 << max(@samples.bit_width() - 2, 0), [u64(0); 2])
  for band in 0..@bands.size {
    for i, hash in @column(band, index) {
      invariant are_marked(self, index, marks, band * band_samples + i)

      add_mark(edit marks, hash)
    }
  }

  marks
}

inline fn add_mark(edit marks: [Mark], hash: u32) {
  claim is_marked(marks, 0, hash)
    and (is_marked(marks, 1, hash) or not is_marked(old marks, 0, hash))
  claim every other in 0..1 << 32 {
    every times in 0..2 {
      if is_marked(old marks, times, other) { is_marked(marks, times, other) }
    }
  }

  edit mark = marks[mark_of(hash, marks.size)]
  (mark[0], mark[1]) = marked(mark[0], mark[1], hash % 64)
}

inline fn marked(once: u64, twice: u64, at: Int) -> (u64, u64) {
  require 0 <= at < 64
  claim every bit in 0..64 { has_bit(result.0, bit) == (has_bit(once, bit) or bit == at) } by bits
  claim every bit in 0..64 {
    has_bit(result.1, bit) == (has_bit(twice, bit) or (bit == at and has_bit(once, bit)))
  } by bits

  bit = u64(1) << at
  (once | bit, twice | (once & bit))
}

inline fn is_repeated(marks: [Mark], hash: u32) -> Bool {
  claim result == is_marked(marks, 1, hash)

  (marks[mark_of(hash, marks.size)][1] >> Int(hash % 64)) & 1 == 1
}

// The number of marks is a power of two.
inline fn mark_of(hash: u32, mark_count: Size) -> Int { Int(hash >> 6) & (mark_count - 1) }
