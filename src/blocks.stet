// Marks rows out in blocks of a few words, and groups the samples by each block's hash.
//
// A block is small enough that any segment has one more than its allowance of mismatches. So the
// pair has the same words throughout one of them, and is grouped there.
import ./buckets { begin_of }
import ./groups { Groups, hash_factor }
import ./panel { Panel }
import ./rules { Rules }

// Longer blocks would hardly weed out more pairs.
const max_period = 16

// The samples whose blocks one thread hashes. With a power of two, the hashes of one sample would
// all compete for the same lines of the cache.
const band_samples = 528

// How many rows ahead to prefetch.
const rows_ahead = 4

type Words = Int where 1 <= it <= max_period

// Block b has `size` words, from word b * period.
pub data Blocks { period: Words, size: Words }

// The hashes of `count` blocks, a band of samples at a time, and within a band a block at a time.
pub type Hashes { values: List<u32>, count: Size }

// The samples that share a block's hash, a group after another. Each group is in order.
pub data Sharers { samples: List<u32>, ends: List<Size>, largest: Size }

pub spec fn is_rising(samples: [u32]) -> Bool {
  every later in 0..samples.size {
    every at in 0..later { samples[at] < samples[later] }
  }
}

pub spec fn Sharers.is_in_order(self) -> Bool {
  every index, end in @ends {
    begin_of(@ends, index) <= end <= @samples.size
      and is_rising(@samples[begin_of(@ends, index)..end])
  }
}

// A segment has room for enough blocks, and no window can spoil two of them.
pub spec fn Blocks.suit(self, rules: Rules) -> Bool {
  @size <= @period
    and (rules.max_mismatches + 1) * @period + @size - 1 <= rules.whole_words()
    and (@size < @period or rules.max_mismatches == 0 or not rules.can_straddle())
}

// Returns none if a segment can be too short to have enough blocks.
pub fn Blocks.for_rules(rules: Rules) -> Blocks? {
  claim if result is some(blocks) { blocks.suit(rules) }

  // If a window can lie in two words, a gap keeps it from spoiling two blocks.
  gap = Int(rules.can_straddle() and rules.max_mismatches > 0)

  // At worst, a segment begins just after a block does, and so loses nearly a period.
  period = min((rules.whole_words() + 1 + gap) / (rules.max_mismatches + 2), max_period)
  if period - gap < 1 { return none }
  Blocks { period, size: period - gap }
}

// The number of sites from one block's start to the next one's.
pub fn Blocks.stride(self) -> Size { 64 * @period }

pub fn Blocks.count_in(self, panel: Panel) -> Size {
  (panel.site_count / 64 + @period - @size) / @period
}

// Hashes `count` blocks, from the one numbered `first`.
pub fn Blocks.hash(self, panel: Panel, first: Size, count: Size) -> Hashes {
  samples = panel.sample_count()
  var values = List.filled(samples * count, u32(0))
  (from, to) = (first * @period, (first + count - 1) * @period + @size)
  values.parallel_chunks(band_samples * count, (at, edit band) => {
    (low, band_size) = (at / count, band.size / count)
    for i in 0..band_size {
      row = panel.row(low + i)[from..to]
      later = panel.row(min(low + i + rows_ahead, samples - 1))[from..to]
      var fetched = 0
      for block in 0..count {
        while fetched < (block + 1) * @period + 7 {
          later.prefetch(fetched)
          fetched += 8
        }

        band[block * band_size + i] = hash_of(row[block * @period..block * @period + @size])
      }
    }
  })

  Hashes { values, count }
}

inline fn hash_of(words: [u64]) -> u32 {
  var hash: u64 = 0
  for word in words { hash = (hash.rotate_left(29) ^ word) *% hash_factor }
  u32(((hash ^ (hash >> 32)) *% hash_factor) >> 32)
}

// Groups the samples by one of the hashed blocks. Returns none if a group is crowded.
pub fn Hashes.sharers(self, index: Size, max_group: Int) -> Sharers? {
  claim if result is some(sharers) { sharers.is_in_order() }

  (suspects, hashes) = @maybe_shared(index)
  groups = Groups.of(hashes, max_group)
  var result = Sharers { samples: [], ends: [], largest: groups.largest_size() }
  if result.largest > max_group { return none }
  for number in 0..groups.group_count() {
    invariant result.is_in_order()
      and result.samples.size == begin_of(result.ends, result.ends.size)

    group = groups.shared(number, max_group)
    if not group.is_empty() { result.add(suspects, group) }
  }

  result
}

// Adds a group of the suspects at these positions.
inline fn Sharers.add(edit self, suspects: [u32], group: [u32]) {
  proved require @is_in_order(), @samples.size == begin_of(@ends, @ends.size)
  proved require is_rising(suspects), every at in 1..group.size { group[at - 1] < group[at] }
  claim @is_in_order() and @samples.size == begin_of(@ends, @ends.size)

  spec before = @samples
  for done, at in group {
    invariant before.is_prefix_of(@samples) and @samples.size == before.size + done
    invariant every i in 0..done {
      group[i] < suspects.size and @samples[before.size + i] == suspects[group[i]]
    }

    invariant is_rising(@samples[before.size..])

    prove every i in 0..done { group[i] < at }
    @samples.push(suspects[at])
  }

  prove every index, end in @ends {
    @samples[begin_of(@ends, index)..end] == before[begin_of(@ends, index)..end]
  }

  @ends.push(@samples.size)
}

// Returns the samples that may share the block's hash with another, and their hashes. Most are
// alone, which two sets of bits show more quickly than a table of groups could.
fn Hashes.maybe_shared(self, index: Size) -> (List<u32>, List<u64>) {
  claim is_rising(result.0)

  // Each has 64 bits for hashes that were seen, and 64 for those that were seen again.
  var marks = List.filled(1 << max((@values.size / @count).bit_width() - 2, 0), [u64(0); 2])
  mask = marks.size - 1
  for band in @values.chunks(band_samples * @count) {
    for hash in band.chunk(index, band.size / @count) {
      edit mark = marks[Int(hash >> 6) & mask]
      bit = u64(1) << Int(hash & 63)
      mark[1] |= mark[0] & bit
      mark[0] |= bit
    }
  }

  var samples = List<u32>(), hashes = List<u64>(), sample = 0, kept = 0
  for band in @values.chunks(band_samples * @count) {
    invariant 0 <= kept <= samples.size
      and is_rising(samples[..kept])
      and every at in 0..kept { samples[at] < sample }

    samples.grow_to(kept + band_samples, 0)
    hashes.grow_to(kept + band_samples, 0)
    for hash in band.chunk(index, band.size / @count) {
      invariant 0 <= kept <= samples.size
        and is_rising(samples[..kept])
        and every at in 0..kept { samples[at] < sample }

      // Whether one is kept is hard to predict, so it's stored either way, and then overwritten.
      (samples[kept], hashes[kept]) = (u32(sample), hash)
      kept += Int((marks[Int(hash >> 6) & mask][1] >> Int(hash & 63)) & 1)
      sample += 1
    }
  }

  samples.truncate(kept)
  hashes.truncate(kept)
  (samples, hashes)
}
