// Looks ahead for the few matches that could become segments, so that the rest needn't have runs.
//
// Rows are marked out in blocks of a few words. A block is small enough that any segment has one
// more than its allowance of mismatches, so the pair has the same words throughout one of them. The
// samples are grouped by each block's hash, and only the pairs in those groups are looked at.
import masks
import parallel
import cpu/simd512
import ./groups { Groups, hash_factor }
import ./panel { Pair, Panel, Site }
import ./runs { Lead, Rules }

// Longer blocks would hardly weed out more pairs.
const max_period = 16

// A sketch has a byte for each of this many words around a block.
const sketch_words = 64
type Sketch = [u8; sketch_words]

const rows_ahead = 12

// The samples whose blocks one thread hashes.
const band_samples = 528

// Block b has `size` words, from word b * period.
pub type Sieve {
  rules: Rules,
  period: Int where 1 <= it <= max_period,
  size: Int where 1 <= it <= max_period,

  // A segment through a block has `min_same` words that are the same, within `reach` of the block.
  reach: Size,
  min_same: Int,
}

// Returns none if segments can be too short to have enough blocks, or too unlike.
pub fn Sieve.for_rules(rules: Rules) -> Sieve? {
  // With more, a sketch couldn't rule out any pair.
  if rules.max_mismatches >= sketch_words { return none }

  // If a window can lie in two words, a gap keeps it from spoiling two blocks.
  gap = Int(64 % rules.width != 0 and rules.max_mismatches > 0)

  // At worst, a segment begins just after a block does.
  period = min(((rules.min_length - 63) / 64 + 1 + gap) / (rules.max_mismatches + 2), max_period)
  size = period - gap
  if size < 1 or rules.min_length < 127 { return none }

  whole_words = (rules.min_length - 63) / 64
  reach = min(whole_words - size, (sketch_words - size) / 2)
  min_same = size + reach - (1 + gap) * rules.max_mismatches
  Sieve { rules, period, size, reach, min_same }
}

// Returns the number of windows to sift at once, which have about this many blocks. By default
// that's enough to keep the cores busy, and to dwarf the blocks after a batch that have to be
// hashed too.
pub fn Sieve.batch_windows(self, panel: Panel, blocks: Size?) -> Size {
  usual = ((1 << 16) / max(panel.sample_count(), 1)).clamp(16, 1024)
  (blocks else max(usual, 8 * @rules.max_mismatches)) * 64 * @period / @rules.width
}

// Returns lists of leads, which include each match that can begin a segment and whose first window
// is from `from` up to `until`. With `is_fresh`, so do those that began earlier and have the window
// `from`. Returns none if a block is crowded, since it could have far too many pairs.
pub fn Sieve.find_leads(
  self,
  panel: Panel,
  from: Site,
  until: Site,
  is_fresh: Bool,
) -> List<List<Lead>>? {
  (width, stride) = (@rules.width, 64 * @period)
  first = if is_fresh {
    max(from * width / stride - 1, 0)
  } else {
    max((from - 1) * width + 1, 0).ceil_div(stride)
  }

  last = ((until - 1) * width).ceil_div(stride) + @rules.max_mismatches
  block_count = (panel.site_count / 64 - @size + @period) / @period
  count = max(min(last + 1, block_count) - first, 0)
  if count == 0 { return [] }

  hashes = @hash_blocks(panel, first, count)
  lists = parallel.filled_by(count, i => {
    search = Search { from, until, is_fresh, block: first + i, is_first: is_fresh and i == 0 }
    (samples, shared) = repeated_hashes(hashes, i, count, panel.sample_count())
    groups = Groups.of(shared, @rules.max_group)
    if groups.largest_size() > @rules.max_group { fail CrowdedBlock {} }
    @leads_in(panel, search, samples, groups)
  }) catch _ {
    return none
  }

  lists
}

type CrowdedBlock {}

type Search { from: Site, until: Site, is_fresh: Bool, block: Size, is_first: Bool }

// Returns the hashes a band of samples at a time, and within a band a block at a time.
fn Sieve.hash_blocks(self, panel: Panel, first: Size, count: Size) -> List<u32> {
  samples = panel.sample_count()
  var hashes = List.filled(samples * count, u32(0))
  (from, to) = (first * @period, (first + count - 1) * @period + @size)
  hashes.parallel_chunks(band_samples * count, (at, edit band) => {
    (low, band_size) = (at / count, band.size / count)
    for i in 0..band_size {
      later = panel.row(min(low + i + 4, samples - 1))[from..to]
      row = panel.row(low + i)[from..to]
      var fetched = 0
      for block in 0..count {
        while fetched < (block + 1) * @period + 7 {
          later.prefetch(fetched)
          fetched += 8
        }

        var hash: u64 = 0
        for word in row[block * @period..block * @period + @size] {
          hash = (hash.rotate_left(29) ^ word) *% hash_factor
        }

        band[block * band_size + i] = u32(((hash ^ (hash >> 32)) *% hash_factor) >> 32)
      }
    }
  })

  hashes
}

// Returns the samples that may share one block's hash with another, and their hashes. Most are
// alone, which two sets of bits show more quickly than a table of groups could.
fn repeated_hashes(
  hashes: [u32],
  block: Size,
  count: Size,
  samples: Size,
) -> (List<u32>, List<u64>) {
  var marks = List.filled(1 << max(samples.bit_width() - 2, 0), [u64(0); 2])
  mask = marks.size - 1
  for band in hashes.chunks(band_samples * count) {
    for hash in band.chunk(block, band.size / count) {
      edit mark = marks[Int(hash >> 6) & mask]
      bit = u64(1) << Int(hash & 63)
      mark[1] |= mark[0] & bit
      mark[0] |= bit
    }
  }

  var kept = List<u32>(), shared = List<u64>(), sample = 0, size = 0
  for band in hashes.chunks(band_samples * count) {
    // Whether a hash is kept is hard to predict, so it's stored either way, and then overwritten.
    kept.grow_to(size + band_samples, 0)
    shared.grow_to(size + band_samples, 0)
    for hash in band.chunk(block, band.size / count) {
      (kept[size], shared[size]) = (u32(sample), hash)
      size += Int((marks[Int(hash >> 6) & mask][1] >> Int(hash & 63)) & 1)
      sample += 1
    }
  }

  kept.truncate(size)
  shared.truncate(size)
  (kept, shared)
}

// Returns the leads of the grouped pairs. Each group's rows are fetched once, and then stay in the
// cache for all of its pairs.
simd fn Sieve.leads_in(
  self,
  panel: Panel,
  search: Search,
  samples: [u32],
  groups: Groups,
) -> List<Lead> {
  simd512.enable()
  word = search.block * @period
  from = max(word - max(@reach, @period), 0)
  in_reach = bit_range(max(word - @reach, 0) - from, word + @size + @reach - from)
    & bit_range(0, min(panel.row_size() - from, sketch_words))

  // A pair that's the same from the last block to this one got its leads there.
  since_last = if search.block == 0 or search.is_first {
    none
  } else {
    bit_range(word - @period - from, word - from)
  }

  var members = List<u32>(), ends = List<Size>()
  groups.each_shared(group => {
    for index in group { members.push(samples[index]) }
    ends.push(members.size)
  })

  largest = groups.largest_size()
  var sketches = List.filled(largest, [u8(0); sketch_words]), alike = List.filled(largest, u32(0))
  var leads = List<Lead>(), begin = 0
  for end in ends {
    group = members[begin..end]
    for at, second in group {
      if (begin + at) % 16 == 0 {
        for later in members[min(begin + at + 32, members.size)..].first_items(16) {
          panel.prefetch(later, from)
        }
      }

      if members.get(begin + at + rows_ahead) is some(later) {
        panel.prefetch_words(later, from + 8, sketch_words - 7)
      }

      row = panel.row(second)[from..]
      sketch = sketch_of(row)
      sketches[at] = sketch
      var count = 0
      for i, earlier in sketches[..at] {
        same = masks.bitmask_x64(k => earlier[k] == sketch[k]) & in_reach
        alike[count] = group[i]
        count += Int(same.count_ones() >= @min_same)
      }

      for first in alike[..count] {
        same = same_words(panel.row(first)[from..], row)
        if since_last is some(mask) and same & mask == mask { continue }

        // These are the words around the block in which the pair is known to agree.
        offset = word - from
        left = word - (~(same <<% (63 - offset) <<% 1)).leading_zeros()
        right = word + (~(same >> offset)).trailing_zeros()
        @add_leads(
          panel,
          search,
          Pair { first, second },
          64 * left,
          min(64 * right, panel.site_count),
          edit leads,
        )
      }
    }

    begin = end
  }

  leads
}

fn bit_range(from: Size, to: Size) -> u64 {
  (u64.max_value() >> (64 - to)) & (u64.max_value() <<% from)
}

inline fn sketch_of(words: [u64]) -> Sketch {
  var sketch = [u8(0); sketch_words]
  if words.size >= sketch_words {
    for k in 0..sketch_words { sketch[k] = u8((words[k] *% hash_factor) >> 56) }
  } else {
    for k, word in words { sketch[k] = u8((word *% hash_factor) >> 56) }
  }

  sketch
}

// Returns a bit for each of the first 64 words, which is set if they're the same.
inline fn same_words(a: [u64], b: [u64]) -> u64 {
  require a.size == b.size

  if a.size >= 64 { return masks.bitmask_x64(k => a[k] == b[k]) }
  var same: u64 = 0
  for k, word in a { same |= u64(word == b[k]) <<% k }
  same
}

// Adds the matches that a segment could take to this block, where the pair agrees from `left` up to
// `right`.
inline fn Sieve.add_leads(
  self,
  panel: Panel,
  search: Search,
  pair: Pair,
  left: Site,
  right: Site,
  edit leads: List<Lead>,
) {
  (width, stride) = (@rules.width, 64 * @period)
  earliest = max(search.from * width, (search.block - @rules.max_mismatches - 1) * stride)
  var start = panel.agreement_start(pair, left), matched = right, passed = 0
  loop {
    first = start.ceil_div(width)
    if first < search.until and (first >= search.from or search.is_fresh) {
      seed_end = (max(first, search.from) + 1) * width
      if matched >= seed_end or panel.agreement_end_before(pair, matched, seed_end) == seed_end {
        if Lead(panel, @rules, pair, start, matched, search.until) is some(lead) {
          leads.push(lead)
        }
      }
    }

    // Steps back over the window that has the difference.
    passed += 1
    if passed > @rules.max_mismatches or (first - 1) * width <= earliest { break }
    matched = (first - 1) * width
    start = panel.agreement_start(pair, matched)
  }
}
