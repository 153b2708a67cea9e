// The chromosomes to be searched. They're all of one length, and each is known by its sample
// number.
must only panic explicitly

// Sample numbers and sites are stored in 32 bits.
pub const max_samples = 0xffff_ffff
pub const max_sites = 0xffff_ffff

pub type SampleCount = Int where 0 <= it <= max_samples
pub type Site = Int where 0 <= it <= max_sites

// A window's sites make one word.
pub type Width = Int where 1 <= it <= 64

pub data Pair { first: u32, second: u32 }

// columns[c][sample] holds sites 64 * c to 64 * c + 63, packed as in bits.stet. The search visits
// every sample at one place before it moves on, so those are kept together.
pub type Panel {
  pub readonly site_count: Site,
  pub readonly sample_count: SampleCount,
  columns: List<List<u64>>,
}
  claim @columns.size == @site_count.ceil_div(64)
  claim every column in @columns { column.size == @sample_count }

// A site's value, a bit at a time. The claims below say that the shifts and masks agree with it.
pub spec fn Panel.is_set(self, sample: Int, site: Int) -> Bool {
  0 <= sample < @sample_count
    and 0 <= site < @site_count
    and has_bit(@columns[site / 64][sample], site % 64)
}

pub spec fn Panel.agrees(self, pair: Pair, site: Int) -> Bool {
  @is_set(pair.first, site) == @is_set(pair.second, site)
}

spec fn has_bit(word: u64, bit: Int) -> Bool { 0 <= bit < 64 and (word >> bit) & 1 == 1 }

pub fn Panel.new(site_count: Site) -> Panel {
  Panel { site_count, sample_count: 0, columns: List.filled(site_count.ceil_div(64), List<u64>()) }
}

// Adds a packed chromosome, as the next sample.
pub fn Panel.add(edit self, words: [u64]) {
  require words.size == @site_count.ceil_div(64), @sample_count < max_samples

  for index, word in words { @columns[index].push(word) }
  @sample_count += 1
}

// Sets words[sample] to that sample's sites from `start` to `start + width`.
pub simd fn Panel.read_window(self, start: Site, width: Width, edit words: [u64]) {
  require start + width <= @site_count, words.size == @sample_count

  shift = start % 64
  mask = u64.max_value() >> (64 - width)

  // If the window is all in one column, these are the same, and the mask drops what `high` adds.
  low = @columns[start / 64][..words.size]
  high = @columns[(start + width - 1) / 64][..words.size]
  for sample in 0..words.size {
    words[sample] = ((low[sample] >> shift) | (high[sample] <<% 1 <<% (63 - shift))) & mask
  }
}

// Returns the first site at or after `from` where the pair differs, or else the chromosome's end.
pub fn Panel.agreement_end(self, pair: Pair, from: Site) -> Site {
  require from <= @site_count, @has(pair)
  claim from <= result <= @site_count
  claim every site in from..result { @agrees(pair, site) }
  claim result == @site_count or not @agrees(pair, result)

  var site = from
  while site < @site_count {
    column = @columns[site / 64]
    bit = next_difference(column[pair.first], column[pair.second], site % 64)
    end = site - site % 64 + bit
    if end >= @site_count { return @site_count }
    if bit < 64 { return end }
    site = end
  }

  @site_count
}

// Returns the site just after the pair's last difference before `from`, or 0 if there's none.
pub inline fn Panel.agreement_start(self, pair: Pair, from: Site) -> Site {
  require from <= @site_count, @has(pair)
  claim result <= from
  claim every site in result..from { @agrees(pair, site) }
  claim result == 0 or not @agrees(pair, result - 1)

  var site = from
  while site > 0 {
    invariant site <= from and every passed in site..from { @agrees(pair, passed) }

    last = site - 1
    column = @columns[last / 64]
    bit = previous_difference(column[pair.first], column[pair.second], last % 64)
    site = last - last % 64 + bit + 1
    if bit >= 0 { return site }
  }

  0
}

pub fn Panel.has(self, pair: Pair) -> Bool {
  pair.first < @sample_count and pair.second < @sample_count
}

// Returns the lowest bit at or above `from` in which the words differ, or else 64.
inline fn next_difference(a: u64, b: u64, from: Int) -> Int {
  require 0 <= from < 64
  claim from <= result <= 64
  claim every bit in 0..64 {
    if from <= bit < result { has_bit(a, bit) == has_bit(b, bit) }
  } by bits

  claim result == 64 or has_bit(a, result) != has_bit(b, result) by bits

  ((a ^ b) & (u64.max_value() <<% from)).trailing_zeros()
}

// Returns the highest bit at or below `from` in which the words differ, or else -1.
inline fn previous_difference(a: u64, b: u64, from: Int) -> Int {
  require 0 <= from < 64
  claim -1 <= result <= from
  claim every bit in 0..64 {
    if result < bit <= from { has_bit(a, bit) == has_bit(b, bit) }
  } by bits

  claim result == -1 or has_bit(a, result) != has_bit(b, result) by bits

  63 - ((a ^ b) & (u64.max_value() >> (63 - from))).leading_zeros()
}
