// The chromosomes to be searched. They're all of one length, and each is known by its sample
// number.
must only panic explicitly

// Sample numbers and sites are stored in 32 bits.
pub const max_samples = 0xffff_ffff
pub const max_sites = 0xffff_ffff

pub type SampleCount = Int where 0 <= it <= max_samples
pub type Site = Int where 0 <= it <= max_sites

// A window's sites make one word.
pub type Width = Int where 1 <= it <= 64

pub data Pair { first: u32, second: u32 }

// columns[c][sample] holds sites 64 * c to 64 * c + 63, packed as in bits.stet. The search visits
// every sample at one place before it moves on, so those are kept together.
pub type Panel {
  pub readonly site_count: Site,
  pub readonly sample_count: SampleCount,
  columns: List<List<u64>>,
}

pub fn Panel.new(site_count: Site) -> Panel {
  Panel { site_count, sample_count: 0, columns: List.filled(site_count.ceil_div(64), List<u64>()) }
}

// Adds a packed chromosome, as the next sample.
pub fn Panel.add(edit self, words: [u64]) {
  require words.size == @site_count.ceil_div(64), @sample_count < max_samples

  for index, word in words { @columns[index].push(word) }
  @sample_count += 1
}

// Sets words[sample] to that sample's sites from `start` to `start + width`.
pub simd fn Panel.read_window(self, start: Site, width: Width, edit words: [u64]) {
  require start + width <= @site_count, words.size == @sample_count

  shift = start % 64
  mask = u64.max_value() >> (64 - width)

  // If the window is all in one column, these are the same, and the mask drops what `high` adds.
  low = @columns[start / 64][..words.size]
  high = @columns[(start + width - 1) / 64][..words.size]
  for sample in 0..words.size {
    words[sample] = ((low[sample] >> shift) | (high[sample] <<% 1 <<% (63 - shift))) & mask
  }
}

// Returns the first site at or after `from` where the pair differs, or else the chromosome's end.
pub fn Panel.agreement_end(self, pair: Pair, from: Site) -> Site {
  require from <= @site_count, @has(pair)

  var site = from
  while site < @site_count {
    ahead = @differences(pair, site / 64) >> (site % 64)
    if ahead != 0 { return min(site + ahead.trailing_zeros(), @site_count) }
    if @site_count - site <= 64 - site % 64 { break }
    site += 64 - site % 64
  }

  @site_count
}

// Returns the site just after the pair's last difference before `from`, or 0 if there's none.
pub inline fn Panel.agreement_start(self, pair: Pair, from: Site) -> Site {
  require from <= @site_count, @has(pair)

  var site = from
  while site > 0 {
    last = site - 1
    behind = @differences(pair, last / 64) <<% (63 - last % 64)
    if behind != 0 { return site - behind.leading_zeros() }
    site = last - last % 64
  }

  0
}

pub fn Panel.has(self, pair: Pair) -> Bool {
  pair.first < @sample_count and pair.second < @sample_count
}

inline fn Panel.differences(self, pair: Pair, column: Size) -> u64 {
  require column < @columns.size, @has(pair)

  @columns[column][pair.first] ^ @columns[column][pair.second]
}
