// The chromosomes to be searched. They're all of one length, and each is known by its sample
// number.
must only panic explicitly

part proofs/panel

import ./bits { has_bit }

// Sample numbers and sites are stored in 32 bits.
pub const max_samples = 0xffff_ffff
pub const max_sites = 0xffff_ffff

pub type SampleCount = Int where 0 <= it <= max_samples
pub type Site = Int where 0 <= it <= max_sites

// A window's sites make one word.
pub type Width = Int where 1 <= it <= 64

pub data Pair { first: u32, second: u32 }

// Pairs are sorted by this.
pub spec fn Pair.rank(self) -> Int { @first * (1 << 32) + @second }

// Rows that come a few at a time share a shelf, up to this size.
const shared_shelf_words = 1 << 17

// How many rows ahead to prefetch, when reading the same place in each.
const rows_ahead = 24

// Each chromosome is a row of words, packed as in bits.stet. Text comes a row at a time, and a
// pair's run is followed along two rows, so neither has to transpose anything.
//
// The rows lie end to end on shelves. A core that reads text can fill a shelf by itself, and no
// memory is lost in rounding up each row's size.
pub type Panel {
  pub readonly site_count: Site,
  shelves: List<List<u64>>,
  places: List<Place>,  // by sample
}
  claim @shelves.size <= @places.size <= max_samples
  claim every place in @places {
    place.shelf < @shelves.size
      and place.at + @site_count.ceil_div(64) <= @shelves[place.shelf].size
  }

type Place { shelf: u32, at: u32 }

// A site's value, a bit at a time. The claims below say that the shifts and masks agree with it.
pub spec fn Panel.is_set(self, sample: Int, site: Int) -> Bool {
  opaque

  0 <= sample < @places.size
    and 0 <= site < @site_count
    and has_bit(@row(sample)[site / 64], site % 64)
}

pub spec fn Panel.agrees(self, pair: Pair, site: Int) -> Bool {
  @is_set(pair.first, site) == @is_set(pair.second, site)
}

// The two samples agree at every site from `from` up to `to`.
pub spec fn Panel.are_same(self, a: Int, b: Int, from: Int, to: Int) -> Bool {
  every site in from..to { @is_set(a, site) == @is_set(b, site) }
}

pub spec fn Panel.agrees_from(self, pair: Pair, from: Int, to: Int) -> Bool {
  @are_same(pair.first, pair.second, from, to)
}

// The number of samples that have this one's sites from `from` up to `to`, counting it too.
pub spec fn Panel.sharers(self, sample: Int, from: Int, to: Int) -> Int {
  range_list(0, @places.size).count(other => @are_same(sample, other, from, to))
}

// Two samples have the same word just if they have the same sites from `from` up to `to`.
pub spec fn Panel.has_words(self, words: [u64], from: Int, to: Int) -> Bool {
  words.size == @places.size and every a in 0..words.size {
    every b in 0..words.size { (words[a] == words[b]) == @are_same(a, b, from, to) }
  }
}

pub spec fn Panel.has_same_word(self, pair: Pair, word: Int) -> Bool {
  @has(pair) and 0 <= word < @row_size() and @row(pair.first)[word] == @row(pair.second)[word]
}

pub fn Panel.new(site_count: Site) -> Panel {
  claim result.site_count == site_count and result.sample_count() == 0

  Panel { site_count, shelves: [], places: [] }
}

pub fn Panel.sample_count(self) -> SampleCount { @places.size }

pub fn Panel.row_size(self) -> Size { @site_count.ceil_div(64) }

// Adds the `count` packed chromosomes in `words`, as the next samples.
pub fn Panel.add(edit self, take words: List<u64>, count: Size) {
  require words.size == count * @row_size(), @places.size + count <= max_samples
  require words.size <= 0xffff_ffff
  claim @site_count == old @site_count and @sample_count() == old @sample_count() + count
  claim every sample in 0..old @sample_count() { @row(sample) == (old self).row(sample) }
  claim every index in 0..count {
    @row(old @sample_count() + index) == (old words)[index * @row_size()..(index + 1) * @row_size()]
  }

  if count == 0 { return }
  row_size = @row_size()
  var at: Size = 0
  if edit @shelves.last() is some(shelf) and shelf.size + words.size <= shared_shelf_words {
    at = shelf.size
    shelf.reserve_exact(shared_shelf_words - at)
    shelf.append(words)
  } else {
    @shelves.push(words)
  }

  for index in 0..count {
    @places.push(Place { shelf: u32(@shelves.size - 1), at: u32(at + index * row_size) })
  }
}

pub inline fn Panel.row(self, sample: Size) -> [u64] {
  require sample < @places.size

  place = @places[sample]
  @shelves[place.shelf][place.at..place.at + @row_size()]
}

// Hints that this word of the sample's row will be read soon. Either may be out of range.
pub inline fn Panel.prefetch(self, sample: Int, word: Size) {
  if @places.get(sample) is some(place) { @shelves[place.shelf].prefetch(place.at + word) }
}

// The same, for a cache line of every eight words.
pub inline fn Panel.prefetch_words(self, sample: Size, from: Size, count: Size) {
  place = @places.get(sample) else return
  shelf = @shelves[place.shelf][..]
  for line in 0..count.ceil_div(8) { shelf.prefetch(place.at + from + 8 * line) }
}

// Sets words[sample] to that sample's sites from `start` to `start + width`.
pub fn Panel.read_window(self, start: Site, width: Width, edit words: [u64]) {
  require start + width <= @site_count, words.size == @places.size
  claim every sample in 0..words.size { words[sample] == window_of(@row(sample), start, width) }
  claim @has_words(words, start, start + width) by { same_windows(self, words, start, width) }

  for sample in 0..words.size {
    @prefetch(sample + rows_ahead, (start + width - 1) / 64)
    words[sample] = window_of(@row(sample), start, width)
  }
}

// Each sample's 64 sites before `from`, or as many as there are. Most agreements begin there, and
// rows are too far apart in memory to visit for each of a window's many pairs.
pub type Lookback { pub readonly from: Site, words: List<u64> }

pub fn Lookback.new() -> Lookback { Lookback { from: 0, words: [] } }

pub spec fn Lookback.is_of(self, panel: Panel) -> Bool {
  @from <= panel.site_count
    and @words.size == panel.sample_count()
    and (@from == 0 or every sample in 0..@words.size {
      @words[sample] == window_of(panel.row(sample), max(@from - 64, 0), min(@from, 64))
    })
}

pub fn Lookback.move_to(edit self, panel: Panel, from: Site) {
  require from <= panel.site_count
  claim @is_of(panel) and @from == from

  @from = from
  @words.truncate(panel.sample_count())
  @words.grow_to(panel.sample_count(), 0)
  if from > 0 {
    panel.read_window(max(from - 64, 0), min(from, 64), edit @words)
  }
}

// Returns what Panel.agreement_start does.
pub inline fn Lookback.agreement_start(self, panel: Panel, pair: Pair) -> Site {
  require panel.has(pair)
  proved require @is_of(panel)
  claim result <= @from and panel.agrees_from(pair, result, @from)
  claim result == 0 or not panel.agrees(pair, result - 1)

  if @from == 0 { return 0 }
  first = max(@from - 64, 0)
  differences = @words[pair.first] ^ @words[pair.second]
  proof last_difference(panel, pair, first, @from - first, @words[pair.first], @words[pair.second])
  if differences == 0 { return panel.agreement_start(pair, first) }
  first + differences.bit_width()
}

inline fn window_of(row: [u64], start: Site, width: Width) -> u64 {
  require start + width <= 64 * row.size

  // If the window is all in one word, these are the same, and the mask drops what `high` adds.
  join(row[start / 64], row[(start + width - 1) / 64], start % 64, width)
}

// Returns `width` bits from the bit `shift` of `low`, going on into `high`.
inline fn join(low: u64, high: u64, shift: Int, width: Width) -> u64 {
  require 0 <= shift < 64
  claim every bit in 0..64 {
    has_bit(result, bit)
      == (bit < width
        and if shift + bit < 64 {
          has_bit(low, shift + bit)
        } else {
          has_bit(high, shift + bit - 64)
        })
  } by bits

  ((low >> shift) | (high <<% 1 <<% (63 - shift))) & (u64.max_value() >> (64 - width))
}

// Returns the first site at or after `from` where the pair differs, or else the chromosome's end.
pub inline fn Panel.agreement_end(self, pair: Pair, from: Site) -> Site {
  require from <= @site_count, @has(pair)

  @agreement_end_before(pair, from, @site_count)
}

// Returns the first site from `from` up to `limit` where the pair differs, or else `limit`.
pub inline fn Panel.agreement_end_before(self, pair: Pair, from: Site, limit: Site) -> Site {
  require from <= limit <= @site_count, @has(pair)
  claim from <= result <= limit
  claim @agrees_from(pair, from, result)
  claim result == limit or not @agrees(pair, result)

  (a, b) = (@row(pair.first), @row(pair.second))
  var site = from
  while site < limit {
    bit = next_difference(a[site / 64], b[site / 64], site % 64)
    end = site - site % 64 + bit
    if end >= limit { return limit }
    if bit < 64 { return end }
    site = end
  }

  limit
}

// Returns the site just after the pair's last difference before `from`, or 0 if there's none.
pub inline fn Panel.agreement_start(self, pair: Pair, from: Site) -> Site {
  require from <= @site_count, @has(pair)
  claim result <= from
  claim @agrees_from(pair, result, from)
  claim result == 0 or not @agrees(pair, result - 1)

  (a, b) = (@row(pair.first), @row(pair.second))
  var site = from
  while site > 0 {
    last = site - 1
    bit = previous_difference(a[last / 64], b[last / 64], last % 64)
    site = last - last % 64 + bit + 1
    if bit >= 0 { return site }
  }

  0
}

pub fn Panel.has(self, pair: Pair) -> Bool {
  pair.first < @places.size and pair.second < @places.size
}

// Returns the lowest bit at or above `from` in which the words differ, or else 64.
inline fn next_difference(a: u64, b: u64, from: Int) -> Int {
  require 0 <= from < 64
  claim from <= result <= 64
  claim every bit in 0..64 {
    if from <= bit < result { has_bit(a, bit) == has_bit(b, bit) }
  } by bits

  claim result == 64 or has_bit(a, result) != has_bit(b, result) by bits

  ((a ^ b) & (u64.max_value() <<% from)).trailing_zeros()
}

// Returns the highest bit at or below `from` in which the words differ, or else -1.
inline fn previous_difference(a: u64, b: u64, from: Int) -> Int {
  require 0 <= from < 64
  claim -1 <= result <= from
  claim every bit in 0..64 {
    if result < bit <= from { has_bit(a, bit) == has_bit(b, bit) }
  } by bits

  claim result == -1 or has_bit(a, result) != has_bit(b, result) by bits

  63 - ((a ^ b) & (u64.max_value() >> (63 - from))).leading_zeros()
}
