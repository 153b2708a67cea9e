// Why comparing words is the same as comparing their sites.
part of panel

proof fn top_difference(a: u64, b: u64) {
  require a ^ b != 0
  claim has_bit(a, (a ^ b).bit_width() - 1) != has_bit(b, (a ^ b).bit_width() - 1) by bits
}

// The word's bits are the sample's sites from `start`, and then zeros.
spec fn is_window(panel: Panel, sample: Int, start: Int, width: Int, word: u64) -> Bool {
  every bit in 0..64 {
    has_bit(word, bit) == (bit < width and panel.is_set(sample, start + bit))
  }
}

proof fn same_window(panel: Panel, a: Int, b: Int, start: Int, width: Width, x: u64, y: u64) {
  require is_window(panel, a, start, width, x), is_window(panel, b, start, width, y)
  claim (x == y) == panel.are_same(a, b, start, start + width)
}

proof fn same_windows(panel: Panel, words: [u64], start: Site, width: Width) {
  require words.size == panel.sample_count(), start + width <= panel.site_count
  require every sample in 0..words.size {
    words[sample] == window_of(panel.row(sample), start, width)
  }

  claim panel.has_words(words, start, start + width)

  prove every a in 0..words.size {
    every b in 0..words.size {
      (words[a] == words[b]) == panel.are_same(a, b, start, start + width)
    }
  } by {
    same_window(panel, a, b, start, width, words[a], words[b])
  }
}

pub proof fn sharers_by_word(panel: Panel, words: [u64], from: Int, to: Int, sample: Int) {
  require panel.has_words(words, from, to), 0 <= sample < words.size
  claim panel.sharers(sample, from, to) == words.count_of(words[sample])

  prove every n in 0..=words.size {
    range_list(0, n).count(other => panel.are_same(sample, other, from, to))
      == words[..n].count_of(words[sample])
  }
}

proof fn same_above(a: u64, b: u64) {
  claim every bit in 0..64 {
    if bit >= (a ^ b).bit_width() { has_bit(a, bit) == has_bit(b, bit) }
  } by bits
}

proof fn last_difference(panel: Panel, pair: Pair, start: Site, width: Width, x: u64, y: u64) {
  require panel.has(pair), start + width <= panel.site_count
  require x == window_of(panel.row(pair.first), start, width),
    y == window_of(panel.row(pair.second), start, width)
  claim (x ^ y).bit_width() <= width
    and panel.agrees_from(pair, start + (x ^ y).bit_width(), start + width)
  claim x ^ y == 0 or not panel.agrees(pair, start + (x ^ y).bit_width() - 1)

  same_above(x, y)
  if x ^ y != 0 { top_difference(x, y) }
}

pub proof fn same_words_agree(panel: Panel, pair: Pair, from: Int, to: Int) {
  require every word in from..to { panel.has_same_word(pair, word) }
  claim panel.agrees_from(pair, 64 * from, min(64 * to, panel.site_count))
}

pub proof fn agreeing_word(panel: Panel, pair: Pair, word: Int) {
  require panel.has(pair),
    0 <= word < panel.site_count / 64,
    panel.agrees_from(pair, 64 * word, 64 * word + 64)
  claim panel.has_same_word(pair, word)

  (x, y) = (panel.row(pair.first)[word], panel.row(pair.second)[word])
  if x != y {
    top_difference(x, y)
    prove not panel.agrees(pair, 64 * word + (x ^ y).bit_width() - 1)
  }
}
