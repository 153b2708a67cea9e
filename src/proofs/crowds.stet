// Why a lead that's kept has a window that isn't crowded.
part of crowds

spec fn is_rising(windows: [Site]) -> Bool {
  every later in 0..windows.size {
    every at in 0..later { windows[at] < windows[later] }
  }
}

// One of the windows begins at or after the site `start`, and is before the window `until`.
spec fn has_one_of(windows: [Site], width: Int, start: Int, until: Int) -> Bool {
  any window in windows { start <= window * width and window < until }
}

spec fn is_noted(latest: [Int], from: Int, lead: Lead) -> Bool {
  0 <= lead.first_mismatch - 1 - from < latest.size
    and lead.start <= latest[lead.first_mismatch - 1 - from]
}

// Its masks have only sites of its window.
spec fn Spot.is_within(self, width: Int) -> Bool {
  is_mask_within(@low, @low_mask, @window * width, (@window + 1) * width)
    and is_mask_within(@high, @high_mask, @window * width, (@window + 1) * width)
}

spec fn is_mask_within(word: Int, mask: u64, from: Int, to: Int) -> Bool {
  every bit in 0..64 {
    if has_bit(mask, bit) { from <= 64 * word + bit < to }
  }
}

spec fn Spot.word_in(self, row: [u64]) -> u64 {
  ((row.get(@low) else 0) & @low_mask) | ((row.get(@high) else 0) & @high_mask)
}

spec fn Hash.slot_of(self, word: u64) -> Int {
  opaque

  claim 0 <= result < 1 << @bits

  Int((word *% @factor) >> (64 - @bits))
}

spec fn Hash.slot_at(self, panel: Panel, spot: Spot, sample: Int) -> Int {
  opaque

  claim 0 <= result < 1 << @bits

  if 0 <= sample < panel.sample_count() { @slot_of(spot.word_in(panel.row(sample))) } else { 0 }
}

spec fn in_slot(panel: Panel, hash: Hash, spot: Spot, samples: Int, slot: Int) -> Int {
  range_list(0, samples).count(sample => hash.slot_at(panel, spot, sample) == slot)
}

// They count this many samples, as far as a byte can.
spec fn are_counts(counts: [u8], panel: Panel, hash: Hash, spot: Spot, samples: Int) -> Bool {
  opaque

  counts.size == 1 << hash.bits
    and every slot, count in counts { count == min(in_slot(panel, hash, spot, samples, slot), 255) }
}

// Every sample that's crowded in its window has a busy slot.
spec fn Tally.is_sound(self, panel: Panel, rules: Rules, hash: Hash) -> Bool {
  opaque

  every sample in 0..panel.sample_count() {
    if is_crowded(panel, rules, sample, @spot.window) {
      @busy_slots is some(busy) and busy.has(hash.slot_at(panel, @spot, sample))
    }
  }
}

spec fn are_tallies(
  tallies: [Tally],
  panel: Panel,
  rules: Rules,
  hash: Hash,
  windows: [Site],
) -> Bool {
  tallies.size == windows.size and every i, it in tallies {
    it.spot.window == windows[i] and it.is_sound(panel, rules, hash)
  }
}

spec fn are_usable(tallies: [Tally], panel: Panel, rules: Rules, hash: Hash) -> Bool {
  every later, it in tallies {
    it.is_sound(panel, rules, hash)
      and every at in 0..later { tallies[at].spot.window < it.spot.window }
  }
}

pub spec fn are_crowds(crowded: BitSet, panel: Panel, rules: Rules, window: Int) -> Bool {
  opaque

  every sample in 0..panel.sample_count() {
    crowded.has(sample) == is_crowded(panel, rules, sample, window)
  }
}

spec fn Windows.are_marked(self, is_needed: [Bool], lead: Lead) -> Bool {
  every i in @windows_of(lead).0 - @from..lead.first_mismatch - @from {
    0 <= i < is_needed.size and is_needed[i]
  }
}

// `crowded` is right for each of the lead's windows.
spec fn Windows.has_crowds(self, panel: Panel, crowded: [BitSet], lead: Lead) -> Bool {
  every i in @windows_of(lead).0 - @from..lead.first_mismatch - @from {
    0 <= i < crowded.size and are_crowds(crowded[i], panel, @rules, @from + i)
  }
}

spec fn Windows.has_crowds_of(self, panel: Panel, crowded: [BitSet], lists: [List<Lead>]) -> Bool {
  every leads in lists {
    every lead in leads { @has_crowds(panel, crowded, lead) }
  }
}

proof fn no_busy_slots(
  windows: Windows,
  panel: Panel,
  hash: Hash,
  lists: [List<Lead>],
  chosen: [Site],
  tallies: [Tally],
) {
  require all_sound_leads(lists, panel, windows.rules, windows.from, windows.until)
  require are_tallies(tallies, panel, windows.rules, hash, chosen),
    every it in tallies { it.busy_slots is none }
  require every leads in lists {
    every lead in leads {
      has_one_of(chosen, windows.rules.width, lead.start, lead.first_mismatch)
    }
  }

  claim all_seeded(lists, panel, windows.rules)

  rules = windows.rules
  prove every leads in lists {
    every lead in leads { has_seed(panel, rules, lead.pair, lead.start) }
  } by {
    has_a_window(lead, panel, rules, windows.until)
    if chosen.find_where(
      window => lead.start <= window * rules.width and window < lead.first_mismatch
    ) is some(at) {
      prove tallies[at].is_sound(panel, rules, hash)
    }
  }
}

proof fn masked_bits(x: u64, y: u64, mask: u64) {
  require (x & mask) != (y & mask)
  claim 0 < ((x ^ y) & mask).bit_width() <= 64 by bits
  claim has_bit(mask, ((x ^ y) & mask).bit_width() - 1) by bits
  claim has_bit(x, ((x ^ y) & mask).bit_width() - 1)
    != has_bit(y, ((x ^ y) & mask).bit_width() - 1) by bits
}

proof fn same_masked(panel: Panel, a: Size, b: Size, from: Int, to: Int, word: u32, mask: u64) {
  require a < panel.sample_count(), b < panel.sample_count(), to <= panel.site_count
  require panel.are_same(a, b, from, to), is_mask_within(word, mask, from, to)
  claim ((panel.row(a).get(word) else 0) & mask) == ((panel.row(b).get(word) else 0) & mask)

  if word < panel.row_size() {
    (x, y) = (panel.row(a)[word], panel.row(b)[word])
    if (x & mask) != (y & mask) {
      masked_bits(x, y, mask)
      site = 64 * word + ((x ^ y) & mask).bit_width() - 1
      prove from <= site < to and panel.is_set(a, site) != panel.is_set(b, site)
    }
  }
}

proof fn crowd_fills_slot(panel: Panel, rules: Rules, hash: Hash, spot: Spot, sample: Size) {
  require spot.is_within(rules.width),
    sample < panel.sample_count(),
    (spot.window + 1) * rules.width <= panel.site_count
  claim panel.sharers(sample, spot.window * rules.width, (spot.window + 1) * rules.width)
    <= in_slot(panel, hash, spot, panel.sample_count(), hash.slot_at(panel, spot, sample))

  (from, to) = (spot.window * rules.width, (spot.window + 1) * rules.width)
  prove every other in 0..panel.sample_count() {
    if panel.are_same(sample, other, from, to) {
      hash.slot_at(panel, spot, other) == hash.slot_at(panel, spot, sample)
    }
  } by {
    same_masked(panel, sample, other, from, to, spot.low, spot.low_mask)
    same_masked(panel, sample, other, from, to, spot.high, spot.high_mask)
  }
}
