// Keeps the leads that may start a run, which takes a window that isn't crowded.
//
// Any one of a lead's windows will do. So the words are tallied in just a few windows, which
// between them fall in every lead. Only the leads that this leaves in doubt have their windows
// grouped.
part proofs/crowds

import bitset { BitSet }
import masks
import parallel
import ./bits { has_bit }
import ./budget { Meter, group_steps, tally_steps }
import ./groups { Groups, hash_factor, what_groups_say }
import ./leads { Lead, all_sound_leads, are_seeded, has_a_window }
import ./panel { Panel, Site, Width }
import ./rules { Rules, has_seed, is_crowded }
import ./sieve { Obstacle }

// Two groups that share a slot can pass for a crowd, but they'll hardly do so with both hashes.
const hash_factors: [u64; 2] = [hash_factor, 0xd6e8_feb8_6659_fd93]

// A thread tallies some windows together, as they're near each other in a row. With more than this,
// their counts wouldn't stay in its cache.
const max_windows_together = 8

// It finds the slots of this many samples before it counts any, so that neither waits for the
// other.
const samples_together = 512

// How many rows ahead to prefetch.
const rows_ahead = 16

// Those from `from` up to `until`.
type Windows { rules: Rules, from: Site, until: Site }

// Where a window lies in a row, and how to hash it. Its sites needn't be shifted into order for
// that.
type Spot { window: Site, low: u32, high: u32, low_mask: u64, high_mask: u64 }

type Hash { factor: u64, bits: Int where 6 <= it <= 32 }

// The slots that enough of a window's words fall in to make a crowd, if there are any.
type Tally { spot: Spot, busy_slots: BitSet? }

pub spec fn all_seeded(lists: [List<Lead>], panel: Panel, rules: Rules) -> Bool {
  every leads in lists { are_seeded(leads, panel, rules) }
}

pub spec fn is_among(lead: Lead, lists: [List<Lead>]) -> Bool {
  any leads in lists { leads.has(lead) }
}

// Every window of its first match is crowded, from the one numbered `from`.
pub spec fn is_crowded_out(lead: Lead, panel: Panel, rules: Rules, from: Int) -> Bool {
  opaque

  every window in max(Int(lead.start).ceil_div(rules.width), from)..lead.first_mismatch {
    is_crowded(panel, rules, lead.pair.first, window)
  }
}

// Whether any of the matches that were dropped goes on past the last window.
pub type Dropped = all_end | some_go_on

// Deletes the leads that have only crowded windows from `from` up to `until`. It fails if it would
// be quicker to seed from every window.
pub fn drop_crowded(
  edit lists: List<List<Lead>>,
  panel: Panel,
  rules: Rules,
  from: Site,
  until: Site,
  edit meter: Meter,
) -> Dropped {
  proved require all_sound_leads(lists, panel, rules, from, until)
  claim all_sound_leads(lists, panel, rules, from, until)
  claim if succeeds { all_seeded(lists, panel, rules) }
  claim if succeeds {
    every lead: Lead {
      if is_among(lead, old lists) and not is_among(lead, lists) {
        is_crowded_out(lead, panel, rules, from)
          and (result is :some_go_on or lead.first_mismatch != until)
      }
    }
  }

  if rules.max_group >= panel.sample_count() { return :all_end }

  windows = Windows { rules, from, until }
  var doubtful = lists.take()
  for factor in hash_factors {
    invariant every lead: Lead {
      if is_among(lead, old lists) { is_among(lead, lists) or is_among(lead, doubtful) }
    }

    hash = Hash { factor, bits: max(panel.sample_count().bit_width(), 6) }
    unclear = windows.take_unclear(panel, hash, edit doubtful, edit meter)
    lists.append(replace(edit doubtful, unclear))
    if doubtful.all(leads => leads.is_empty()) { return :all_end }
  }

  crowded = windows.group_windows(panel, doubtful, edit meter) else fail Obstacle.crowds
  var dropped = Dropped.all_end
  for at, edit leads in doubtful {
    invariant all_sound_leads(doubtful, panel, rules, from, until)
      and all_seeded(doubtful[..at], panel, rules)

    if leads.any(
      lead => lead.first_mismatch == until and windows.is_all_crowded(panel, crowded, lead)
    ) {
      dropped = :some_go_on
    }

    leads.retain(lead => not windows.is_all_crowded(panel, crowded, lead))
  }

  lists.append(doubtful)
  dropped
}

inline fn Windows.is_all_crowded(self, panel: Panel, crowded: [BitSet], lead: Lead) -> Bool {
  claim if lead.is_sound(panel, @rules, @until) and @has_crowds(panel, crowded, lead) {
    if result {
      is_crowded_out(lead, panel, @rules, @from)
    } else {
      has_seed(panel, @rules, lead.pair, lead.start)
    }
  }

  (first, end) = @windows_of(lead)
  for window in first..end {
    prove if @has_crowds(panel, crowded, lead) {
      are_crowds(crowded[window - @from], panel, @rules, window)
    }

    if not crowded[window - @from].has(lead.pair.first) { return false }
  }

  true
}

inline fn Windows.windows_of(self, lead: Lead) -> (Int, Int) {
  (max(Int(lead.start).ceil_div(@rules.width), @from), Int(lead.first_mismatch))
}

// Takes out and returns the leads for which a tally can't show a window that isn't crowded.
fn Windows.take_unclear(
  self,
  panel: Panel,
  hash: Hash,
  edit lists: [List<Lead>],
  edit meter: Meter,
) -> List<List<Lead>> {
  proved require all_sound_leads(lists, panel, @rules, @from, @until)
  claim all_sound_leads(lists, panel, @rules, @from, @until)
    and all_sound_leads(result, panel, @rules, @from, @until)
  claim all_seeded(lists, panel, @rules)
  claim every lead: Lead {
    if is_among(lead, old lists) { is_among(lead, lists) or is_among(lead, result) }
  }

  chosen = @choose_windows(panel, lists)
  tallies = tally_all(panel, @rules, hash, chosen)
  meter.add(tally_steps * chosen.size * panel.sample_count())
  if tallies.all(it => it.busy_slots is none) {
    proof no_busy_slots(self, panel, hash, lists, chosen, tallies)
    return []
  }

  unclear =
    parallel.map(lists, leads => leads.filter(it => not @is_clear(panel, hash, tallies, it)))
  lists.parallel_each((i, edit leads) => {
    invariant all_sound_leads(lists, panel, @rules, @from, @until)
      and all_seeded(lists[..i], panel, @rules)
    invariant every left in i..lists.size { lists[left] == (old lists)[left] }
    invariant every done in 0..i {
      every lead in (old lists)[done] { lists[done].has(lead) or unclear[done].has(lead) }
    }

    if not unclear[i].is_empty() { leads.retain(it => @is_clear(panel, hash, tallies, it)) }
  })

  unclear
}

// Returns the fewest windows that include one of each lead's.
fn Windows.choose_windows(self, panel: Panel, lists: [List<Lead>]) -> List<Site> {
  proved require all_sound_leads(lists, panel, @rules, @from, @until)
  claim is_rising(result)
  claim every leads in lists {
    every lead in leads {
      has_one_of(result, @rules.width, lead.start, lead.first_mismatch)
    }
  }

  if lists.all(leads => leads.is_empty()) { return [] }

  // For each window, the latest start of a lead whose match ends with it.
  var latest = List.filled(@until - @from, -1)
  for at, leads in lists {
    invariant latest.size == @until - @from
      and every i, start in latest { start < 0 or start <= (@from + i) * @rules.width }

    for k, lead in leads {
      invariant every done in lists[..at] {
        every it in done { is_noted(latest, @from, it) }
      }

      invariant every it in leads[..k] { is_noted(latest, @from, it) }

      edit start = latest[lead.first_mismatch - 1 - @from]
      start = max(start, lead.start)
    }
  }

  var chosen = List<Site>(), last_site = -1
  for i, start in latest {
    invariant is_rising(chosen) and every window in chosen { window < @from + i }
    invariant last_site == if chosen.last() is some(last) { last * @rules.width } else { -1 }
    invariant every done in 0..i {
      latest[done] < 0 or has_one_of(chosen, @rules.width, latest[done], @from + done + 1)
    }

    if start > last_site {
      chosen.push(@from + i)
      last_site = (@from + i) * @rules.width
    }
  }

  chosen
}

fn Spot.new(window: Site, width: Width) -> Spot {
  claim result.window == window and result.is_within(width)

  (start, end) = (window * width, (window + 1) * width)
  (low_mask, high_mask) = masks_of(start % 64, width)
  Spot { window, low: u32(start / 64), high: u32((end - 1) / 64), low_mask, high_mask }
}

// Returns which bits of two words are the `width` from the bit `shift` of the first.
inline fn masks_of(shift: Int, width: Width) -> (u64, u64) {
  require 0 <= shift < 64
  claim every bit in 0..64 { has_bit(result.0, bit) == (shift <= bit < shift + width) } by bits
  claim every bit in 0..64 { has_bit(result.1, bit) == (64 + bit < shift + width) } by bits

  mask = u64.max_value() >> (64 - width)
  (mask <<% shift, mask >> 1 >> (63 - shift))
}

inline fn Hash.slot(self, row: [u64], spot: Spot) -> u32 {
  claim result == @slot_of(spot.word_in(row))

  word = (row[spot.low] & spot.low_mask) | (row[spot.high] & spot.high_mask)
  u32((word *% @factor) >> (64 - @bits))
}

fn tally_all(panel: Panel, rules: Rules, hash: Hash, windows: [Site]) -> List<Tally> {
  claim are_tallies(result, panel, rules, hash, windows)

  together = windows.size.ceil_div(8).clamp(1, max_windows_together)
  parts = parallel.filled_by(windows.size.ceil_div(together), i => {
    tally(panel, rules, hash, windows[i * together..min((i + 1) * together, windows.size)])
  })

  var tallies = List<Tally>()
  for i, part in parts {
    invariant are_tallies(tallies, panel, rules, hash, windows[..min(i * together, windows.size)])

    tallies.extend(part)
  }

  tallies
}

// A word has at most as many samples as its slot, so there's no need to tell words apart.
fn tally(panel: Panel, rules: Rules, hash: Hash, windows: [Site]) -> List<Tally> {
  claim are_tallies(result, panel, rules, hash, windows)

  spots = windows.map(window => Spot(window, rules.width))
  counts = count_slots(panel, hash, spots)
  List.filled_by(spots.size, i => Tally(panel, rules, hash, spots[i], counts[i]))
}

// Returns for each spot how many samples fall in each slot.
inline fn count_slots(panel: Panel, hash: Hash, spots: [Spot]) -> List<List<u8>> {
  claim result.size == spots.size
  claim every i, spot in spots {
    are_counts(result[i], panel, hash, spot, panel.sample_count())
  }

  samples = panel.sample_count()
  var counts = List.filled_by(spots.size, _ => List.filled(1 << hash.bits, u8(0)))
  var slots = [[u32(0); samples_together]; max_windows_together], from = 0
  while from < samples {
    size = min(samples_together, samples - from)
    find_slots(panel, hash, spots, from, size, edit slots)
    for i in 0..spots.size {
      invariant every done in 0..i {
        are_counts(counts[done], panel, hash, spots[done], from + size)
      }

      invariant every left in i..spots.size {
        are_counts(counts[left], panel, hash, spots[left], from)
      }

      add_slots(panel, hash, spots[i], from, slots[i][..size], edit counts[i])
    }

    from += size
  }

  counts
}

// Sets slots[i] to those of `size` samples at spots[i], beginning with the sample `from`.
inline fn find_slots(
  panel: Panel,
  hash: Hash,
  spots: [Spot],
  from: Size,
  size: Size,
  edit slots: [[u32; samples_together]; max_windows_together],
) {
  require spots.size <= max_windows_together, size <= samples_together
  claim every i, spot in spots {
    every k in 0..size { slots[i][k] == hash.slot_at(panel, spot, from + k) }
  }

  last = panel.sample_count() - 1
  for k in 0..size {
    (row, later) = (panel.row(from + k), panel.row(min(from + k + rows_ahead, last)))
    for i, spot in spots {
      invariant every j, it in spots {
        every done in 0..k + Int(j < i) { slots[j][done] == hash.slot_at(panel, it, from + done) }
      }

      later.prefetch(spot.low)
      slots[i][k] = hash.slot(row, spot)
    }
  }
}

// A count that reaches the top stays there, and is taken for a crowd.
inline fn add_slots(
  panel: Panel,
  hash: Hash,
  spot: Spot,
  from: Size,
  slots: [u32],
  edit counts: [u8],
) {
  proved require are_counts(counts, panel, hash, spot, from)
  proved require every k, slot in slots { slot == hash.slot_at(panel, spot, from + k) }
  claim are_counts(counts, panel, hash, spot, from + slots.size)

  for k, slot in slots {
    invariant are_counts(counts, panel, hash, spot, from + k)

    counts[slot] += u8(counts[slot] < 255)
  }
}

fn Tally.new(panel: Panel, rules: Rules, hash: Hash, spot: Spot, counts: [u8]) -> Tally {
  require (spot.window + 1) * rules.width <= panel.site_count
  proved require spot.is_within(rules.width),
    are_counts(counts, panel, hash, spot, panel.sample_count())
  claim result.spot == spot and result.is_sound(panel, rules, hash)

  busy_slots = slots_over(counts, u8(min(rules.max_group, 254)))
  prove every sample in 0..panel.sample_count() {
    if is_crowded(panel, rules, sample, spot.window) {
      busy_slots is some(busy) and busy.has(hash.slot_at(panel, spot, sample))
    }
  } by {
    crowd_fills_slot(panel, rules, hash, spot, sample)
  }

  Tally { spot, busy_slots }
}

simd fn slots_over(counts: [u8], limit: u8) -> BitSet? {
  claim every slot, count in counts { count <= limit or (result is some(busy) and busy.has(slot)) }

  var most: u8 = 0
  for count in counts { most = max(most, count) }
  if most <= limit { return none }
  var words = List<u64>()
  for index in 0..counts.size.ceil_div(64) {
    part = counts[64 * index..64 * index + 64]
    words.push(masks.bitmask_x64(k => part[k] > limit))
  }

  BitSet.of_words(words)
}

fn Windows.is_clear(self, panel: Panel, hash: Hash, tallies: [Tally], lead: Lead) -> Bool {
  claim if result
      and lead.is_sound(panel, @rules, @until)
      and are_usable(tallies, panel, @rules, hash) {
    has_seed(panel, @rules, lead.pair, lead.start)
  }

  (first, end) = @windows_of(lead)
  for at in tallies.partition_point(it => it.spot.window < first)..tallies.size {
    it = tallies[at]
    if it.spot.window >= end { break }
    if not (it.busy_slots is some(busy)
        and busy.has(hash.slot(panel.row(lead.pair.first), it.spot))) {
      prove if lead.is_sound(panel, @rules, @until) and are_usable(tallies, panel, @rules, hash) {
        has_seed(panel, @rules, lead.pair, lead.start)
      } by {
        prove first <= it.spot.window
      }

      return true
    }
  }

  false
}

// Returns for each of the leads' windows the samples that are crowded in it. Returns none if they
// have so many that checking each would take longer than seeding from every window.
fn Windows.group_windows(
  self,
  panel: Panel,
  lists: [List<Lead>],
  edit meter: Meter,
) -> List<BitSet>? {
  claim if result is some(crowded) { @has_crowds_of(panel, crowded, lists) }

  var is_needed = List.filled(@until - @from, false), work = 0
  for at, leads in lists {
    invariant every done in lists[..at] {
      every lead in done { @are_marked(is_needed, lead) }
    }

    for lead in leads {
      (first, end) = @windows_of(lead)
      work += end - first
      meter.add(tally_steps * (end - first))
      if work > 2 * panel.sample_count() * (@until - @from) { return none }
      is_needed[first - @from..end - @from].fill(true)
    }
  }

  meter.add(group_steps * is_needed.count(it => it) * panel.sample_count())
  parallel.filled_by(is_needed.size, i => {
    if is_needed[i] { crowded_samples(panel, @rules, @from + i) } else { BitSet.new() }
  })
}

pub fn crowded_samples(panel: Panel, rules: Rules, window: Site) -> BitSet {
  claim are_crowds(result, panel, rules, window)

  var groups = Groups.new(), crowded = BitSet.new()
  groups.fill(panel, window * rules.width, rules.width, rules.max_group)
  for sample in 0..panel.sample_count() {
    invariant every other: Size {
      crowded.has(other) == (other < sample and is_crowded(panel, rules, other, window))
    }

    proof what_groups_say(
      groups,
      panel,
      window * rules.width,
      (window + 1) * rules.width,
      rules.max_group,
      sample,
    )
    if groups.size_of(sample) > rules.max_group { crowded.add(sample) }
  }

  crowded
}
