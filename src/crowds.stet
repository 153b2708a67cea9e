// Keeps the leads that may start a run, which takes a window that isn't crowded.
//
// Any one of a lead's windows will do. So the words are tallied in just a few windows, which
// between them fall in every lead. Only the leads that this leaves in doubt have their windows
// grouped.
import bitset { BitSet }
import masks
import parallel
import ./groups { Groups, hash_factor }
import ./panel { Panel, Site, Width }
import ./rules { Rules }
import ./runs { Lead, all_sound_leads }

// Two groups that share a slot can pass for a crowd, but they'll hardly do so with both hashes.
const hash_factors: [u64; 2] = [hash_factor, 0xd6e8_feb8_6659_fd93]

// A thread tallies some windows together, as they're near each other in a row. With more than this,
// their counts wouldn't stay in its cache.
const max_windows_together = 8

// It finds the slots of this many samples before it counts any, so that neither waits for the
// other.
const samples_together = 512

// How many rows ahead to prefetch.
const rows_ahead = 16

// Those from `from` up to `until`.
type Windows { rules: Rules, from: Site, until: Site }

// Where a window lies in a row, and how to hash it. Its sites needn't be shifted into order for
// that.
type Spot { window: Site, low: u32, high: u32, low_mask: u64, high_mask: u64 }

type Hash { factor: u64, bits: Int where 6 <= it <= 32 }

// The slots that enough of a window's words fall in to make a crowd, if there are any.
type Tally { spot: Spot, busy_slots: BitSet? }

// Deletes the leads that have only crowded windows from `from` up to `until`. Returns whether any
// of those goes on past there, or none if it would be quicker to seed from every window.
pub fn drop_crowded(
  edit lists: List<List<Lead>>,
  panel: Panel,
  rules: Rules,
  from: Site,
  until: Site,
) -> Bool? {
  proved require all_sound_leads(lists, panel, rules, until)
  claim all_sound_leads(lists, panel, rules, until)

  if rules.max_group >= panel.sample_count() { return false }
  windows = Windows { rules, from, until }
  var doubtful = lists.take()
  for factor in hash_factors {
    hash = Hash { factor, bits: max(panel.sample_count().bit_width(), 6) }
    unclear = windows.take_unclear(panel, hash, edit doubtful)
    lists.append(replace(edit doubtful, unclear))
    if doubtful.all(leads => leads.is_empty()) { return false }
  }

  crowded = try windows.group_windows(panel, doubtful)
  var goes_on = false
  for edit leads in doubtful {
    leads.retain(lead => {
      (first, end) = windows.windows_of(lead)
      is_crowded = crowded[first - from..end - from].all(samples => samples.has(lead.pair.first))
      if is_crowded and end == until { goes_on = true }
      not is_crowded
    })
  }

  lists.append(doubtful)
  goes_on
}

inline fn Windows.windows_of(self, lead: Lead) -> (Int, Int) {
  (max(Int(lead.start).ceil_div(@rules.width), @from), Int(lead.first_mismatch))
}

// Takes out and returns the leads for which a tally can't show a window that isn't crowded.
fn Windows.take_unclear(
  self,
  panel: Panel,
  hash: Hash,
  edit lists: [List<Lead>],
) -> List<List<Lead>> {
  proved require all_sound_leads(lists, panel, @rules, @until)
  claim all_sound_leads(lists, panel, @rules, @until)
    and all_sound_leads(result, panel, @rules, @until)

  spots = @choose_windows(lists).map(window => Spot(window, @rules.width))
  parts = spots.chunks(spots.size.ceil_div(8).clamp(1, max_windows_together)).list()
  tallies = parallel.map(parts, part => tally(panel, hash, part, @rules.max_group)).flatten()
  if tallies.all(it => it.busy_slots is none) { return [] }

  unclear =
    parallel.map(lists, leads => leads.filter(it => not @is_clear(panel, hash, tallies, it)))
  lists.parallel_each((i, edit leads) => {
    if not unclear[i].is_empty() { leads.retain(it => @is_clear(panel, hash, tallies, it)) }
  })

  unclear
}

// Returns the fewest windows that include one of each lead's.
fn Windows.choose_windows(self, lists: [List<Lead>]) -> List<Site> {
  if lists.all(leads => leads.is_empty()) { return [] }

  // For each window, the latest start of a lead whose match ends with it.
  var latest = List.filled(@until - @from, -1)
  for leads in lists {
    for lead in leads {
      edit start = latest[lead.first_mismatch - 1 - @from]
      start = max(start, lead.start)
    }
  }

  var chosen = List<Site>(), last_site = -1
  for i, start in latest {
    if start > last_site {
      chosen.push(@from + i)
      last_site = (@from + i) * @rules.width
    }
  }

  chosen
}

fn Spot.new(window: Site, width: Width) -> Spot {
  (start, end) = (window * width, (window + 1) * width)
  mask = (u64.max_value() >> (64 - width)).rotate_left(start % 64)
  low_mask = mask & (u64.max_value() <<% (start % 64))
  Spot {
    window,
    low: u32(start / 64),
    high: u32((end - 1) / 64),
    low_mask,
    high_mask: mask & ~low_mask,
  }
}

inline fn Hash.slot(self, row: [u64], spot: Spot) -> u32 {
  word = (row[spot.low] & spot.low_mask) | (row[spot.high] & spot.high_mask)
  u32((word *% @factor) >> (64 - @bits))
}

// A word has at most as many samples as its slot, so there's no need to tell words apart.
fn tally(panel: Panel, hash: Hash, spots: [Spot], max_group: Int) -> List<Tally> {
  (samples, slot_count) = (panel.sample_count(), 1 << hash.bits)
  var counts = List.filled(spots.size * slot_count, u8(0))
  var slots = [[u32(0); samples_together]; max_windows_together]
  for from in 0..samples by samples_together {
    size = min(samples_together, samples - from)
    for k in 0..size {
      (row, later) = (panel.row(from + k), panel.row(min(from + k + rows_ahead, samples - 1)))
      for i, spot in spots {
        later.prefetch(spot.low)
        slots[i][k] = hash.slot(row, spot)
      }
    }

    // A count that reaches the top stays there, and is taken for a crowd.
    for i in 0..spots.size {
      edit own = counts.chunk(i, slot_count)
      for slot in slots[i][..size] { own[slot] += u8(own[slot] < 255) }
    }
  }

  List.filled_by(spots.size, i => {
    Tally {
      spot: spots[i],
      busy_slots: slots_over(counts.chunk(i, slot_count), u8(min(max_group, 254))),
    }
  })
}

simd fn slots_over(counts: [u8], limit: u8) -> BitSet? {
  var most: u8 = 0
  for count in counts { most = max(most, count) }
  if most <= limit { return none }
  var words = List<u64>()
  for at in 0..counts.size by 64 { words.push(masks.bitmask_x64(k => counts[at + k] > limit)) }
  BitSet.of_words(words)
}

fn Windows.is_clear(self, panel: Panel, hash: Hash, tallies: [Tally], lead: Lead) -> Bool {
  (first, end) = @windows_of(lead)
  for it in tallies[tallies.partition_point(it => it.spot.window < first)..] {
    if it.spot.window >= end { break }
    busy_slots = it.busy_slots else return true
    if not busy_slots.has(hash.slot(panel.row(lead.pair.first), it.spot)) { return true }
  }

  false
}

// Returns for each of the leads' windows the samples that are crowded in it. Returns none if they
// have so many that checking each would take longer than seeding from every window.
fn Windows.group_windows(self, panel: Panel, lists: [List<Lead>]) -> List<BitSet>? {
  var is_needed = List.filled(@until - @from, false), work = 0
  for leads in lists {
    for lead in leads {
      (first, end) = @windows_of(lead)
      work += end - first
      if work > 2 * panel.sample_count() * (@until - @from) { return none }
      is_needed[first - @from..end - @from].fill(true)
    }
  }

  parallel.filled_by(is_needed.size, i => {
    var crowded = BitSet.new()
    if is_needed[i] {
      var groups = Groups.new()
      groups.fill(panel, (@from + i) * @rules.width, @rules.width, @rules.max_group)
      for sample in 0..panel.sample_count() {
        if groups.size_of(sample) > @rules.max_group { crowded.add(sample) }
      }
    }

    crowded
  })
}
