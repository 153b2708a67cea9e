// The first table, which groups the samples that have the same word in one window.
import ./panel { Panel, SampleCount, Site, Width }

// It's above every sample's number.
pub const no_sample: u32 = 0xffff_ffff

pub type Groups {
  // Each sample's word.
  pub readonly words: List<u64>,

  // The next higher sample with the same word. It's no_sample for the last of a group, and for all
  // of a crowded group. So following it from a sample gives those that it may start a match with.
  pub readonly next: List<u32>,

  // How many samples have the same word, counting this one and those above it.
  sizes: List<u32>,

  // A hash table with linear probing, of the lowest sample so far with each word. Its size is a
  // power of two, and most of it is empty.
  slots: List<u32>,
}

pub fn Groups.new(sample_count: SampleCount) -> Groups {
  Groups {
    words: List.filled(sample_count, u64(0)),
    next: List.filled(sample_count, no_sample),
    sizes: List.filled(sample_count, u32(0)),
    slots: List.filled(4 << sample_count.bit_width(), no_sample),
  }
}

// Groups the samples by the window at `start`. A group of more than `max_group` is crowded.
pub fn Groups.fill(edit self, panel: Panel, start: Site, width: Width, max_group: Int) {
  panel.read_window(start, width, edit @words)
  @slots.fill(no_sample)
  var largest: u32 = 0
  for sample in reverse 0..@words.size {
    slot = find_slot(@slots, @words, @words[sample])
    above = @slots[slot]
    size = if above == no_sample { 1 } else { @sizes[above] + 1 }
    @slots[slot] = u32(sample)
    @next[sample] = above
    @sizes[sample] = size
    largest = max(largest, size)
  }

  if largest > max_group { @unlink_crowded(max_group) }
}

// Only a group's lowest sample has its whole size, so each one passes that on to the next.
fn Groups.unlink_crowded(edit self, max_group: Int) {
  for sample in 0..@next.size {
    if @sizes[sample] > max_group and @next[sample] != no_sample {
      @sizes[@next[sample]] = @sizes[sample]
      @next[sample] = no_sample
    }
  }
}

// Returns the slot of a sample that has this word, or else the empty one where it belongs.
inline fn find_slot(slots: [u32], words: [u64], word: u64) -> Int {
  var slot = home_slot(word, slots.size)
  while slots[slot] != no_sample and words[slots[slot]] != word {
    slot = (slot + 1) & (slots.size - 1)
  }

  slot
}

// The factor is 2^64 over the golden ratio. Folding the product's halves together lets every site
// affect the low bits.
inline fn home_slot(word: u64, slot_count: Size) -> Int {
  factor = u64(0x9e37_79b9_7f4a_7c15)
  Int(((word *% factor) ^ word.mul_high(factor)) & u64(slot_count - 1))
}
