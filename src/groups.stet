// The first table, which groups the samples that have the same word in one window.
import ./panel { Panel, Site, Width }

// It's 2^64 over the golden ratio. Every bit of a word affects the top of their product.
pub const hash_factor: u64 = 0x9e37_79b9_7f4a_7c15

// It's above every group's number.
const no_group: u32 = 0xffff_ffff

type Group { word: u64, size: u32, end: u32 = 0 }

// A part of `members`.
type Partners { from: u32, to: u32 }

pub type Groups {
  // Each sample's word.
  pub readonly words: List<u64>,

  // Whether any group has a pair and isn't crowded. If none does, the next two aren't filled in.
  pub readonly has_pairs: Bool,

  // The samples, a group at a time, and in order within each.
  members: List<u32>,

  // For each sample, the later ones in its group, or none if that's crowded.
  partners: List<Partners>,

  groups: List<Group>,
  group_of: List<u32>,

  // A hash table of group numbers, with linear probing. Its size is a power of two, and most of it
  // is empty.
  slots: List<u32>,
}

pub fn Groups.new() -> Groups {
  Groups {
    words: [],
    has_pairs: false,
    members: [],
    partners: [],
    groups: [],
    group_of: [],
    slots: [],
  }
}

// Returns the samples that this one may start a match with.
pub inline fn Groups.partners_of(self, sample: Size) -> [u32] {
  if not @has_pairs { return [] }
  partners = @partners[sample]
  @members[partners.from..partners.to]
}

// Groups the samples by the window at `start`. A group of more than `max_group` is crowded.
pub fn Groups.fill(edit self, panel: Panel, start: Site, width: Width, max_group: Int) {
  @words.grow_to(panel.sample_count(), 0)
  panel.read_window(start, width, edit @words)
  @count()
  @list_members(max_group)
}

// Groups these words, as if each were a sample's.
pub fn Groups.of(take words: List<u64>, max_group: Int) -> Groups {
  var result = Groups { ..Groups.new(), words }
  result.count()
  result.list_members(max_group)
  result
}

// The number of samples that have the same word as this one, counting it too.
pub fn Groups.size_of(self, sample: Size) -> Int { @groups[@group_of[sample]].size }

pub fn Groups.largest_size(self) -> Int { @groups.max_by(group => group.size)?.size else 0 }

// Calls `visit` with the samples of each group that has a pair. None may be crowded.
pub inline fn Groups.each_shared(self, visit: fn([u32])) {
  for group in @groups {
    if group.size > 1 { visit(@members[group.end - group.size..group.end]) }
  }
}

fn Groups.list_members(edit self, max_group: Int) {
  @has_pairs = @groups.any(group => 1 < group.size <= max_group)
  if not @has_pairs { return }
  @members.grow_to(@words.size, 0)
  @partners.grow_to(@words.size, Partners { from: 0, to: 0 })
  var end: u32 = 0
  for edit group in @groups {
    end += group.size
    group.end = end
  }

  // Each group is filled from its end, so `placed` counts a sample's partners.
  var placed = List.filled(@groups.size, u32(0))
  for sample in reverse 0..@words.size {
    index = @group_of[sample]
    group = @groups[index]
    from = group.end - placed[index]
    placed[index] += 1
    @members[from - 1] = u32(sample)
    @partners[sample] = Partners { from, to: if group.size > max_group { from } else { group.end } }
  }
}

fn Groups.count(edit self) {
  @slots.clear()
  @slots.grow_to(4 << @words.size.bit_width(), no_group)
  @group_of.grow_to(@words.size, 0)
  @groups.clear()
  for sample, word in @words {
    slot = find_slot(@slots, @groups, word)
    if @slots[slot] == no_group {
      @slots[slot] = u32(@groups.size)
      @groups.push(Group { word, size: 0 })
    }

    @group_of[sample] = @slots[slot]
    @groups[@slots[slot]].size += 1
  }
}

// Returns the slot of the group that has this word, or else the empty one where it belongs.
inline fn find_slot(slots: [u32], groups: [Group], word: u64) -> Int {
  var slot = home_slot(word, slots.size)
  while slots[slot] != no_group and groups[slots[slot]].word != word {
    slot = (slot + 1) & (slots.size - 1)
  }

  slot
}

// Folding the product's halves together lets every site affect the low bits.
inline fn home_slot(word: u64, slot_count: Size) -> Int {
  Int(((word *% hash_factor) ^ word.mul_high(hash_factor)) & u64(slot_count - 1))
}
