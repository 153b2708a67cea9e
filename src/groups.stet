// The first table, which groups the samples that have the same word in one window.
part proofs/groups

import ./panel { Panel, Site, Width, max_samples, sharers_by_word }

// It's 2^64 over the golden ratio. Every bit of a word affects the top of their product.
pub const hash_factor: u64 = 0x9e37_79b9_7f4a_7c15

// It's above every group's number.
const no_group: u32 = 0xffff_ffff

type Group { word: u64, size: u32, end: u32 = 0 }

// A part of `members`.
type Partners { from: u32, to: u32 }

pub type Groups {
  // Each sample's word.
  pub readonly words: List<u64>,

  // Whether any group has a pair and isn't crowded. If none does, the next two aren't filled in.
  pub readonly has_pairs: Bool,

  // The samples, a group at a time, and in order within each.
  members: List<u32>,

  // For each sample, the later ones in its group, or none if that's crowded.
  partners: List<Partners>,

  groups: List<Group>,
  group_of: List<u32>,

  // A hash table of group numbers, with linear probing. Its size is a power of two, and most of it
  // is empty.
  slots: List<u32>,
}

pub fn Groups.new() -> Groups {
  Groups {
    words: [],
    has_pairs: false,
    members: [],
    partners: [],
    groups: [],
    group_of: [],
    slots: [],
  }
}

// These are the groups of the sites from `from` up to `to`. A sample's partners are later ones
// that have its sites there, in order, and it has none if more than `max_group` samples do.
pub spec fn Groups.is_of(self, panel: Panel, from: Int, to: Int, max_group: Int) -> Bool {
  panel.has_words(@words, from, to)
    and is_grouped(@words, @group_of, @groups)
    and (not @has_pairs
      or are_listed(@group_of[..@words.size], @groups, @members, @partners, 0, max_group))
    and @has_members(max_group)
}

pub spec fn are_partners(
  panel: Panel,
  from: Int,
  to: Int,
  max_group: Int,
  sample: Int,
  partners: [u32],
) -> Bool {
  (partners.size == 0 or panel.sharers(sample, from, to) <= max_group)
    and (every other in partners {
      sample < other < panel.sample_count() and panel.are_same(sample, other, from, to)
    })
    and (every at in 1..partners.size { partners[at - 1] < partners[at] })
    and (panel.sharers(sample, from, to) > max_group
      or every other in sample + 1..panel.sample_count() {
        if panel.are_same(sample, other, from, to) {
          any it in partners { it == other }
        }
      })
}

// Returns the samples that this one may start a match with.
pub inline fn Groups.partners_of(self, sample: Size) -> [u32] {
  if not @has_pairs { return [] }
  partners = @partners[sample]
  @members[partners.from..partners.to]
}

// Groups the samples by the window at `start`. A group of more than `max_group` is crowded.
pub fn Groups.fill(edit self, panel: Panel, start: Site, width: Width, max_group: Int) {
  claim @is_of(panel, start, start + width, max_group)

  @words.grow_to(panel.sample_count(), 0)
  panel.read_window(start, width, edit @words)
  @count()
  @list_members(max_group)
}

pub proof fn what_groups_say(
  groups: Groups,
  panel: Panel,
  from: Int,
  to: Int,
  max_group: Int,
  sample: Size,
) {
  require groups.is_of(panel, from, to, max_group), sample < panel.sample_count()
  claim groups.size_of(sample) == panel.sharers(sample, from, to)
  claim are_partners(panel, from, to, max_group, sample, groups.partners_of(sample))

  sharers_by_word(panel, groups.words, from, to, sample)
  if panel.sharers(sample, from, to) <= max_group {
    prove every other in sample + 1..panel.sample_count() {
      if panel.are_same(sample, other, from, to) {
        any it in groups.partners_of(sample) { it == other }
      }
    } by {
      groups.pair_is_placed(max_group, sample, other)
    }
  }
}

// Each group that has a pair and isn't crowded has all of its samples, in order.
pub spec fn Groups.has_members(self, max_group: Int) -> Bool {
  is_grouped(@words, @group_of, @groups)
    and @has_pairs == @groups.any(group => 1 < group.size <= max_group)
    and (not @has_pairs
      or are_placed(@group_of[..@words.size], @groups, @members, @partners, max_group))
}

// Groups these words, as if each were a sample's.
pub fn Groups.of(take words: List<u64>, max_group: Int) -> Groups {
  claim result.words == old words and result.has_members(max_group)

  var result = Groups { ..Groups.new(), words }
  result.count()
  result.list_members(max_group)
  result
}

// The number of samples that have the same word as this one, counting it too.
pub fn Groups.size_of(self, sample: Size) -> Int { @groups[@group_of[sample]].size }

pub fn Groups.largest_size(self) -> Int { @groups.max_by(group => group.size)?.size else 0 }

pub spec fn Groups.number_of(self, sample: Int) -> Int { @group_of.get(sample) else 0 }

pub spec fn has_both(samples: [u32], a: Int, b: Int) -> Bool {
  (any it in samples { it == a }) and any it in samples { it == b }
}

pub fn Groups.group_count(self) -> Size { @groups.size }

// Returns a group's samples, or none of them if it has no pair or is crowded.
pub inline fn Groups.shared(self, index: Size, max_group: Int) -> [u32] {
  proved require @has_members(max_group)
  claim every sample in result { sample < @words.size }
  claim every at in 1..result.size { result[at - 1] < result[at] }
  claim every a in 0..@words.size {
    every b in a + 1..@words.size {
      if @words[a] == @words[b] and @number_of(a) == index and @size_of(a) <= max_group {
        has_both(result, a, b)
      }
    }
  }

  group = @groups[index]
  if 1 < group.size <= max_group { @members[group.end - group.size..group.end] } else { [] }
}

fn Groups.list_members(edit self, max_group: Int) {
  proved require is_grouped(@words, @group_of, @groups)
  claim @words == old @words and is_grouped(@words, @group_of, @groups) and @has_members(max_group)
  claim not @has_pairs
    or are_listed(@group_of[..@words.size], @groups, @members, @partners, 0, max_group)

  @has_pairs = @groups.any(group => 1 < group.size <= max_group)
  if not @has_pairs { return }
  @members.grow_to(@words.size, 0)
  @partners.grow_to(@words.size, Partners { from: 0, to: 0 })
  lay_out(edit @groups)
  place(@group_of[..@words.size], @groups, max_group, edit @members, edit @partners)
}

// Gives each group its own part of the members.
inline fn lay_out(edit groups: [Group]) {
  claim every at, group in groups {
    group.word == (old groups)[at].word and group.size == (old groups)[at].size
  }

  claim are_laid_out(groups)

  var end: u32 = 0
  for edit group in groups {
    end += group.size
    group.end = end
  }
}

inline fn place(
  group_of: [u32],
  groups: [Group],
  max_group: Int,
  edit members: [u32],
  edit partners: [Partners],
) {
  proved require are_laid_out(groups), group_of.size <= partners.size
  proved require every index, group in groups { group.size == group_of.count(it => it == index) }
  claim are_listed(group_of, groups, members, partners, 0, max_group)
  claim are_placed(group_of, groups, members, partners, max_group)

  // Each group is filled from its end, so `placed` counts a sample's partners.
  var placed = List.filled(groups.size, u32(0))
  for sample in reverse 0..group_of.size {
    invariant every index, count in placed { count == group_of[sample..].count(it => it == index) }
    invariant every index, count in placed {
      is_filled(group_of, members, index, groups[index].end - count, groups[index].end, sample)
    }

    invariant are_listed(group_of, groups, members, partners, sample, max_group)
    invariant every done in sample..group_of.size {
      is_at_place(group_of, groups, members, partners, done, max_group)
        and partners[done].from > groups[group_of[done]].end - placed[group_of[done]]
    }

    index = group_of[sample]
    group = groups[index]

    from = group.end - placed[index]

    placed[index] += 1
    members[from - 1] = u32(sample)
    partners[sample] = Partners { from, to: if group.size > max_group { from } else { group.end } }
  }
}

fn Groups.count(edit self) {
  require @words.size <= max_samples
  claim @words == old @words and is_grouped(@words, @group_of, @groups)

  @slots.clear()
  @slots.grow_to(4 << @words.size.bit_width(), no_group)
  @group_of.grow_to(@words.size, 0)
  @groups.clear()
  for sample, word in @words {
    invariant @groups.size <= sample and @group_of.size >= @words.size
    invariant is_grouped(@words[..sample], @group_of, @groups)

    index = find_or_add(edit @slots, edit @groups, word)
    @group_of[sample] = index
    @groups[index].size += 1
  }
}

// Returns the number of the group that has this word, after adding an empty one if there was none.
inline fn find_or_add(edit slots: [u32], edit groups: List<Group>, word: u64) -> u32 {
  proved require is_table(slots, groups), groups.size < no_group
  claim is_table(slots, groups) and result < groups.size and groups[result].word == word
  claim groups == old groups
    or (groups == old groups + [Group { word, size: 0 }]
      and result == (old groups).size
      and every group in old groups { group.word != word })

  spec home = home_slot(word, slots.size)
  var slot = home_slot(word, slots.size)
  while slots[slot] != no_group and groups[slots[slot]].word != word {
    invariant every passed in 0..slots.size {
      if is_on_the_way(home, passed, slot) {
        slots[passed] != no_group and groups[slots[passed]].word != word
      }
    }

    slot = if slot + 1 == slots.size { 0 } else { slot + 1 }
  }

  if slots[slot] == no_group {
    prove every index in slots { index == no_group or groups[index].word != word }
    slots[slot] = u32(groups.size)
    groups.push(Group { word, size: 0 })
  }

  slots[slot]
}

// Folding the product's halves together lets every site affect the low bits.
inline fn home_slot(word: u64, slot_count: Size) -> Int {
  claim 0 <= result < slot_count

  Int(((word *% hash_factor) ^ word.mul_high(hash_factor)) & u64(slot_count - 1))
}
