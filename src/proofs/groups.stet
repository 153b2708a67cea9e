// What the hash table and the list of members hold as they're filled.
part of groups

// Each word has one group, whose size is the number of samples that have it.
spec fn is_grouped(words: [u64], group_of: [u32], groups: [Group]) -> Bool {
  words.size <= group_of.size
    and (every sample, word in words {
      group_of[sample] < groups.size and groups[group_of[sample]].word == word
    })
    and (every group in groups { group.size == words.count_of(group.word) })
    and every a in 0..groups.size {
      every b in 0..groups.size { a == b or groups[a].word != groups[b].word }
    }
}

// Probing from `home` passes this slot before it comes to `end`.
spec fn is_on_the_way(home: Int, slot: Int, end: Int) -> Bool {
  if home <= end { home <= slot < end } else { slot >= home or slot < end }
}

spec fn is_in(slots: [u32], index: Int) -> Bool {
  any at in 0..slots.size { slots[at] == index }
}

// Each group has a slot, with no empty one between its home and there.
spec fn is_table(slots: [u32], groups: [Group]) -> Bool {
  0 < slots.size <= 1 << 48
    and (every index in 0..groups.size { is_in(slots, index) })
    and (every index in slots { index == no_group or index < groups.size })
    and every at, index in slots {
      index == no_group or every passed in 0..slots.size {
        if is_on_the_way(home_slot(groups[index].word, slots.size), passed, at) {
          slots[passed] != no_group
        }
      }
    }
}

spec fn are_laid_out(groups: [Group]) -> Bool {
  every later, group in groups {
    group.size <= group.end and every at in 0..later { groups[at].end <= group.end - group.size }
  }
}

// The members from `from` up to `to` are in this group, in order, and none is below `least`.
spec fn is_filled(
  group_of: [u32],
  members: [u32],
  index: Int,
  from: Int,
  to: Int,
  least: Int,
) -> Bool {
  from == to
    or (0 <= from < to <= members.size
      and (every at in from..to {
        least <= members[at] < group_of.size and group_of[members[at]] == index
      })
      and every at in from + 1..to { members[at - 1] < members[at] })
}

// The samples from `first` on have their partners.
spec fn are_listed(
  group_of: [u32],
  groups: [Group],
  members: [u32],
  partners: [Partners],
  first: Int,
  max_group: Int,
) -> Bool {
  0 <= first and group_of.size <= partners.size and every sample in first..group_of.size {
    group_of[sample] < groups.size
      and partners[sample].from
        <= partners[sample].to
        <= min(members.size, groups[group_of[sample]].end)
      and (partners[sample].from == partners[sample].to
        or groups[group_of[sample]].size <= max_group)
      and is_filled(
        group_of,
        members,
        group_of[sample],
        partners[sample].from,
        partners[sample].to,
        sample + 1,
      )
  }
}

// The sample is just before its partners, which go on to its group's end unless that's crowded.
spec fn is_at_place(
  group_of: [u32],
  groups: [Group],
  members: [u32],
  partners: [Partners],
  sample: Int,
  max_group: Int,
) -> Bool {
  0 <= sample < group_of.size <= partners.size
    and group_of[sample] < groups.size
    and 0 < partners[sample].from <= min(members.size, groups[group_of[sample]].end)
    and members[partners[sample].from - 1] == sample
    and (groups[group_of[sample]].size > max_group
      or partners[sample].to == groups[group_of[sample]].end)
}

spec fn are_placed(
  group_of: [u32],
  groups: [Group],
  members: [u32],
  partners: [Partners],
  max_group: Int,
) -> Bool {
  (every index, group in groups {
    is_filled(group_of, members, index, group.end - group.size, group.end, 0)
  })
    and every sample in 0..group_of.size {
      is_at_place(group_of, groups, members, partners, sample, max_group)
        and partners[sample].from > groups[group_of[sample]].end - groups[group_of[sample]].size
    }
}

proof fn Groups.pair_is_placed(self, max_group: Int, a: Int, b: Int) {
  require @has_members(max_group),
    0 <= a < b < @words.size,
    @words[a] == @words[b],
    @groups[@group_of[a]].size <= max_group
  claim @has_pairs and @group_of[a] == @group_of[b] and 1 < @groups[@group_of[a]].size
  claim @partners[a].from < @partners[b].from <= @partners[a].to
    and @members[@partners[b].from - 1] == b
}
