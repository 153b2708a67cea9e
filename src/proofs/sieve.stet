// Why a segment's mismatching windows can spoil only so many blocks and words.
part of sieve

spec fn is_spoiled(panel: Panel, width: Int, segment: Segment, window: Int) -> Bool {
  not panel.agrees_from(
    segment.pair,
    max(segment.start, window * width),
    min(segment.end, (window + 1) * width),
  )
}

// The number of the segment's mismatching windows before the one numbered `until`.
spec fn spoiled(panel: Panel, width: Int, segment: Segment, until: Int) -> Int {
  range_list(0, until).count(window => is_spoiled(panel, width, segment, window))
}

proof fn within_allowance(panel: Panel, rules: Rules, segment: Segment, until: Int) {
  require segment.is_exact(panel, rules), 0 <= until <= segment.end / rules.width + 1
  claim spoiled(panel, rules.width, segment, until) <= rules.max_mismatches

  prove segment.mismatches == spoiled(panel, rules.width, segment, segment.end / rules.width + 1)
}

proof fn no_fewer_later(panel: Panel, width: Int, segment: Segment, from: Int, until: Int) {
  require 0 <= from <= until
  claim spoiled(panel, width, segment, from) <= spoiled(panel, width, segment, until)
}

// A difference from the site `from` up to `to` adds a mismatching window among theirs.
proof fn one_more_spoiled(panel: Panel, width: panel.Width, segment: Segment, from: Int, to: Int) {
  require segment.start <= from, to <= segment.end, not panel.agrees_from(segment.pair, from, to)
  claim spoiled(panel, width, segment, from / width)
    < spoiled(panel, width, segment, to.ceil_div(width))

  prove every site in from..to {
    panel.agrees(segment.pair, site)
      or spoiled(panel, width, segment, from / width)
        < spoiled(panel, width, segment, to.ceil_div(width))
  } by {
    window = site / width
    no_fewer_later(panel, width, segment, from / width, window)
    prove panel.agrees(segment.pair, site) or is_spoiled(panel, width, segment, window)
  }
}

// No window has sites both before the word `end` and from the word `next`.
proof fn windows_are_apart(width: panel.Width, end: Int, next: Int) {
  require 0 <= end <= next, end < next or 64 % width == 0
  claim (64 * end).ceil_div(width) <= 64 * next / width
}

// If none of the segment's first `count` + 1 blocks is shared, each has its own mismatching window.
proof fn each_block_spoiled(
  blocks: Blocks,
  panel: Panel,
  rules: Rules,
  segment: Segment,
  count: Int,
) {
  require blocks.suit(rules), 0 <= count <= rules.max_mismatches
  require every block in first_block(blocks, segment)..=first_block(blocks, segment) + count {
    is_inside(blocks, segment, block) and not is_shared(blocks, panel, segment.pair, block)
  }

  claim spoiled(
    panel,
    rules.width,
    segment,
    (64 * ((first_block(blocks, segment) + count) * blocks.period + blocks.size)).ceil_div(
      rules.width
    ),
  ) > count
  decreases count

  block = first_block(blocks, segment) + count
  word = block * blocks.period
  one_more_spoiled(panel, rules.width, segment, 64 * word, 64 * (word + blocks.size))
  if count > 0 {
    end = (block - 1) * blocks.period + blocks.size
    each_block_spoiled(blocks, panel, rules, segment, count - 1)
    windows_are_apart(rules.width, end, word)
  }
}

proof fn not_all_spoiled(blocks: Blocks, panel: Panel, rules: Rules, segment: Segment) {
  require blocks.suit(rules), segment.is_exact(panel, rules)
  claim any block in first_block(blocks, segment)
      ..=first_block(blocks, segment) + rules.max_mismatches {
    is_inside(blocks, segment, block) and is_shared(blocks, panel, segment.pair, block)
  }

  first = first_block(blocks, segment)
  last = first + rules.max_mismatches

  if every block in first..=last { not is_shared(blocks, panel, segment.pair, block) } {
    each_block_spoiled(blocks, panel, rules, segment, rules.max_mismatches)
    within_allowance(
      panel,
      rules,
      segment,
      (64 * (last * blocks.period + blocks.size)).ceil_div(rules.width),
    )
  }
}

// Of the words from `from` up to `to`, each that differs has a mismatching window. Where windows
// straddle words, that's so of at least every other one.
proof fn each_word_spoiled(panel: Panel, rules: Rules, segment: Segment, from: Int, to: Int) {
  require segment.start <= 64 * from, 64 * to <= segment.end <= panel.site_count, 0 <= to
  claim to - from - shared_words(panel, segment.pair, from, to)
    <= (1 + Int(rules.can_straddle()))
      * spoiled(panel, rules.width, segment, (64 * to).ceil_div(rules.width))
  decreases to

  if from < to {
    (width, word) = (rules.width, to - 1)
    is_same = panel.agrees_from(segment.pair, 64 * word, 64 * to)
    if is_same {
      each_word_spoiled(panel, rules, segment, from, word)
    } else {
      one_more_spoiled(panel, width, segment, 64 * word, 64 * to)
      end = word - Int(rules.can_straddle())
      if from <= end {
        each_word_spoiled(panel, rules, segment, from, end)
        windows_are_apart(width, end, word)
      }
    }
  }
}

proof fn few_are_spoiled(panel: Panel, rules: Rules, segment: Segment, from: Int, to: Int) {
  require segment.is_exact(panel, rules),
    segment.start <= 64 * from,
    from <= to,
    64 * to <= segment.end
  claim shared_words(panel, segment.pair, from, to)
    >= to - from - rules.max_mismatches * (1 + Int(rules.can_straddle()))

  each_word_spoiled(panel, rules, segment, from, to)
  within_allowance(panel, rules, segment, (64 * to).ceil_div(rules.width))
}

proof fn within_room(lists: [List<Lead>], room: Int) {
  require lists.size > 0, room >= 0, lists[0].size <= room
  require every i in 1..lists.size { lists[i].size <= room / lists.size }
  claim lists.sum(leads => leads.size) <= 2 * room

  prove lists[1..].sum(leads => leads.size) <= (lists.size - 1) * (room / lists.size)
  prove (lists.size - 1) * (room / lists.size) <= room
  prove identical(lists, [lists[0]] + lists[1..])
}
