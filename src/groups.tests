import random
import ./helpers { panel_of, sparse_chromosomes }

fn Groups.later(self, sample: Int) -> List<Int> { @partners_of(sample).map(it => Int(it)) }

test "a group is crowded only once it's over the limit" {
  panel = panel_of(["01", "11", "01", "11", "01"])
  var groups = Groups.new()
  groups.fill(panel, 0, 2, 3)
  expect List.filled_by(5, sample => groups.later(sample)) == [[2, 4], [3], [4], [], []]
  groups.fill(panel, 0, 2, 2)
  expect List.filled_by(5, sample => groups.later(sample)) == [[], [3], [], [], []]
}

test "words that collide in the last slot wrap around, and stay apart" {
  var groups = Groups.new()
  last = Groups.of([0, 1, 2, 3, 4, 5], 2).slots.size - 1
  colliding = List.filled_by(999, i => u64(i)).filter(word => home_slot(word, last + 1) == last)
  var panel = Panel.new(64)
  for sample in 0..6 { panel.add([colliding[sample % 3]], 1) }
  groups.fill(panel, 0, 64, 2)
  expect List.filled_by(6, sample => groups.later(sample)) == [[3], [4], [5], [], [], []]
}

test "a sample's partners are the later ones with its word, unless it's crowded" (
  others: u8,
  width: Width,
  max_group: u8,
  seed: Int,
) {
  count = Int(others) + 1
  var rng = random.new(seed), groups = Groups.new()
  chromosomes = sparse_chromosomes(edit rng, count, 2 * width, width + 1)
  panel = panel_of(chromosomes)
  for start in [0, Int(width)] {
    groups.fill(panel, start, width, max_group)
    words = chromosomes.map(chromosome => chromosome[start..start + width])
    for sample, word in words {
      same = List.filled_by(count, i => i).filter(other => words[other] == word)
      expected = same.filter(other => other > sample and same.size <= max_group)
      expect groups.later(sample) == expected
      expect groups.size_of(sample) == same.size
    }
  }
}
