import random
import ./helpers { panel_of, sparse_chromosomes }

test "a window has the right sites, at any place and width" (width: Width, seed: Int) {
  var rng = random.new(seed), words = List.filled(5, u64(0))
  chromosomes = sparse_chromosomes(edit rng, 5, 140, 2)
  panel = panel_of(chromosomes)
  for start in 0..=140 - width {
    panel.read_window(start, width, edit words)
    for sample, chromosome in chromosomes {
      expected = chromosome[start..start + width].bytes.reversed()
      expect words[sample].to_radix(2, width).bytes == expected
    }
  }
}

test "agreement reaches the nearest difference on each side" (sites: u8, rarity: u8, seed: Int) {
  var rng = random.new(seed)
  chromosomes = sparse_chromosomes(edit rng, 2, sites, Int(rarity) + 2)
  panel = panel_of(chromosomes)
  var lookback = Lookback.new()
  for from in 0..=Int(sites) {
    lookback.move_to(panel, from)
    var start = from, end = from
    while start > 0 and chromosomes[0][start - 1] == chromosomes[1][start - 1] { start -= 1 }
    while end < sites and chromosomes[0][end] == chromosomes[1][end] { end += 1 }
    expect panel.agreement_start(Pair { first: 0, second: 1 }, from) == start
    expect lookback.agreement_start(panel, Pair { first: 0, second: 1 }) == start
    expect panel.agreement_end(Pair { first: 0, second: 1 }, from) == end
  }
}

test "it keeps its rows, as shelves fill up and when one piece is larger than a shelf" {
  var panel = Panel.new(64 * 1000 - 1), expected = List<u64>()
  for count in [1, 130, 0, 1, 140, 2, 129, 1] {
    words = List.filled_by(1000 * count, i => u64(expected.size + i))
    expected.extend(words)
    panel.add(words, count)
  }

  expect panel.shelves.size == 5
  expect List.filled_by(panel.sample_count(), sample => copy panel.row(sample)).flatten()
    == expected
}
