import random
import ./helpers { panel_of, sparse_chromosomes }

// Returns the table's size and room after each window.
fn history(chromosomes: [Text], rules: Rules) -> List<(Size, Size)> {
  panel = panel_of(chromosomes)
  var groups = Groups.new(), table = RunTable.new(0, panel.sample_count())
  var lookback = Lookback.new(), sizes = List<(Size, Size)>()
  for start in 0..panel.site_count by rules.width {
    groups.fill(panel, start, rules.width, rules.max_group)
    table.extend(panel, rules, start / rules.width, groups.words)
    lookback.move_to(panel, start)
    table.seed(panel, rules, start / rules.width, groups, lookback)
    sizes.push((table.size(), table.room))
  }

  sizes
}

test "advancing by leads ends where going a window at a time does" (seed: Int) {
  var rng = random.new(seed)
  panel = panel_of(sparse_chromosomes(edit rng, 2, 120, rng.between(2, 20)))
  (pair, width, stride) = (Pair { first: 0, second: 1 }, rng.between(1, 5), rng.between(1, 30))
  rules = Rules {
    width,
    min_length: rng.between(1, 30),
    max_mismatches: rng.below(4),
    max_group: 2,
  }

  var groups = Groups.new(), lookback = Lookback.new()
  var slow = RunTable.new(0, 2), fast = RunTable.new(0, 2), meter = Meter()
  for from in 0..120 / width by stride {
    until = min(from + stride, 120 / width)
    var leads = List<Lead>()
    for window in from..until {
      groups.fill(panel, window * width, width, 2)
      lookback.move_to(panel, window * width)
      slow.extend(panel, rules, window, groups.words)
      slow.seed(panel, rules, window, groups, lookback)
      if not groups.partners_of(0).is_empty() {
        start = panel.agreement_start(pair, window * width)
        if Lead(panel, rules, pair, start, (window + 1) * width, until, edit meter) is some(lead) {
          leads.push(lead)
        }
      }
    }

    fast.advance(panel, rules, from, until, leads, edit meter)
    expect fast.found == slow.found and fast.runs.first() == slow.runs.first()
  }
}

test "lapsed runs are deleted, and their memory is given back" {
  // All 100 share the first window, and no two share a later one.
  chromosomes = List.filled_by(100, i => "0000000" + i.to_radix(2, 7).repeat(2))
  rules = Rules { width: 7, min_length: 99, max_mismatches: 1, max_group: 100 }
  expect history(chromosomes, rules) == [(4950, 4950), (4950, 4950), (0, 0)]
}

test "a pair has at most one run more than the mismatches allowed" {
  rules = Rules { width: 1, min_length: 99, max_mismatches: 2, max_group: 2 }
  expect history(["0000000000", "0010101011"], rules).map(it => it.0)
    == [1, 1, 1, 2, 2, 3, 2, 3, 2, 1]
}

test "a pair gets no more runs once one is sure to be reported" {
  rules = Rules { width: 1, min_length: 3, max_mismatches: 99, max_group: 2 }
  expect history(["0000000000", "0101010101"], rules).all(it => it.0 == 1)
}

test "a match that's already long enough costs one run, whatever came before" (seed: Int) {
  var rng = random.new(seed)
  width = rng.between(1, 8)
  rules = Rules { width, min_length: rng.between(1, 40 * width), max_mismatches: 99, max_group: 2 }
  chromosomes = sparse_chromosomes(edit rng, 2, 99 * width, rng.between(2, 8 * width))
  sizes = history(chromosomes, rules).map(it => it.0)
  var first_match: Int? = none
  for window, size in sizes {
    (from, to) = (window * width, (window + 1) * width)
    if chromosomes[0][from..to] != chromosomes[1][from..to] { continue }
    start = first_match else from
    first_match = start
    if to - start >= rules.min_length { expect size == 1 }
  }
}

test "a pair keeps only its oldest run once that is sure to be reported" {
  rules = Rules { width: 1, min_length: 6, max_mismatches: 99, max_group: 2 }
  expect history(["000000000000", "010101010101"], rules).map(it => it.0)
    == [1, 1, 2, 2, 3, 3, 1, 1, 1, 1, 1, 1]
}
