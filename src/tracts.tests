import random
import ./helpers {
  map_of, map_text, panel_of, random_points, related_chromosomes, sparse_chromosomes,
}
import ./model { PlainPoint, PlainTract }
import ./search
import ./sifter { Limits }

// The tracts by pair, the segments that they came from, and the most that were held after a report.
data Outcome { tracts: List<PlainTract>, segments: Int, most_held: Int }

fn join(
  chromosomes: [Text],
  rules: Rules,
  joining: Joining,
  points: [PlainPoint] = [],
  limits: Limits = Limits {},
) -> Outcome {
  panel = panel_of(chromosomes)
  map = if points.is_empty() { GeneticMap.uniform() } else { map_of(map_text(points)) }
  var joiner = Joiner.new(panel, rules, map, joining), segments = 0, most_held = 0
  _ = search.find_segments(panel, rules, false, (take report) => {
    segments += report.size()
    joiner.add_report(report)
    most_held = max(most_held, joiner.open.size + joiner.closed.kept.size)
  }, limits)

  tracts = joiner.finish().kept.map(it => {
    PlainTract { pair: it.pair, start: it.start, end: it.end, length: it.length }
  })

  Outcome { tracts, segments, most_held }
}

// It sweeps as often as it can.
fn eager(max_gap: Gap, min_millionths: Int) -> Joining {
  Joining { max_gap, min_tract: Centimorgans { millionths: min_millionths }, sweep_interval: 0 }
}

// Compares a drawing with a chromosome of zeros, so that each 1 is a difference.
fn against_zeros(drawing: Str, max_gap: Gap, min_sites: Int) -> Text {
  sites = drawing.replace(" ", "")
  rules = Rules { width: 4, min_length: 4, max_mismatches: 0, max_group: 2 }
  join([sites, "0".repeat(sites.size)], rules, eager(max_gap, 1000 * min_sites)).tracts
    .map(it => "{it.start}-{it.end}")
    .join(",")
}

test against_zeros {
  // Segments are joined across at most the gap, and joins chain.
  "0000 1000 0000 1110 0000", 0, 0               => "0-4,5-12,15-20"
  "0000 1000 0000 1110 0000", 2, 0               => "0-12,15-20"
  "0000 1000 0000 1110 0000", 3, 0               => "0-20"
  "0000 1111 1111 1111 0000", Int.max_value(), 0 => "0-20"

  // A tract is measured after joining, with its gaps.
  "0000 1000 0000 1110 0000", 2, 12              => "0-12"
  "0000 1000 0000 1110 0000", 2, 13              => ""
}

test "a short tract waits for a segment that's reported much later" {
  // The first pair's second match is crowded until its last window. Meanwhile two other pairs have
  // a segment in every other window, so there are many sweeps.
  chromosomes: List<Text> = [
    "0000" + "1000" + "0".repeat(160) + "0000",
    "0000" + "0000" + "0".repeat(160) + "0000",
    "1111" + "0000" + "0".repeat(160) + "1111",
    "0101" + "01010101".repeat(21),
    "0101" + "01011010".repeat(21),
    "0011" + "00110011".repeat(21),
    "0011" + "00111100".repeat(21),
  ]

  rules = Rules { width: 4, min_length: 4, max_mismatches: 0, max_group: 2 }
  outcome = join(chromosomes, rules, eager(1, 172_000))
  expect outcome.segments > 40
  expect outcome.tracts
    == [PlainTract { pair: Pair { first: 0, second: 1 }, start: 0, end: 172, length: 172 }]
}

// The gap and the minimum are often just at what some segments have, or just beside it.
fn check(edit rng: random.Rng, chromosomes: [Text], rules: Rules, limits: Limits) {
  segments = model.plain_segments(chromosomes, rules)
  points = if rng.chance(0.5) { [] } else { random_points(edit rng, chromosomes[0].size + 10) }
  var gaps: List<Int> = [0, rng.below(4 * rules.min_length)]
  for at in 1..segments.size {
    if segments[at - 1].pair == segments[at].pair {
      gaps.push(segments[at].start - segments[at - 1].end - rng.below(2))
    }
  }

  max_gap = gaps[rng.below(gaps.size)]
  all = model.plain_tracts(segments, max_gap, points)
  near = 1000 * (rng.choice(all)?.length else 0) + rng.below(2)
  for minimum in [0, min(near, 100_000_000_000)] {
    expect join(chromosomes, rules, eager(max_gap, minimum), points, limits).tracts
      == all.filter(it => 1000 * it.length >= minimum)

    named = List.filled_by(rng.between(1, 3), _ => u32(rng.below(chromosomes.size)))
    joining = Joining { ..eager(max_gap, minimum), selection: Selection.of(named) }
    expect join(chromosomes, rules, joining, points, limits).tracts == all.filter(it => {
      1000 * it.length >= minimum and (named.has(it.pair.first) or named.has(it.pair.second))
    })
  }
}

test "it agrees with the plain version" (seed: Int) {
  var rng = random.new(seed)
  (width, count) = (rng.between(1, 8), rng.between(2, 7))
  chromosomes =
    sparse_chromosomes(edit rng, count, rng.below(60 * width), rng.between(2, 8 * width))
  rules = Rules {
    width,
    min_length: rng.between(1, 6 * width),
    max_mismatches: [rng.below(5), rng.below(20), 1 << 56][rng.below(3)],
    max_group: rng.between(2, count),
  }

  check(edit rng, chromosomes, rules, Limits {})
}

test "it agrees with the plain version when the search sifts" (seed: Int) {
  var rng = random.new(seed)
  max_mismatches = rng.below(3)
  rules = Rules {
    width: rng.between(8, 64),
    min_length: 64 * (2 * max_mismatches + 3) + rng.below(100),
    max_mismatches,
    max_group: rng.between(2, 4),
  }

  chromosomes = related_chromosomes(edit rng, rng.between(2, 4), 6 * rules.min_length, rules)
  check(edit rng, chromosomes, rules, Limits { batch_blocks: rng.between(1, 9) })
}

test "dropped tracts aren't held, even for pairs that never match again" {
  var rng = random.new(1)
  chromosomes = sparse_chromosomes(edit rng, 200, 16_000, 2)
  for (max_mismatches, max_gap) in [(0, 0), (1, 50), (5, 10)] {
    rules = Rules { width: 16, min_length: 16, max_mismatches, max_group: 100 }
    outcome = join(chromosomes, rules, eager(max_gap, 1_000_000))
    expect outcome.tracts.is_empty() and outcome.segments > 250 and outcome.most_held < 25
  }
}

test "no tract is held for a pair that has no named sample, even if all could still grow" {
  var rng = random.new(1)
  chromosomes = sparse_chromosomes(edit rng, 200, 16_000, 2)
  rules = Rules { width: 16, min_length: 16, max_mismatches: 0, max_group: 100 }
  everyone = join(chromosomes, rules, eager(16_000, 0))
  own = everyone.tracts.filter(it => it.pair.first == 100 or it.pair.second == 100)
  outcome = join(chromosomes, rules, Joining { ..eager(16_000, 0), selection: Selection.of([100]) })
  expect everyone.most_held > 250 and not own.is_empty()
  expect outcome.tracts == own and outcome.most_held == own.size
}

test "pairs are in order, up to the largest sample numbers" (a: Pair, b: Pair) {
  expect (order(a) < order(b)) == ((a.first, a.second) < (b.first, b.second))
}
