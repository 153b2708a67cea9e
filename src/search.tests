import random
import ./blocks { Blocks }
import ./helpers { panel_of, related_chromosomes, sparse_chromosomes }
import ./model
import ./panel { Pair }
import ./rules { Segment }
import ./sieve { Sieve }

// Returns all that a search reports, in order, and the most runs alive at once if it counts them.
fn collect(
  panel: Panel,
  rules: Rules,
  count_runs: Bool,
  limits: Limits = Limits {},
) -> (List<Segment>, Size?) {
  var found = List<Segment>()
  peak_runs = find_segments(
    panel,
    rules,
    count_runs,
    (take more) => found.extend(more.into_rows().map(it => it.segment())),
    limits,
  )
  (found, peak_runs)
}

fn segments_of(chromosomes: [Text], rules: Rules) -> List<Segment> {
  collect(panel_of(chromosomes), rules, count_runs: false).0
}

// Searches chromosomes that are drawn with a space after each window of four sites.
fn search(drawings: [Str], min_length: Size, max_mismatches: Size, max_group: Size = 2) -> Text {
  rules = Rules { width: 4, min_length, max_mismatches, max_group }
  segments_of(drawings.map(drawing => drawing.replace(" ", "")), rules)
    .map(it => "{it.pair.first}&{it.pair.second} {it.start}..{it.end} ~{it.mismatches}")
    .join(", ")
}

// Compares one drawing with a chromosome of zeros, so that each 1 is a difference.
fn against_zeros(drawing: Str, min_length: Size, max_mismatches: Size) -> Text {
  search([drawing, drawing.replace("1", "0")], min_length, max_mismatches)
}

test against_zeros {
  // Endpoints reach into the windows on both sides, and the minimum length counts those sites.
  "0100 0000 0001 1111", 9, 0                 => "0&1 2..11 ~0"
  "0100 0000 0001 1111", 10, 0                => ""

  // They stop at the ends of the chromosome, even after the last whole window.
  "0000 0000", 8, 0                           => "0&1 0..8 ~0"
  "0000 0000 00", 1, 0                        => "0&1 0..10 ~0"
  "0000 0000 01", 1, 0                        => "0&1 0..9 ~0"
  "0000 1111 00", 1, 1                        => "0&1 0..4 ~0"

  // An error past the outermost matching window ends it, even with allowance to spare.
  "0000 0000 0101 1111", 9, 1                 => "0&1 0..9 ~0"
  "0000 0000 0101 1111", 11, 1                => ""
  "1111 1010 0000 0000", 11, 1                => ""

  // It takes a whole window to start a match.
  "1000 0001", 1, 9                           => ""
  "000", 1, 9                                 => ""

  // The allowance is for the whole segment, and isn't spent at its ends.
  "0000 0110 0000 0010 0000", 1, 0            => "0&1 0..5 ~0, 0&1 7..14 ~0, 0&1 15..20 ~0"
  "0000 0110 0000 0010 0000", 1, 1            => "0&1 0..14 ~1, 0&1 15..20 ~0"
  "0000 0110 0000 0010 0000", 1, 2            => "0&1 0..20 ~2"
  "1111 0000 1111 1111 0000 0111 1111", 1, 9  => "0&1 4..21 ~2"

  // A short match just before a segment doesn't use up its allowance.
  "0000 1111 0000 0000 0100 0000 0000", 20, 1 => "0&1 8..28 ~1"

  // Of two that overlap, only the first is reported.
  "0000 1111 0000 0000 0100 0000 0000", 17, 1 => "0&1 0..17 ~1"
}

test "crowded windows never start a match" {
  same = ["0000 0000", "0000 0000", "0000 0000"]
  expect search(same, 1, 0, max_group: 2) == ""
  expect search(same, 1, 0, max_group: 3) == "0&1 0..8 ~0, 0&2 0..8 ~0, 1&2 0..8 ~0"
}

test "crowded windows extend a match both ways, and aren't mismatches" {
  drawings = ["0000 0000 0000 0000", "0000 0000 0000 0000", "0000 1111 0000 0000"]
  expect search(drawings, 1, 0) == "0&1 0..16 ~0"
}

test "crowded windows extend a match over a mismatch only to the right" {
  (zeros, one_error) = ("0000 0000 0000 0000 0000", "0000 0000 0100 0000 0000")
  expect search([zeros, one_error, "1111 1111 1111 0000 0000"], 20, 1) == "0&1 0..20 ~1"
  expect search([zeros, one_error, "0000 0000 1111 1111 1111"], 20, 1) == ""
}

test "a crowded window doesn't start the next segment after a lapse" {
  drawings = ["0000 0001 0000 0000", "0000 0010 0000 0000", "1111 1111 0000 0000"]
  expect search(drawings, 1, 0) == "0&1 0..6 ~0"
}

test "there's nothing to find without a pair" {
  expect search([], 1, 0) == ""
  expect search(["0000"], 1, 0) == ""
}

fn by_pair(segments: [Segment]) -> List<Segment> {
  segments.sorted_by(segment => (segment.pair.first, segment.pair.second, segment.start))
}

// Checks the rules in NOTES.md one by one, and then the whole answer against the plain version's.
fn check(chromosomes: [Text], rules: Rules) {
  found = by_pair(segments_of(chromosomes, rules))
  for comparison in model.compare_all(chromosomes, rules) {
    own = found.filter(segment => segment.pair == comparison.pair)
    for at, segment in own {
      check_segment(comparison, segment)
      expect at == 0 or own[at - 1].end < segment.start
    }

    for seed in 0..comparison.matches.size {
      if comparison.stretch_from(seed) is some(stretch) {
        expect own.any(segment => segment.start < stretch.end and stretch.start < segment.end)
      }
    }
  }

  expect found == model.plain_segments(chromosomes, rules)
  check_answer(chromosomes, rules)
}

// Checks the order of the segments too, and the count that --stats prints.
fn check_answer(chromosomes: [Text], rules: Rules) {
  (segments, some(peak_runs)) =
    collect(panel_of(chromosomes), rules, count_runs: true) else panic("it counts them")
  expect model.Answer { segments, peak_runs } == model.plain_answer(chromosomes, rules)
}

fn check_segment(comparison: model.Comparison, segment: Segment) {
  (agrees, rules) = (comparison.agrees, comparison.rules)
  expect segment.end - segment.start >= rules.min_length
  expect agrees[segment.start] and agrees[segment.end - 1]
  expect agrees.get(segment.start - 1) != true and agrees.get(segment.end) != true

  var mismatching = Set<Int>()
  for site in segment.start..segment.end {
    if not agrees[site] { mismatching.add(site / rules.width) }
  }

  expect mismatching.size == segment.mismatches and mismatching.size <= rules.max_mismatches
  expect comparison.is_seed[segment.start.ceil_div(rules.width)..segment.end / rules.width].has(
    true
  )
}

// The chromosomes and rules are scaled to the width, so that lapses, crowds and near misses are all
// common.
test "it keeps the rules, and agrees with the plain version" (seed: Int) {
  var rng = random.new(seed)
  width = if rng.chance(0.7) { rng.between(1, 8) } else { rng.between(9, 64) }
  (count, sites) = (rng.between(2, 8), rng.below(30 * width))
  chromosomes = sparse_chromosomes(edit rng, count, sites, rng.between(2, 8 * width))
  rules = Rules {
    width,
    min_length: rng.between(1, 12 * width),
    max_mismatches: rng.below(5),
    max_group: rng.between(2, count + 1),
  }

  check(chromosomes, rules)
}

// Each run needs a matching window of its own and a mismatch before the next, and those that begin
// a whole minimum length after a live one can't change a row. This doesn't use the plain version.
test "the runs follow the active pairs, however long the chromosomes and large the allowance" (
  seed: Int,
) {
  var rng = random.new(seed)
  (width, count) = (rng.between(1, 8), rng.between(2, 4))
  rules = Rules {
    width,
    min_length: rng.between(1, 20 * width),
    max_mismatches: [rng.below(8), rng.below(200), 1 << 40][rng.below(3)],
    max_group: rng.between(2, count),
  }

  panel = panel_of(sparse_chromosomes(edit rng, count, 300 * width, rng.between(2, 8 * width)))
  peak_runs = find_segments(panel, rules, true, (take _report) => {}) else panic("it counts them")
  most_for_a_pair = min(rules.max_mismatches + 1, rules.min_length.ceil_div(2 * width))
  expect peak_runs <= count * (count - 1) / 2 * most_for_a_pair
}

// With windows of one site, each is a seed, a crowded match or a mismatch for the first pair.
test "every pattern of seven windows" {
  for pattern in 0..3.pow(7) {
    var chromosomes: List<Text> = ["", "", ""]
    for window in 0..7 {
      sites = ["001", "000", "010"][pattern / 3.pow(window) % 3]
      for sample, edit chromosome in chromosomes { chromosome.add(sites[sample..sample + 1]) }
    }

    for (min_length, max_mismatches) in [(2, 0), (4, 1), (5, 2)] {
      check(chromosomes, Rules { width: 1, min_length, max_mismatches, max_group: 2 })
    }
  }
}

test "pairs are found once, within shards and across them" {
  var rng = random.new(1)
  chromosomes = sparse_chromosomes(edit rng, 2 * shard_samples + 3, 100, 7)
  rules = Rules { width: 5, min_length: 25, max_mismatches: 1, max_group: 12 }
  found = by_pair(segments_of(chromosomes, rules))
  expect found.size > 100 and found == model.plain_segments(chromosomes, rules)
}

fn any_sifted_rules(edit rng: random.Rng) -> Rules {
  max_mismatches = rng.below(4)
  shortest = 64 * (2 * max_mismatches + 3) - 1
  Rules {
    width: if rng.chance(0.5) { 1 << rng.between(1, 6) } else { rng.between(1, 64) },
    min_length: shortest + max(64 * rng.below(max_mismatches + 6) + rng.between(-1, 1), 0),
    max_mismatches,
    max_group: rng.between(2, 5),
  }
}

fn sifted_segments(
  panel: Panel,
  rules: Rules,
  batch_blocks: Size,
  spare_leads: Size? = none,
  spare_steps: Size? = none,
) -> List<Segment> {
  expect Sieve.for_rules(rules) is not none
  (found, peak_runs) =
    collect(panel, rules, false, Limits { batch_blocks, spare_leads, spare_steps })
  expect peak_runs is none
  found
}

test "with segments long enough to sift, it agrees with the plain version" (seed: Int) {
  var rng = random.new(seed)
  rules = any_sifted_rules(edit rng)
  sites = rng.between(rules.min_length / 2, 3 * rules.min_length)
  chromosomes = related_chromosomes(edit rng, rng.between(2, 5), sites, rules)
  expected = model.plain_answer(chromosomes, rules).segments
  expect sifted_segments(panel_of(chromosomes), rules, rng.between(1, 9)) == expected
}

test "sifting finds what a run for every match does, across batches and shards" (seed: Int) {
  var rng = random.new(seed)
  rules = any_sifted_rules(edit rng)
  count = if rng.chance(0.03) { shard_samples + 9 } else { rng.between(2, 12) }
  sites = rng.between(rules.min_length, 4 * rules.min_length)
  panel = panel_of(related_chromosomes(edit rng, count, sites, rules))
  (expected, _) = collect(panel, rules, count_runs: true)
  for batch_blocks in [1, 3, 16] {
    expect sifted_segments(panel, rules, batch_blocks) == expected
  }

  // With little room, batches shrink and grow, and some aren't sifted at all.
  expect sifted_segments(panel, rules, 16, rng.below(8 * count)) == expected

  // With few steps in hand, sifting is given up and tried again, anywhere in a segment.
  expect sifted_segments(panel, rules, rng.between(1, 4), spare_steps: rng.below(9000)) == expected
}

// Rules from the whole range that's sifted: any allowance up to 63, and from the shortest blocks to
// well past the longest.
fn any_wide_rules(edit rng: random.Rng) -> Rules {
  loop {
    max_mismatches = [rng.below(8), rng.below(64), 63][rng.below(3)]
    period = [rng.between(1, 4), rng.between(1, 20)][rng.below(2)]
    words = period * (max_mismatches + 2) + [-2, -1, 0, rng.below(80)][rng.below(4)]
    rules = Rules {
      width: if rng.chance(0.5) { 1 << rng.between(3, 6) } else { rng.between(1, 64) },
      min_length: max(64 * words + rng.between(62, 64), 1),
      max_mismatches,
      max_group: rng.between(2, 4),
    }

    if Sieve.for_rules(rules) is not none { return rules }
  }
}

// Returns windows that spend the whole allowance where the sieve can least afford it. They spoil
// the segment's blocks from one end, or all but one of them, or every word beside the one that's
// spared.
fn worst_windows(edit rng: random.Rng, rules: Rules, start: Int) -> List<Int> {
  blocks = Blocks.for_rules(rules) else panic("these rules have blocks")
  (stride, allowance) = (blocks.stride(), rules.max_mismatches)
  spared = [0, allowance, rng.between(0, allowance)][rng.below(3)]
  (first, step) = (start.ceil_div(stride), if rules.can_straddle() { 128 } else { 64 })
  is_beside = rng.chance(0.3)
  List.filled_by(allowance, i => {
    site = if is_beside {
      first * stride + 64 * blocks.size + 64 + step * i
    } else {
      (first + i + Int(i >= spared)) * stride + 64 * rng.below(blocks.size + 1) - rng.below(2)
    }

    site / rules.width
  })
}

// The pair differs everywhere but in one segment of just the minimum length.
test "at any allowance and length, sifting finds the segments that are hardest to see" (seed: Int) {
  var rng = random.new(seed)
  rules = any_wide_rules(edit rng)
  (width, stride) = (rules.width, Blocks.for_rules(rules)?.stride() else panic("it has blocks"))
  start = max(stride * rng.below(rules.max_mismatches + 4) + [1, 0, -1, 63][rng.below(4)], 0)
  end = start + rules.min_length
  other = "1".repeat(start) + "0".repeat(rules.min_length) + "1".repeat(rng.below(2) * 100)
  var sites = copy other.bytes, spoiled = Set<Int>()
  for window in worst_windows(edit rng, rules, start) {
    if start.ceil_div(width) < window < end / width - 1 {
      (sites[window * width], sites[(window + 1) * width - 1]) = ('1', '1')
      spoiled.add(window)
    }
  }

  panel = panel_of(["0".repeat(sites.size), sites.utf8_lossy()])
  planted = Segment { pair: Pair { first: 0, second: 1 }, start, end, mismatches: spoiled.size }
  for batch_blocks in [1, start / stride + 1, 1000] {
    expect sifted_segments(panel, rules, batch_blocks) == [planted]
  }
}

test "at any allowance and length, sifting finds what a run for every match does" (seed: Int) {
  set_time_limit(120s)
  var rng = random.new(seed)
  rules = any_wide_rules(edit rng)
  sites = rng.between(rules.min_length, min(3 * rules.min_length, rules.min_length + 20_000))
  panel = panel_of(related_chromosomes(edit rng, rng.between(2, 5), sites, rules))
  (expected, _) = collect(panel, rules, count_runs: true)
  for batch_blocks in [rng.between(1, 9), rng.between(10, 200)] {
    expect sifted_segments(panel, rules, batch_blocks) == expected
  }

  expect sifted_segments(panel, rules, 200, rng.below(300)) == expected
  expect sifted_segments(panel, rules, 9, spare_steps: rng.below(50_000)) == expected
}

test "the segments that are held at once follow the active pairs, and not the batch" {
  // Each of the 28 pairs has a segment in every 5 words, and the last of those is a sample's own.
  chromosomes =
    List.filled_by(8, i => ("0".repeat(256) + "1".repeat(i).pad_end(64, '0')).repeat(60))
  rules = Rules { width: 64, min_length: 250, max_mismatches: 0, max_group: 8 }
  for (spare_leads, most_held) in [(10_000, 1680), (100, 2 * (100 + 28) + 28), (0, 3 * 28)] {
    var sizes = List<Size>()
    limits = Limits { batch_blocks: 1000, spare_leads }
    _ = find_segments(
      panel_of(chromosomes),
      rules,
      false,
      (take more) => sizes.push(more.into_rows().size),
      limits,
    )
    expect sizes.sum() == 28 * 60 and sizes.all(size => size <= most_held)
  }
}
