import random
import ./model { PlainTract }

const sample_names: List<Text> = ["ann", "bob", "cy", "di", "ed"]

fn tract(first: u32, second: u32, start: u32, length: u32) -> Tract {
  Tract { pair: Pair { first, second }, start, end: start + 1, length }
}

fn rows_of(tracts: [Tract], min_millionths: Int, named: [u32] = []) -> List<Text> {
  var names = Names.new(), text = List<u8>()
  for name in sample_names { expect names.add(name) }
  by_pair = tracts.sorted_by(it => (it.pair.first, it.pair.second))
  for row in rank(by_pair, Centimorgans { millionths: min_millionths }, Selection.of(named)) {
    row.write(names, edit text)
  }

  text.utf8_lossy().lines().map(line => line.replace("\t", " "))
}

test "rows go by total, and then by pair, and the minimum is for the total" {
  tracts = [
    tract(1, 2, 0, 1050),
    tract(0, 3, 0, 50),
    tract(0, 1, 0, 0),
    tract(0, 3, 5, 1000),
    tract(0, 2, 0, 1050),
    tract(2, 3, 0, 12_007),
  ]

  rows = [
    "cy di 12.007 12.007 1 0-1",
    "ann cy 1.050 1.050 1 0-1",
    "ann di 1.050 1.000 2 0-1,5-6",
    "bob cy 1.050 1.050 1 0-1",
    "ann bob 0.000 0.000 1 0-1",
  ]

  for (minimum, count) in [(0, 5), (1, 4), (1_050_000, 4), (1_050_001, 1), (12_008_000, 0)] {
    expect rows_of(tracts, minimum).join("\n") == rows[..count].join("\n")
  }
}

test "rows are grouped under the first name that they have, and then go by total" {
  tracts = [tract(0, 1, 0, 4), tract(0, 2, 0, 1), tract(1, 2, 0, 2), tract(1, 3, 0, 5)]
  expect rows_of(tracts, 0, [2, 4, 1, 2]) == [
    "bob cy 0.002 0.002 1 0-1",
    "ann cy 0.001 0.001 1 0-1",
    "bob di 0.005 0.005 1 0-1",
    "ann bob 0.004 0.004 1 0-1",
  ]
}

test "it agrees with the plain version" (seed: Int) {
  var rng = random.new(seed)
  tracts = List.filled_by(rng.below(60), at => {
    first = rng.below(4)
    tract(u32(first), u32(rng.between(first + 1, 4)), u32(2 * at), u32(rng.below(4)))
  })

  plain =
    tracts.map(it => PlainTract { pair: it.pair, start: it.start, end: it.end, length: it.length })
  minimum = 500 * rng.below(20)
  rows = model.plain_relatives(plain, sample_names, minimum)
  expect rows_of(tracts, minimum) == rows

  named = List.filled_by(rng.between(1, 6), _ => u32(rng.below(5)))
  own = tracts.filter(it => named.has(it.pair.first) or named.has(it.pair.second))
  expect rows_of(own, minimum, named)
    == model.plain_match_lists(rows, named.map(sample => sample_names[sample]))
}
