import ./helpers { panel_of }

fn leads_of(
  chromosomes: [Text],
  rules: Rules,
  from: Site,
  is_fresh: Bool,
  room: Size = 1000,
  steps: Int = Int.max_value(),
) -> List<Lead> {
  panel = panel_of(chromosomes)
  sieve = Sieve.for_rules(rules) else panic("these rules can't be sifted")
  until = panel.site_count / rules.width
  var meter = Meter(steps)
  sieve.find_leads(panel, Batch { from, until, is_fresh, room }, edit meter).flatten()
}

const usual = Rules { width: 64, min_length: 2000, max_mismatches: 1, max_group: 2 }

test "rules whose segments can be too short for blocks aren't sifted" {
  expect Sieve.for_rules(Rules { ..usual, width: 16, min_length: 190 }) is none
  expect Sieve.for_rules(Rules { ..usual, width: 16, min_length: 191 }) is not none
  expect Sieve.for_rules(Rules { ..usual, max_mismatches: 1 << 56 }) is none
  expect Sieve.for_rules(Rules { ..usual, min_length: Int.max_value() }) is not none
}

test "nor are those for which neither a block nor a sketch tells much more than a window" {
  loose = Rules { ..usual, min_length: 5000, max_mismatches: 40 }
  expect Sieve.for_rules(loose) is none
  expect Sieve.for_rules(Rules { ..loose, width: 16 }) is not none
  expect Sieve.for_rules(Rules { ..loose, min_length: 9000 }) is not none
  expect Sieve.for_rules(Rules { ..loose, max_mismatches: 30 }) is not none
}

test "a match that's alive at the batch's end has no lead if it's going to fall short" {
  sieve = Sieve.for_rules(usual) else panic("these rules can be sifted")
  for (length, count) in [(1800, 0), (2000, 1)] {
    other = ("1".repeat(640) + "0".repeat(length)).pad_end(6400, '1')
    batch = Batch { from: 0, until: 20, is_fresh: false, room: 99 }
    var meter = Meter()
    leads = sieve.find_leads(panel_of(["0".repeat(6400), other]), batch, edit meter).flatten()
    expect leads.size == count
  }
}

test "a segment of just the minimum length has a lead, wherever it is and whichever block it spoils" {
  rules = Rules { ..usual, width: each(64, 24), min_length: 383 }
  for start in 1..130 by 8 {
    for error in start + 128..start + 255 by 21 {
      other = "1".repeat(start) + "0".repeat(error - start) + "1" + "0".repeat(start + 382 - error)
      leads = leads_of(["0".repeat(640), other.pad_end(640, '1')], rules, 0, false)
      expect leads.any(lead => lead.start == start)
    }
  }
}

test "a match that's far too short has no lead" {
  pair = ["0".repeat(6400), ("1".repeat(640) + "0".repeat(1280)).pad_end(6400, '1')]
  expect leads_of(pair, usual, 0, false) == []
}

test "a match that began earlier has a lead only if that's asked for" {
  pair = ["0".repeat(6400), "0".repeat(6400)]
  expect leads_of(pair, usual, 50, false) == []
  expect leads_of(pair, usual, 50, true).map(it => (it.start, it.first_mismatch)) == [(0, 100)]
}

test "it gives up on a crowded block" {
  expect leads_of(List.filled(3, "0".repeat(6400)), usual, 0, false) fails :crowds
}

test "it gives up on more leads than there's room for" {
  (same, rules) = (List.filled(5, "0".repeat(6400)), Rules { ..usual, max_group: 5 })
  expect leads_of(same, rules, 0, false, room: 10).size == 10
  expect leads_of(same, rules, 0, false, room: 9) fails :too_many_leads
}

test "it gives up on more work than it has steps for" {
  (same, rules) = (List.filled(5, "0".repeat(6400)), Rules { ..usual, max_group: 5 })
  expect leads_of(same, rules, 0, false, steps: 100_000).size == 10
  expect leads_of(same, rules, 0, false, steps: 1000) fails :too_much_work
}

test "going back to where a match began is work too" {
  twins = List.filled(2, "0".repeat(640_000))
  expect leads_of(twins, usual, 9990, false, steps: 10_000) == []
  expect leads_of(twins, usual, 9990, true, steps: 10_000) fails :too_much_work
}
