import ./examples { panel_of }

fn leads_of(chromosomes: [Text], rules: Rules, from: Site, is_fresh: Bool) -> List<Lead>? {
  panel = panel_of(chromosomes)
  sieve = Sieve.for_rules(rules) else panic("these rules can't be sifted")
  until = panel.site_count / rules.width
  (try sieve.find_leads(panel, Batch { from, until, is_fresh })).flatten()
}

const usual = Rules { width: 64, min_length: 2000, max_mismatches: 1, max_group: 2 }

test "rules whose segments can be too short for blocks aren't sifted" {
  expect Sieve.for_rules(Rules { ..usual, min_length: 190 }) is none
  expect Sieve.for_rules(Rules { ..usual, min_length: 191 }) is not none
  expect Sieve.for_rules(Rules { ..usual, max_mismatches: 1 << 56 }) is none
  expect Sieve.for_rules(Rules { ..usual, min_length: Int.max_value() }) is not none
}

test "a segment of just the minimum length has a lead, wherever it is and whichever block it spoils" {
  rules = Rules { ..usual, width: each(64, 24), min_length: 383 }
  for start in 1..130 by 8 {
    for error in start + 128..start + 255 by 21 {
      other = "1".repeat(start) + "0".repeat(error - start) + "1" + "0".repeat(start + 382 - error)
      leads = leads_of(["0".repeat(640), other.pad_end(640, '1')], rules, 0, false)
      expect leads?.any(lead => lead.start == start) == true
    }
  }
}

test "a match that's far too short has no lead" {
  pair = ["0".repeat(6400), ("1".repeat(640) + "0".repeat(1280)).pad_end(6400, '1')]
  expect leads_of(pair, usual, 0, false) == []
}

test "a match that began earlier has a lead only if that's asked for" {
  pair = ["0".repeat(6400), "0".repeat(6400)]
  expect leads_of(pair, usual, 50, false) == []
  expect leads_of(pair, usual, 50, true)?.map(it => (it.start, it.first_mismatch)) == [(0, 100)]
}

test "it gives up on a crowded block" {
  expect leads_of(List.filled(3, "0".repeat(6400)), usual, 0, false) is none
}
