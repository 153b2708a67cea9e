import ./helpers { panel_of }

// Goes through batches that take `worth` steps each if they aren't sifted, and these costs if they
// are. Returns the steps that were taken in all.
fn steps_taken(costs: [Int], worth: Int) -> Int {
  var budget = Budget(0), total = 0
  for cost in costs {
    if budget.can_sift() {
      var meter = budget.meter(worth)
      meter.add(min(cost, Int(meter.limit) + 1))
      total += meter.steps
      if not meter.is_over() {
        budget.note_sifted(worth, meter)
        continue
      }

      budget.note_given_up(meter, true)
    }

    total += worth
    budget.note_unsifted(worth)
  }

  total
}

test "whatever sifting costs, it adds at most an eighth to the work, and one batch" (seed: Int) {
  var rng = random.new(seed)
  (worth, most) = (rng.between(1, 1000), 1 << rng.below(20))
  costs = List.filled_by(rng.below(500), _ => rng.below(2) * rng.below(most))
  expect steps_taken(costs, worth) <= costs.size * worth * 9 / 8 + worth + 1
}

test "sifting that saves work is never given up" {
  expect steps_taken(List.filled(100, 799), 800) == 100 * 799
  expect steps_taken(List.filled(10, 0) + [8000], 800) == 8000
}

test "sifting is taken up again after a costly stretch" {
  expect steps_taken(List.filled(50, 1 << 40) + List.filled(950, 0), 800) < 150 * 800
}

test "blocks share what's left, and uneven work counts as if it were on every core" {
  var meter = Meter(1000)
  meter.add_parts([10, 10, 10, 10, 10])
  expect meter.steps == 50
  meter.add_parts([0, 0, 100, 0, 0])
  expect meter.steps == 450
  expect meter.for_block(0, 10).limit == 137 and meter.for_block(9, 10).limit == 55
}

test "an estimate counts a pair until it lapses, and leaves out crowds" {
  // Two are the same throughout, and the rest share just their first window.
  rules = Rules { width: 8, min_length: 99, max_mismatches: 9, max_group: 40 }
  panel = panel_of(List.filled_by(40, i => "0".repeat(8) + max(i, 1).to_radix(2, 8).repeat(19)))
  expect windows_kept(panel, rules, Pair { first: 0, second: 1 }, 0) == 1
  expect windows_kept(panel, rules, Pair { first: 0, second: 2 }, 0) == 10
  expect unsifted_steps(40, 5000)
    < estimate_unsifted(panel, rules, 0, 1)
    < unsifted_steps(40, 10_000)
  expect estimate_unsifted(panel, Rules { ..rules, max_group: 39 }, 0, 1) == unsifted_steps(40, 0)
}
