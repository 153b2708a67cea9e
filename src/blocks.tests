import ./helpers { panel_of }

test "any stretch of the minimum length has one more whole block than the allowance" (
  width: u8,
  length: u16,
  max_mismatches: u8,
) {
  rules = Rules {
    max_group: 2,
    width: width % 64 + 1,
    min_length: length,
    max_mismatches: max_mismatches % 9,
  }

  blocks = Blocks.for_rules(rules) else return
  for start in 0..64 * blocks.period {
    last = start.ceil_div(64 * blocks.period) + rules.max_mismatches
    expect 64 * (last * blocks.period + blocks.size) <= start + rules.min_length
  }
}

test "samples that share a block are grouped, across bands, unless that makes a crowd" {
  // In the second block, the last two are like the first two, and the rest are alone.
  count = band_samples + 2
  panel = panel_of(List.filled_by(count, i => "0".repeat(64) + (i % band_samples).to_radix(2, 64)))
  hashes = Blocks { period: 1, size: 1 }.hash(panel, 0, 2)
  expect hashes.sharers(0, count - 1) is none
  expect hashes.sharers(0, count)?.ends == [count]
  expect hashes.sharers(1, 2)
    == Sharers { samples: [0, band_samples, 1, band_samples + 1], ends: [2, 4], largest: 2 }
}

test "a mismatching window can't spoil two blocks" {
  for width in 1..=64 {
    rules = Rules { width, min_length: 500, max_mismatches: 1, max_group: 2 }
    blocks = Blocks.for_rules(rules) else panic("these rules have blocks")
    for block in 1..=64 {
      last_site = (block - 1) * blocks.stride() + 64 * blocks.size - 1
      expect last_site / width < block * blocks.stride() / width
    }
  }
}
