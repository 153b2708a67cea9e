// Finds the chromosomes that can't start a match anywhere, because all their windows are crowded.
//
// The search can't say, since it passes over most windows. But nearly every chromosome is cleared
// by its first, so this only goes far if one is hidden, or nearly so.
import bitset { BitSet }
import parallel
import ./crowds { crowded_samples }
import ./panel { Panel, Site }
import ./rules { Rules, is_crowded }
import ./selection { Selection }

// The windows are shared out among the cores in this many parts.
const part_count = 8

pub spec fn is_hidden(panel: Panel, rules: Rules, sample: Int) -> Bool {
  panel.site_count >= rules.width
    and is_crowded_in(panel, rules, sample, 0, panel.site_count / rules.width)
}

spec fn is_crowded_in(panel: Panel, rules: Rules, sample: Int, from: Int, until: Int) -> Bool {
  opaque

  every window in from..until { is_crowded(panel, rules, sample, window) }
}

// Returns the selected samples that are hidden.
pub fn find_hidden(panel: Panel, rules: Rules, selection: Selection) -> BitSet {
  claim every sample: Size {
    result.has(sample)
      == (sample < panel.sample_count()
        and selection.has_sample(sample)
        and is_hidden(panel, rules, sample))
  }

  windows = panel.site_count / rules.width
  var suspects = BitSet.new()
  if windows == 0 { return suspects }
  for sample in 0..panel.sample_count() {
    invariant every other: Size {
      suspects.has(other) == (other < sample and selection.has_sample(other))
    }

    if selection.has_sample(sample) { suspects.add(sample) }
  }

  suspects = crowded_in(panel, rules, suspects, 0, 1)
  bounds = List.filled_by(part_count + 1, part => windows * part / part_count)
  parts = parallel.filled_by(
    part_count,
    i => crowded_in(panel, rules, suspects, bounds[i], bounds[i + 1]),
  )
  spec before = suspects
  for i, part in parts {
    invariant every sample: Size {
      suspects.has(sample)
        == (before.has(sample) and is_crowded_in(panel, rules, sample, 0, bounds[i]))
    }

    suspects.retain_all(part)
  }

  suspects
}

// Returns those of the samples that are crowded in each window from `from` up to `until`.
fn crowded_in(panel: Panel, rules: Rules, samples: BitSet, from: Site, until: Site) -> BitSet {
  proved require every sample: Size { not samples.has(sample) or sample < panel.sample_count() }
  claim every sample: Size {
    result.has(sample) == (samples.has(sample) and is_crowded_in(panel, rules, sample, from, until))
  }

  var left = copy samples
  for window in from..until {
    if left.is_empty() { break }
    left.retain_all(crowded_samples(panel, rules, window))
  }

  left
}
