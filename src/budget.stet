// How much work sifting may do, so that it's never much slower than a run for every match.
//
// No rule on the options can tell which is quicker, since that depends on the chromosomes. So
// sifting counts its work as it goes, and has to pay for it with the work that it saves. Both are
// in steps of about a nanosecond on one core. The weights were measured, and needn't be exact.
import random
import ./groups { Groups }
import ./panel { Pair, Panel, Site }
import ./rules { Rules }

// The steps that it takes in the sieve:
pub const block_steps = 400  // to begin a block
pub const hash_steps = 4     // to hash and mark a sample there, besides one for each word
pub const crowd_steps = 10   // to group it, in a block that turns out to be crowded
pub const sketch_steps = 50  // to group and sketch it, besides one for each comparison
pub const pair_steps = 15    // to compare the words of a pair whose sketches are alike
pub const lead_steps = 30    // to sort a lead, and enter it in its table

// In checking the leads for crowds:
pub const tally_steps = 3   // for a sample's word, in a window that's tallied
pub const group_steps = 10  // and in one that's grouped

// In following a pair along the chromosome:
const sites_per_step = 48  // where it agrees, this many sites take one step
const stop_steps = 6       // to stop at a difference

// In a window that isn't sifted:
const window_steps = 50  // to begin it
const word_steps = 6     // to group a sample's word
const member_steps = 6   // to list the sample in its group, which is only done if there are pairs
const run_steps = 5      // to extend a run

// Work that's spread unevenly takes as long as its largest part would on each of this many cores.
const cores = 4

// Windows that aren't sifted earn this fraction of their cost, to try the sieve again with.
const retry_divisor = 8

// The most pairs that an estimate looks at.
const max_draws = 256

// Counts the steps of one attempt to sift a batch, or of a part of it.
pub type Meter { pub readonly steps: Int = 0, limit: i128 }

// By default it only counts.
pub fn Meter.new(limit: i128 = Int.max_value()) -> Meter { Meter { limit } }

pub inline fn Meter.add(edit self, steps: Int) { @steps += steps }

// Counts following a pair along this many sites, and stopping this many times on the way.
pub inline fn Meter.add_walk(edit self, sites: Int, stops: Int) {
  @steps += sites / sites_per_step + stop_steps * stops
}

pub inline fn Meter.is_over(self) -> Bool { @steps > @limit }

// Returns a meter for one of `count` blocks. The first has the matches that are already under way,
// so it may take as long as the whole batch.
pub fn Meter.for_block(self, index: Size, count: Size) -> Meter {
  Meter((@limit - @steps) / if index == 0 { cores } else { count })
}

// Counts parts that were done side by side.
pub fn Meter.add_parts(edit self, parts: [Int]) {
  @steps += max(parts.sum(), cores * (parts.max() else 0))
}

// The steps that a window takes if it isn't sifted.
pub fn unsifted_steps(samples: Size, runs: i128) -> i128 {
  sample_steps = if runs > 0 { word_steps + member_steps } else { word_steps }
  window_steps + samples * sample_steps + run_steps * runs
}

// Returns the steps that the windows from `from` up to `until` would take if they weren't sifted,
// going by some pairs in one of them. Those are drawn, so that no pattern in the chromosomes keeps
// misleading it. It counts at most one run for a pair, and so errs on the low side.
pub fn estimate_unsifted(panel: Panel, rules: Rules, from: Site, until: Site) -> i128 {
  var rng = random.new(from), groups = Groups.new(), runs: i128 = 0
  (window, samples) = (rng.between(from, until - 1), panel.sample_count())
  groups.fill(panel, window * rules.width, rules.width, rules.max_group)
  draws = min(samples, max_draws)
  for _ in 0..draws {
    first = rng.below(samples)
    partners = groups.partners_of(first)
    second = rng.choice(partners) else continue
    runs += partners.size * windows_kept(panel, rules, Pair { first: u32(first), second }, window)
  }

  unsifted_steps(samples, runs * samples / draws) * (until - from)
}

// Returns for how many windows a match in this one keeps its pair active: until the pair matches
// again, or else lapses.
fn windows_kept(panel: Panel, rules: Rules, pair: Pair, window: Site) -> Int {
  lapse = min(window + 1 + rules.max_mismatches, panel.site_count / rules.width)
  for next in window + 1..lapse {
    end = (next + 1) * rules.width
    if panel.agreement_end_before(pair, next * rules.width, end) == end { return next - window }
  }

  lapse - window
}

// `savings` is the steps that sifting has in hand, which can be a debt. It waits for `goal`.
pub type Budget { savings: i128, goal: i128 = 0 }

pub fn Budget.new(spare_steps: Size) -> Budget { Budget { savings: spare_steps } }

pub fn Budget.can_sift(self) -> Bool { @savings >= @goal }

// Returns a meter for a batch that would take `worth` steps if it weren't sifted.
pub fn Budget.meter(self, worth: i128) -> Meter { Meter(@savings + worth) }

pub fn Budget.note_sifted(edit self, worth: i128, meter: Meter) {
  @savings += worth - meter.steps
  @goal = 0
}

pub fn Budget.spend(edit self, steps: Int) { @savings -= steps }

// If the attempt ran out, the next one has to have more, or a costly start might never be passed.
pub fn Budget.note_given_up(edit self, meter: Meter, ran_out: Bool) {
  @goal = if ran_out { @savings + meter.steps } else { 0 }
  @savings -= meter.steps
}

pub fn Budget.note_unsifted(edit self, worth: i128) { @savings += worth / retry_divisor }
