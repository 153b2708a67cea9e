// Makes up chromosomes, with segments planted in some pairs so that a search has known answers.
//
// Each chromosome has its own stream of random numbers, so any one can be made without the others.
import random
import ./bits
import ./panel { SampleCount, Site }

pub data Recipe {
  samples: SampleCount,
  sites: Site,
  founders: Size,  // with none, every site is independent
  stretch: Site,   // the mean number of sites that come from one founder in a row
  planted: Size,
  planted_length: Site,
  errors: Size,
  seed: Int,
}

// The recipient has the donor's sites from `start` up to `end`, except at `errors`. The two differ
// at the sites just outside.
data Plant { donor: Size, recipient: Size, start: Site, end: Site, errors: List<Int> }

pub table Problem | message: LogLine {
  too_many_plants | "each planted segment needs two samples of its own"
  plant_too_long  | "a planted segment can't be longer than a chromosome"
  too_many_errors | "the errors must fit between a planted segment's first and last sites"
}

pub type Population {
  recipe: Recipe,
  founders: List<List<u64>>,
  plants: Map<Size, Plant>,  // by recipient
}

pub fn Population.new(recipe: Recipe) -> Population {
  require recipe.sites >= 1, recipe.stretch >= 1, recipe.planted_length >= 1

  if recipe.planted > 0 {
    if recipe.planted > recipe.samples / 2 { fail Problem.too_many_plants }
    if recipe.planted_length > recipe.sites { fail Problem.plant_too_long }
    if recipe.errors > max(recipe.planted_length - 2, 0) { fail Problem.too_many_errors }
  }

  var rng = random.stream(recipe.seed, 0), plants = Map<Size, Plant>()
  founders = List.filled_by(recipe.founders, _ => random_sites(edit rng, recipe.sites))

  // No sample is in two plants, so one can't spoil another.
  chosen = distinct_below(edit rng, recipe.samples, 2 * recipe.planted)
  for i in 0..recipe.planted {
    (a, b) = (chosen[2 * i], chosen[2 * i + 1])
    start = rng.between(0, recipe.sites - recipe.planted_length)
    offsets = distinct_below(edit rng, recipe.planted_length - 2, recipe.errors)
    plants[max(a, b)] = Plant {
      donor: min(a, b),
      recipient: max(a, b),
      start,
      end: start + recipe.planted_length,
      errors: offsets.map(offset => start + 1 + offset),
    }
  }

  Population { recipe, founders, plants }
}

// Returns a sample's packed sites.
fn Population.chromosome(self, sample: Size) -> List<u64> {
  var words = @inherited(sample)
  if @plants.get(sample) is some(plant) {
    donor = @inherited(plant.donor)
    bits.copy_sites(donor, edit words, plant.start, plant.end)
    for site in plant.errors { bits.make_differ(donor, edit words, site) }
    if plant.start > 0 { bits.make_differ(donor, edit words, plant.start - 1) }
    if plant.end < @recipe.sites { bits.make_differ(donor, edit words, plant.end) }
  }

  words
}

// Passes on a line of `NAME BITS` for each sample.
pub fn Population.write_chromosomes<E>(self, add: fn([u8]) fails E) {
  var line = List<u8>()
  for sample in 0..@recipe.samples {
    line.clear()
    line.extend("{name_of(sample)} ")
    bits.unpack(@chromosome(sample), @recipe.sites, edit line)
    line.push('\n')
    add(line)
  }
}

// Lists the planted segments, in the order of their first samples.
pub fn Population.truth_table(self) -> Text {
  var text = "first\tsecond\tstart\tend\tlength\terrors\n"
  for plant in @plants.values().sorted_by(plant => plant.donor) {
    text.add("{name_of(plant.donor)}\t{name_of(plant.recipient)}\t")
    text.add("{plant.start}\t{plant.end}\t{plant.end - plant.start}\t{plant.errors.size}\n")
  }

  text
}

fn name_of(sample: Size) -> Text { "s{sample + 1}" }

// Returns a chromosome as it is before planting. A mosaic of founders has the short matches and
// crowded windows that a real population does.
fn Population.inherited(self, sample: Size) -> List<u64> {
  var rng = random.stream(@recipe.seed, sample + 1)
  if @founders.is_empty() { return random_sites(edit rng, @recipe.sites) }

  var words = List.filled(@recipe.sites.ceil_div(64), u64(0)), start = 0
  while start < @recipe.sites {
    end = min(start + rng.between(1, 2 * @recipe.stretch - 1), @recipe.sites)
    bits.copy_sites(@founders[rng.below(@founders.size)], edit words, start, end)
    start = end
  }

  words
}

fn random_sites(edit rng: random.Rng, sites: Site) -> List<u64> {
  List.filled_by(sites.ceil_div(64), _ => rng.next())
}

// Returns `count` different numbers below `limit`, in a random order. This is Floyd's algorithm.
fn distinct_below(edit rng: random.Rng, limit: Int, count: Size) -> List<Int> {
  var chosen = Set<Int>()
  for top in limit - count..limit {
    candidate = rng.between(0, top)
    chosen.add(if chosen.has(candidate) { top } else { candidate })
  }

  var numbers = chosen.keys()
  rng.shuffle(edit numbers)
  numbers
}
