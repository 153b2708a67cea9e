const small = Recipe {
  samples: 6,
  sites: 150,
  founders: 0,
  stretch: 20,
  planted: 3,
  planted_length: 10,
  errors: 0,
  seed: 1,
}

fn Population.digits(self, sample: Size) -> List<u8> {
  var digits = List<u8>()
  bits.unpack(@chromosome(sample), @recipe.sites, edit digits)
  digits
}

test "a planted pair differs at its errors and just outside, and nowhere else inside" (seed: Int) {
  var rng = random.new(seed)
  planted_length = each(1, 2, 3, 70, 149, 150)
  errors = rng.between(0, max(planted_length - 2, 0))
  recipe = Recipe { ..small, founders: rng.below(3), planted_length, errors, seed }
  population = Population.new(recipe)
  expect population.plants.size == 3
  for _, plant in population.plants {
    (a, b) = (population.digits(plant.donor), population.digits(plant.recipient))
    expect plant.donor < plant.recipient < 6 and plant.end - plant.start == planted_length
    expect Set.of(plant.errors).size == errors
    expect a[plant.start] == b[plant.start] and a[plant.end - 1] == b[plant.end - 1]
    for site in max(plant.start - 1, 0)..min(plant.end + 1, 150) {
      expect (a[site] == b[site])
        == (plant.start <= site < plant.end and not plant.errors.has(site))
    }
  }
}

test "the seed decides the chromosomes" {
  expect Population.new(small).digits(0) == Population.new(small).digits(0)
  expect Population.new(small).digits(0) != Population.new(small).digits(1)
  expect Population.new(small).digits(0) != Population.new(Recipe { ..small, seed: 2 }).digits(0)
}

test "a mosaic has only its founders' sites" {
  population = Population.new(Recipe { ..small, sites: 192, founders: 2, planted: 0 })
  (a, b) = (population.founders[0], population.founders[1])
  words = population.chromosome(0)
  expect words != a and words != b
  for i, word in words { expect (word ^ a[i]) & (word ^ b[i]) == 0 }
}

test "plants that don't fit are refused" {
  expect Population.new(Recipe { ..small, planted: 4 }) fails :too_many_plants
  expect Population.new(Recipe { ..small, planted_length: 151 }) fails :plant_too_long
  expect Population.new(Recipe { ..small, errors: 9 }) fails :too_many_errors
  expect Population.new(Recipe { ..small, planted: 0, planted_length: 151 }) succeeds
}
