import random
import ./helpers { map_of, map_text, random_points }
import ./model

fn positions(text: Str, sites: [Site]) -> List<Int> {
  map = map_of(text)
  sites.map(site => Int(map.position(site)))
}

test "with no map, a site is a thousandth of a centimorgan" {
  expect GeneticMap.uniform().length(3, 19) == 16
  expect GeneticMap.uniform().position(max_sites) == max_sites
}

test "a position is on the line between two points, and outside them is the nearest's" {
  expect positions("4 1\n10 2\n20 2\n36 9.0005", [0, 4, 8, 10, 15, 29, 36, 40])
    == [1000, 1000, 1666, 2000, 2000, 5937, 9000, 9000]
}

test "only the position is rounded, and not the points or the length" {
  expect positions("0 0.0009\n2 0.0011", [0, 1, 2]) == [0, 1, 1]
  expect map_of("0 0\n3 0.002").length(1, 2) == 1
}

test "the longest and steepest line is exact" {
  expect positions("0 0\n4294967295 100000", [42, 43, max_sites - 1, max_sites])
    == [0, 1, 99_999_999, 100_000_000]
}

test "blanks and comments are as in the chromosomes" {
  expect positions("# site cM\n\n \t\n  # more\n 0\t \t1 \r\n010 2", [5]) == [1500]
}

test "a bad map is refused, with the number of any bad line" {
  expect map_of("") fails :too_few_points
  expect map_of("# one\n0 0") fails :too_few_points
  expect map_of("#\n\n5") fails :line(3, :not_a_point)
  expect map_of("0 0\n5 1\n5 2") fails :line(3, :site_not_rising)
  expect map_of("0 0\n10 2.5\n20 2.499999") fails :line(3, :position_falls)
  for site in ["-1", "+1", "1.0", "4294967296", "99999999999999999999"] {
    expect map_of("{site} 0") fails :line(1, :bad_site)
  }

  for rest in ["100000.1", "1e3", "1 2", "1 # a comment"] {
    expect map_of("0 {rest}") fails :line(1, :bad_position)
  }
}

test "positions agree with the plain version" (seed: Int) {
  var rng = random.new(seed)
  sites = [30, 10_000, max_sites][rng.below(3)]
  points = random_points(edit rng, sites)
  map = map_of(map_text(points))
  for site in points.map(point => point.site) + List.filled_by(20, _ => rng.between(0, sites)) {
    expect map.position(site) == model.plain_position(points, site)
  }
}
