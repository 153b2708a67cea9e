// Helpers that make chromosomes and maps for the tests.
import random
import ./bits
import ./genetic_map { Draft, GeneticMap }
import ./model { PlainPoint, decimal_text }
import ./names { Names }
import ./panel { Panel }
import ./rules { Rules }

// The chromosomes are on shelves of three.
pub fn panel_of(chromosomes: [Text]) -> Panel {
  var result = Panel.new(chromosomes.first()?.size else 0)
  for shelf in chromosomes.chunks(3) {
    var words = List<u64>()
    for chromosome in shelf { bits.pack(chromosome, edit words) }
    result.add(words, shelf.size)
  }

  result
}

// Each site is a 1 with a chance of one in `rarity`. The rarer they are, the more is shared.
pub fn sparse_chromosomes(
  edit rng: random.Rng,
  count: Size,
  sites: Size,
  rarity: Int,
) -> List<Text> {
  List.filled_by(count, _ => {
    var chromosome = ""
    for _ in 0..sites {
      chromosome.push(if rng.below(rarity) == 0 { '1' } else { '0' })
    }

    chromosome
  })
}

// Unrelated chromosomes, with stretches copied among them. Those are near the minimum length and
// the allowance of mismatches, and some are copied in part to enough others to make a crowd.
pub fn related_chromosomes(
  edit rng: random.Rng,
  count: Size,
  sites: Size,
  rules: Rules,
) -> List<Text> {
  var rows = sparse_chromosomes(edit rng, count, sites, 2).map(row => copy row.bytes)
  for _ in 0..rng.between(1, 3 * count) {
    (donor, recipient) = (rng.below(count), rng.below(count))
    length = min([rules.min_length, rng.between(1, 3 * rules.min_length)][rng.below(2)], sites)
    start = rng.between(0, sites - length)
    source = copy rows[donor]
    rows[recipient][start..start + length].copy_from(source[start..start + length])
    for site in [start - 1, start + length] {
      if 0 <= site < sites { rows[recipient][site] = source[site] ^ 1 }
    }

    for _ in 0..rng.between(0, rules.max_mismatches + 1) {
      // Two errors in one window can be in different words.
      site = start + rng.below(length)
      for near in [site, min(site + rng.below(rules.width), sites - 1)] {
        rows[recipient][near] = source[near] ^ 1
      }
    }

    if rng.chance(0.3) {
      end = start + rng.between(1, length)
      piece = rng.between(rules.width, 4 * rules.width + 200)
      for from in start..end by piece {
        to = min(from + piece, end)
        for _ in 0..3 { rows[rng.below(count)][from..to].copy_from(source[from..to]) }
      }
    }
  }

  rows.map(row => row.utf8_lossy())
}

pub fn name_list(names: Names) -> List<Text> {
  List.filled_by(names.count(), sample => {
    var text = copy "before ".bytes
    names.write(sample, edit text)
    text[7..].utf8_lossy()
  })
}

pub fn map_of(text: Str) -> GeneticMap {
  var draft = Draft.new()
  for line in text.lines() { draft.add_line(line) }
  draft.finish()
}

pub fn map_text(points: [PlainPoint]) -> Text {
  points.map(it => "{it.site} {decimal_text(it.millionths, 6)}\n").join("")
}

// Two or more points up to the site `last`, with lines between them that are flat, gentle or steep.
pub fn random_points(edit rng: random.Rng, last: Int) -> List<PlainPoint> {
  var sites = Set<Int>(), millionths = 0
  count = rng.between(2, 7)
  while sites.size < count { sites.add(rng.between(0, last)) }
  sites.keys().sorted().map(site => {
    room = 100_000_000_000 - millionths
    millionths += rng.between(0, min([0, 3000, 1_000_000, room][rng.below(4)], room))
    PlainPoint { site, millionths }
  })
}
