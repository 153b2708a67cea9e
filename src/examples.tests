// Helpers that make chromosomes for the tests.
import random
import ./bits
import ./panel { Panel }

// The chromosomes are on shelves of three.
pub fn panel_of(chromosomes: [Text]) -> Panel {
  var result = Panel.new(chromosomes.first()?.size else 0)
  for shelf in chromosomes.chunks(3) {
    var words = List<u64>()
    for chromosome in shelf { bits.pack(chromosome, edit words) }
    result.add(words, shelf.size)
  }

  result
}

// Each site is a 1 with a chance of one in `rarity`. The rarer they are, the more is shared.
pub fn sparse_chromosomes(
  edit rng: random.Rng,
  count: Size,
  sites: Size,
  rarity: Int,
) -> List<Text> {
  List.filled_by(count, _ => {
    var chromosome = ""
    for _ in 0..sites {
      chromosome.push(if rng.below(rarity) == 0 { '1' } else { '0' })
    }

    chromosome
  })
}
