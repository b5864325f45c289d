// How each fry comes by its genes and its length.
import random
import ./fish { Fish }
import ./genes { Genes }

// A brood's luck. Its hidden patterns are drawn from a seed of their own, so that it can be proved
// that nothing which shows depends on them.
pub data Seeds { looks: u64, colors: u64 }

pub fn Seeds.new(seed: Int) -> Seeds {
  var rng = random.new(seed)
  Seeds { looks: rng.next(), colors: rng.next() }
}

pub fn hatchling(id: Int, name: Str, mother: Genes, father: Genes, seeds: Seeds) -> Fish {
  claim result == Fish { id, name, genes: result.genes, length: result.length }
  claim result.is_possible_in(1)
  claim result.genes.takes_after(mother, father)

  var rng = random.stream(seeds.looks, id), color_rng = random.stream(seeds.colors, id)
  genes = Genes.cross(mother, father, edit rng, edit color_rng)
  Fish { id, name, genes, length: 3 * genes.vigor + rng.between(19, 26) }
}
