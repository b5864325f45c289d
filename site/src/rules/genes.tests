import random
import ../testing/samples { bronze_patches, some_genes }

test "a first brood begins the summer nearly all bronze" {
  bronze = List.filled_by(40, seed => bronze_patches(some_genes(seed), 1))
  expect bronze.all(patches => patches >= 270)
}

test "a quick fish clears weeks before a slow one" {
  genes = some_genes(each(0..10))
  expect bronze_patches(Genes { ..genes, pace: 180 }, 6) == 0
  expect bronze_patches(Genes { ..genes, pace: 100 }, 6) > 100
}

test "the clearing week is the first with no bronze" {
  genes = some_genes(each(0..10))
  week = genes.clearing_week()
  expect bronze_patches(genes, week) == 0 and bronze_patches(genes, week - 1) > 0
}

test "most of a fish's blotches are its parents'" {
  var rng = random.new(7), color_rng = random.new(8)
  (mother, father) = (some_genes(1), some_genes(2))
  known = mother.pattern.blotches + father.pattern.blotches
  young = List.filled_by(100, _ => Genes.cross(mother, father, edit rng, edit color_rng))
  inherited = young.sum(genes => genes.pattern.blotches.count(blotch => known.has(blotch)))
  expect 230 < inherited < 310

  // Each parent gives a third of the 400.
  for parent in [mother, father] {
    passed_on =
      young.sum(genes => genes.pattern.blotches.count(it => parent.pattern.blotches.has(it)))
    expect 100 < passed_on < 167
  }
}

test "the young of a vigor of 9 and one of 10 take after both" {
  var rng = random.new(7), color_rng = random.new(8)
  (mother, father) = (Genes { ..some_genes(1), vigor: 9 }, Genes { ..some_genes(2), vigor: 10 })
  young = List.filled_by(1000, _ => Genes.cross(mother, father, edit rng, edit color_rng))
  expect 9400 < young.sum(genes => genes.vigor) < 9600
}
