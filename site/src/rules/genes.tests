import random

pub fn some_genes(seed: Int) -> Genes {
  var rng = random.new(seed), color_rng = random.stream(seed, 1)
  (mother, father) = (Genes.wild(edit rng), Genes.wild(edit rng))
  Genes.cross(mother, father, edit rng, edit color_rng)
}

fn bronze_patches(genes: Genes, week: Week) -> Int {
  genes.skin(week).count(shade => shade == :bronze)
}

test "a first brood begins the summer nearly all bronze" {
  bronze = List.filled_by(40, seed => bronze_patches(some_genes(seed), 1))
  expect bronze.all(patches => patches >= 270)
}

test "a quick fish clears weeks before a slow one" {
  genes = some_genes(each(0..10))
  expect bronze_patches(Genes { ..genes, pace: 180 }, 6) == 0
  expect bronze_patches(Genes { ..genes, pace: 100 }, 6) > 100
}

test "the clearing week is the first with no bronze" {
  genes = some_genes(each(0..10))
  week = genes.clearing_week()
  expect bronze_patches(genes, week) == 0 and bronze_patches(genes, week - 1) > 0
}

test "most of a fish's blotches are its parents'" {
  var rng = random.new(7), color_rng = random.new(8)
  (mother, father) = (some_genes(1), some_genes(2))
  known = mother.pattern.blotches + father.pattern.blotches
  young = List.filled_by(100, _ => Genes.cross(mother, father, edit rng, edit color_rng))
  inherited = young.sum(genes => genes.pattern.blotches.count(blotch => known.has(blotch)))
  expect 230 < inherited < 310

  // Each parent gives a third of the 400.
  for parent in [mother, father] {
    passed_on =
      young.sum(genes => genes.pattern.blotches.count(it => parent.pattern.blotches.has(it)))
    expect 100 < passed_on < 167
  }
}

test "the young of a vigor of 9 and one of 10 take after both" {
  var rng = random.new(7), color_rng = random.new(8)
  (mother, father) = (Genes { ..some_genes(1), vigor: 9 }, Genes { ..some_genes(2), vigor: 10 })
  young = List.filled_by(1000, _ => Genes.cross(mother, father, edit rng, edit color_rng))
  expect 9400 < young.sum(genes => genes.vigor) < 9600
}

// Genes for a fish that will be all red, or else all white.
pub fn made_plain(genes: Genes, color: Shade) -> Genes {
  Genes {
    ..genes,
    pattern: Pattern { ..genes.pattern, spread: if color == :red { 100 } else { -100 } },
  }
}

// The first of the ways that pigment can lie which suits a test, on a fish with this pace.
pub fn with_pigment(genes: Genes, pace: Pace, suits: fn(Genes) -> Bool) -> Genes {
  for seed in 0..2000 {
    tried = Genes { ..genes, pace, pigment_seed: u16(seed) }
    if suits(tried) { return tried }
  }

  panic("no pigment suits")
}

// A red fish that loses over 1% of its skin's bronze every week, so that no two weeks read the
// same.
pub fn ever_changing(genes: Genes) -> Genes {
  with_pigment(made_plain(genes, :red), 100, it => {
    every week in 1..11 { bronze_patches(it, week) > bronze_patches(it, week + 1) + 3 }
  })
}

// A fish that has just one patch of bronze left in this week.
pub fn nearly_clear(genes: Genes, week: Week) -> Genes {
  with_pigment(genes, 140, it => bronze_patches(it, week) == 1)
}
