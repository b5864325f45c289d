import ./village { Village }

fn correlation(xs: [F64], ys: [F64]) -> F64 {
  (x_mean, y_mean) = (xs.sum() / F64(xs.size), ys.sum() / F64(ys.size))
  var both = 0.0, x_only = 0.0, y_only = 0.0
  for i in 0..xs.size {
    (x, y) = (xs[i] - x_mean, ys[i] - y_mean)
    both += x * y
    x_only += x * x
    y_only += y * y
  }

  both / (x_only * y_only).sqrt()
}

expect correlation([1.0, 2.0, 3.0], [6.0, 4.0, 2.0]) == -1.0

type Clue = name | length | tail | vigor | pace | pigment

fn Clue.of(self, fish: Fish) -> Int {
  match self {
    :name => fish.id
    :length => fish.length
    :tail => fish.genes.tail
    :vigor => fish.genes.vigor
    :pace => fish.genes.pace
    :pigment => fish.genes.pigment_seed
  }
}

// The proof takes a brood's two seeds to be unrelated, so this tries the ones that a village uses.
test "over two hundred broods, nothing that shows in a fry goes with its hidden colors" {
  fry = List.filled_by(200, seed => Village(seed)).flat_map(village => village.summer.brood)

  // There's a patch here under each of the four blotches.
  for patch in [34, 114, 194, 274] {
    is_red = fry.map(fish => if fish.genes.pattern.color(patch) == :red { 1.0 } else { 0.0 })

    // Among 8,000 fish, chance alone gives about 0.011.
    for clue in Clue.all {
      expect correlation(fry.map(fish => F64(clue.of(fish))), is_red).abs() < 0.045
    }
  }
}

test "a brood's colors have a seed of their own, and follow it" (seed: u16) {
  (seeds, village) = (Seeds(seed), Village(seed))
  (mother, father) = (village.mother.genes, village.father.genes)
  one = hatchling(0, "Pip", mother, father, seeds)
  other = hatchling(0, "Pip", mother, father, Seeds { ..seeds, colors: seeds.looks })
  expect one.genes.pattern != other.genes.pattern
}
