import random
import ./rules/genes { Genes }
import ./rules/summer { Summer }
import ./views/portrait { Portrait }

var brood = hatch().brood

fn hatch() -> Summer {
  var rng = random.new(Random.below(1_000_000))
  (mother, father) = (Genes.wild(edit rng), Genes.wild(edit rng))
  Summer.hatch(mother, father, edit rng)
}

view Page() {
  <main style.background-color="#2f5d58">
    for fish in @brood[..8] {
      for week in [1, 4, 6, 11] { <Portrait look={fish.look(week)}/> }
    }
  </main>
}
