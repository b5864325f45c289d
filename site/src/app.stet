import random
import ./rules/genes { Genes }
import ./rules/summer { Summer }
import ./scene/stage { Resident }
import ./views/pond { PondCanvas }

var brood = hatch().brood

fn hatch() -> Summer {
  var rng = random.new(Random.below(1_000_000))
  (mother, father) = (Genes.wild(edit rng), Genes.wild(edit rng))
  Summer.hatch(mother, father, edit rng)
}

view Page() {
  live residents = @brood.map(fish => Resident { id: fish.id, look: fish.look(3) })

  <main><PondCanvas setting={:garden} residents={@residents}/></main>
}
