// The parents of this brood, and the choice of those for the next.
import ../game
import ../rules/calendar { summers_end }
import ../rules/fish { fish_in }
import ../rules/genes { Genes }
import ../rules/look { Look }
import ../rules/village { Pick }
import ./portrait { Portrait }

pub view Parents() {
  <section>
    <h2>"Their parents"</h2>
    <div class="pairing parents">
      for i, parent in [game.village.mother, game.village.father] key i {
        <div><Breeder name={parent.name} genes={parent.genes}/></div>
      }
    </div>
  </section>
}

pub view Spawning() {
  var chosen: List<Pick> = []

  // A third choice takes the place of the first.
  fn choose(pick: Pick) {
    if @chosen.has(pick) { return @chosen.retain(other => other != pick) }
    if @chosen.size == 2 { _ = @chosen.remove(0) }
    @chosen.push(pick)
  }

  <section>
    <h2>"Next summer"</h2>
    <p class="muted">
      "Choose two parents. The young take after them in pace, pattern, size and tail."
    </p>
    <div class="pairing">
      for fish in fish_in(game.summer.brood, :home) {
        pick = Pick { year: game.year, id: fish.id }
        <button
          class="plain"
          aria-label="Breed {fish.name}"
          aria-pressed={@chosen.has(pick)}
          on.click={choose(pick)}
        >
          <Breeder name={fish.name} genes={fish.genes}/>
        </button>
      }
    </div>
    <button
      class="primary"
      disabled={@chosen.size < 2}
      on.click={game.spawn(@chosen[0], @chosen[1])}
    >
      "Hatch forty more"
    </button>
  </section>
}

view Breeder(name: Str, genes: Genes) {
  live cleared = genes.clearing_week()

  // A portrait has one size, so the length doesn't matter.
  <Portrait look={Look { skin: genes.skin(summers_end), length: 0, tail: genes.tail }}/>
  <span>{name}</span>
  <small>
    if @cleared == summers_end { "Clear by autumn" } else { "Clear by week {@cleared}" }
  </small>
}
