// The cards of fish that are parents, or could be.
import ../game
import ../rules/calendar { summers_end }
import ../rules/genes { Genes }
import ../rules/judging { judge }
import ../rules/look { Look }
import ../rules/village { Parent, Pick }
import ./portrait { Portrait }

// A grid of these cards. It's three across, unless a style sheet sets `--columns`.
pub view Pairing(children: view(), ...div) {<div class="pairing" ...>children()</div>}

pub view ParentCard(parent: Parent) {
  <div>
    <Breeder name={parent.name} genes={parent.genes}/>
    <small>{clearing(parent.genes)}</small>
    if parent.lender is some(lender) { <small class="lender">"Lent by {lender.title}"</small> }
  </div>
}

pub view Candidate(pick: Pick, is_chosen: Bool, on.pick, ...button) {
  live fish = game.village.fish(pick)
  live card = judge(@fish.look(summers_end))
  live origin = @fish.owner().map(owner => "{owner.title}'s, of summer {pick.year}")
  live facts: List<Text> = [
    @card.variety.label,
    "{@card.total()} points",
    "{@fish.length} mm, tail {@fish.genes.tail}%",
    clearing(@fish.genes),
  ]

  <button
    class="plain"
    aria-label={
      if @origin is some(origin) { "Breed {@fish.name}, {origin}" } else { "Breed {@fish.name}" }
    }
    aria-description={@facts.join(", ")}
    aria-pressed={is_chosen}
    on.click={on.pick()}
    ...
  >
    <Breeder name={@fish.name} genes={@fish.genes}/>
    for fact in @facts { <small>{fact}</small> }
    if @origin is some(origin) { <small class="lender">{origin}</small> }
  </button>
}

view Breeder(name: Str, genes: Genes) {
  // A portrait has one size, so the length doesn't matter.
  <Portrait look={Look { skin: genes.skin(summers_end), length: 0, tail: genes.tail }}/>
  <span>{name}</span>
}

fn clearing(genes: Genes) -> Text {
  week = genes.clearing_week()
  if week == summers_end { "Clear by autumn" } else { "Clear by week {week}" }
}
