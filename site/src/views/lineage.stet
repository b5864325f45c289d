// The parents of this brood, and the choice of those for the next.
import widgets/tabs
import ../game
import ../rules/calendar { summers_end }
import ../rules/fish { fish_in }
import ../rules/genes { Genes }
import ../rules/judging { judge }
import ../rules/look { Look }
import ../rules/neighbors { Neighbor }
import ../rules/village { Pick }
import ./portrait { Portrait }
import ./presses
import ./titled_dialog { TitledDialog }
import ./wishes { NextWishes }

pub view Parents() {
  <section>
    <h2>"Their parents"</h2>
    <div class="pairing parents">
      for i, parent in [game.village.mother, game.village.father] key i {
        <div>
          <Breeder name={parent.name} genes={parent.genes}/>
          <small>{clearing(parent.genes)}</small>
          if parent.lender is some(lender) {
            <small class="lender">"Lent by {lender.title}"</small>
          }
        </div>
      }
    </div>
  </section>
}

pub view Spawning() {
  var chosen: List<Pick> = []

  // The neighbor's fish that's shown with the keeper's six. There's room for only one.
  var guest: Pick? = none
  var is_borrowing = false
  live debtors = Neighbor.all.filter(neighbor => game.village.favors(neighbor) > 0)
  live own = fish_in(game.summer.brood, :home).map(fish => Pick { year: game.year, id: fish.id })

  // A third choice takes the place of the first.
  fn choose(pick: Pick) {
    if @chosen.has(pick) { return @chosen.retain(other => other != pick) }
    if @chosen.size == 2 { _ = @chosen.remove(0) }
    @chosen.push(pick)
  }

  fn borrow(pick: Pick) {
    replaced = @guest
    @chosen.retain(other => other != replaced)
    @guest = pick
    @is_borrowing = false
    choose(pick)
    show_guest()
  }

  // The card, the button and its price are one below another, so showing the ends shows all three.
  action show_guest() {
    restart if running

    await next_draw()
    Window.scroll_into_view("price")
    Window.scroll_into_view("guest")
  }

  <section>
    <h2>"Next summer's wishes"</h2>
    <NextWishes/>
  </section>
  <section>
    <h2>"Next summer's parents"</h2>
    <p class="muted">
      "Choose two parents. The young take after them in pace, pattern, size and tail."
    </p>
    <div class="pairing">
      for pick in @own key pick {
        <Candidate pick={pick} is_chosen={@chosen.has(pick)} on.pick={choose(pick)}/>
      }
      if @guest is some(pick) {
        <Candidate id="guest" pick={pick} is_chosen={@chosen.has(pick)} on.pick={choose(pick)}/>
      }
    </div>
    if @debtors.is_empty() {
      <p class="muted">"Nobody owes you a favor, so there's no fish to borrow."</p>
    } else {
      <button on.click={@is_borrowing = true}>"Borrow a parent"</button>
      if @is_borrowing {
        <Borrowing
          debtors={@debtors}
          chosen={@chosen}
          on.pick={borrow(value)}
          on.close={@is_borrowing = false}
        />
      }
    }
    <button
      class="primary"
      data-no-repeat=""
      disabled={@chosen.size < 2}
      on.click={if not presses.is_stray() { game.spawn(@chosen[0], @chosen[1]) }}
    >
      "Hatch forty more"
    </button>
    for lender in @chosen.filter_map(pick => game.village.fish(pick).owner()) {
      <small id="price" class="price">"Hatching spends one of {lender.title}'s favors."</small>
    }
  </section>
}

// The ponds of those who owe a favor, one brood at a time.
view Borrowing(debtors: List<Neighbor>, chosen: List<Pick>, on.pick: Pick, on.close) {
  var lender = debtors[0]
  var year = game.year
  live shoal = fish_in(game.village.brood_of(@year), :neighbor(@lender))

  <TitledDialog
    class="borrowing"
    title="Call in a favor"
    aria-label="The fish you can borrow"
    on.close={on.close()}
  >
    <h3>"Next summer's wishes"</h3>
    <NextWishes/>
    <div class="row">
      <tabs.Tabs
        id="lenders"
        aria-label="Who owes you"
        items={debtors}
        selected={@lender}
        on.select={@lender = value}
      >
        view label(neighbor) { {neighbor.title} }
      </tabs.Tabs>
      if game.year > 1 {
        <select class="end" aria-label="Hatched in" value={edit @year}>
          for past in 1..=game.year { <option value="{past}">"Summer {past}"</option> }
        </select>
      }
    </div>
    <tabs.Panel id="lenders">
      if @shoal.is_empty() { <p class="muted">"None of this brood came here."</p> }
      <div class="pairing">
        for pick in @shoal.map(fish => Pick { year: @year, id: fish.id }) key pick {
          <Candidate
            pick={pick}
            is_chosen={chosen.has(pick)}
            data-no-repeat=""
            on.pick={on.pick(pick)}
          />
        }
      </div>
    </tabs.Panel>
  </TitledDialog>
}

view Candidate(pick: Pick, is_chosen: Bool, on.pick, ...button) {
  live fish = game.village.fish(pick)
  live card = judge(@fish.look(summers_end))
  live origin = @fish.owner().map(owner => "{owner.title}'s, of summer {pick.year}")
  live facts: List<Text> = [
    @card.variety.label,
    "{@card.total()} points",
    "{@fish.length} mm, tail {@fish.genes.tail}%",
    clearing(@fish.genes),
  ]

  <button
    class="plain"
    aria-label={
      if @origin is some(origin) { "Breed {@fish.name}, {origin}" } else { "Breed {@fish.name}" }
    }
    aria-description={@facts.join(", ")}
    aria-pressed={is_chosen}
    on.click={on.pick()}
    ...
  >
    <Breeder name={@fish.name} genes={@fish.genes}/>
    for fact in @facts { <small>{fact}</small> }
    if @origin is some(origin) { <small class="lender">{origin}</small> }
  </button>
}

view Breeder(name: Str, genes: Genes) {
  // A portrait has one size, so the length doesn't matter.
  <Portrait look={Look { skin: genes.skin(summers_end), length: 0, tail: genes.tail }}/>
  <span>{name}</span>
}

fn clearing(genes: Genes) -> Text {
  week = genes.clearing_week()
  if week == summers_end { "Clear by autumn" } else { "Clear by week {week}" }
}
