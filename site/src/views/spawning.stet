// The choice of next summer's parents.
import ../game
import ../rules/fish { fish_in }
import ../rules/neighbors { Neighbor }
import ../rules/village { Pick }
import ./borrowing { Borrowing }
import ./breeders { Candidate, Pairing }
import ./presses

pub view Spawning() {
  var chosen: List<Pick> = []

  // The neighbor's fish that's shown with the keeper's six. There's room for only one.
  var guest: Pick? = none
  var is_borrowing = false
  live debtors = Neighbor.all.filter(neighbor => game.village.favors(neighbor) > 0)
  live own = fish_in(game.summer.brood, :home).map(fish => Pick { year: game.year, id: fish.id })

  // A third choice takes the place of the first.
  fn choose(pick: Pick) {
    if @chosen.has(pick) { return @chosen.retain(other => other != pick) }
    if @chosen.size == 2 { _ = @chosen.remove(0) }
    @chosen.push(pick)
  }

  fn borrow(pick: Pick) {
    replaced = @guest
    @chosen.retain(other => other != replaced)
    @guest = pick
    @is_borrowing = false
    choose(pick)
    show_guest()
  }

  // The card, the button and its price are one below another, so showing the ends shows all three.
  action show_guest() {
    restart if running

    await next_draw()
    Window.scroll_into_view("price")
    Window.scroll_into_view("guest")
  }

  <section>
    <h2>"Next summer's parents"</h2>
    <p class="muted">
      "Choose two parents. The young take after them in pace, pattern, size and tail."
    </p>
    <Pairing>
      for pick in @own key pick {
        <Candidate pick={pick} is_chosen={@chosen.has(pick)} on.pick={choose(pick)}/>
      }
      if @guest is some(pick) {
        <Candidate id="guest" pick={pick} is_chosen={@chosen.has(pick)} on.pick={choose(pick)}/>
      }
    </Pairing>
    if @debtors.is_empty() {
      <p class="muted">"Nobody owes you a favor, so there's no fish to borrow."</p>
    } else {
      <button on.click={@is_borrowing = true}>"Borrow a parent"</button>
      if @is_borrowing {
        <Borrowing
          debtors={@debtors}
          chosen={@chosen}
          on.pick={borrow(value)}
          on.close={@is_borrowing = false}
        />
      }
    }
    <button
      class="primary"
      data-no-repeat=""
      disabled={@chosen.size < 2}
      on.click={if not presses.is_stray() { game.spawn(@chosen[0], @chosen[1]) }}
    >
      "Hatch forty more"
    </button>
    for lender in @chosen.filter_map(pick => game.village.fish(pick).owner()) {
      <small id="price" class="price">"Hatching spends one of {lender.title}'s favors."</small>
    }
  </section>
}
