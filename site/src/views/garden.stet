// The keeper's own pond, during the summer.
import ../game
import ../rules/calendar { Week }
import ../rules/fish { fish_in }
import ../rules/summer { FishId }
import ../scene/stage { Resident }
import ./bowl { FryInBowl }
import ./chores { Chores }
import ./pond { PondCanvas }
import ./presses
import ./roster { Roster }
import ./tools { Toolbar }

pub view Garden() {
  live shoal = fish_in(game.summer.brood, :home)
  live residents = @shoal.map(fish => Resident {
    id: fish.id,
    name: fish.name,
    look: fish.look(game.summer.week),
    plan: fish.plan,
  })

  var noticed: Int? = none

  // The week is kept too, so that the bowl empties if another tab moves on to the next.
  var in_bowl: (FishId, Week)? = none

  fn inspect(id: FishId) {
    if presses.is_stray() { return }
    game.inspect(id)
    week = game.summer.week
    if game.summer.brood[id].was_inspected_in(week) { @in_bowl = (id, week) }
  }

  fn use_tool(id: FishId) {
    match tools.in_hand {
      :inspect => inspect(id)
      :keep => game.toggle_plan(id, :keep)
      :offer => game.toggle_plan(id, :offer)
    }
  }

  <main class="screen">
    <PondCanvas
      setting={:garden}
      residents={@residents}
      meal={game.summer.meal()}
      meals_served={game.summer.meals.size}
      noticed={edit @noticed}
      on.pick={use_tool(value)}
    />
    <section class="notebook" aria-label="Your fish">
      <Toolbar/>
      <Roster shoal={@shoal} noticed={edit @noticed} on.pick={use_tool(value)}/>
    </section>
    <Chores/>
    if @in_bowl is some((id, week)) and week == game.summer.week {
      <FryInBowl fish={game.summer.brood[id]} week={week} on.close={@in_bowl = none}/>
    }
  </main>
}
