// The keeper's own pond, during the summer.
import ../game
import ../rules/fish { fish_in }
import ../rules/summer { FishId }
import ../scene/stage { Resident }
import ./chores { Chores }
import ./pond { PondCanvas }
import ./roster { Roster }
import ./tools { Toolbar }

pub view Garden() {
  live shoal = fish_in(game.summer.brood, :home)
  live residents = @shoal.map(fish => Resident { id: fish.id, look: fish.look(game.summer.week) })

  fn use_tool(id: FishId) {
    match tools.in_hand {
      :keep => game.toggle_plan(id, :keep)
      :offer => game.toggle_plan(id, :offer)
    }
  }

  <main class="screen">
    <PondCanvas setting={:garden} residents={@residents} is_fed={game.summer.meal() is not none}/>
    <section class="notebook" aria-label="Your fish">
      <Toolbar/>
      <Roster shoal={@shoal} on.pick={use_tool(value)}/>
    </section>
    <Chores/>
  </main>
}
