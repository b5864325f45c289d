// The keeper's own pond, during the summer.
import ../game
import ../rules/fish { fish_in }
import ../scene/stage { Resident }
import ./chores { Chores }
import ./pond { PondCanvas }

pub view Garden() {
  live shoal = fish_in(game.summer.brood, :home)
  live residents = @shoal.map(fish => Resident { id: fish.id, look: fish.look(game.summer.week) })

  <main class="screen">
    <PondCanvas setting={:garden} residents={@residents} is_fed={game.summer.meal() is not none}/>
    <Chores/>
  </main>
}
