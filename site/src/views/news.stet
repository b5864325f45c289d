import ../game
import ../rules/fish { fish_in }
import ../rules/neighbors { callers }
import ./wishes { wish_of }

pub view News() {
  live week = game.summer.week
  live gone = game.summer.brood.filter(fish => fish.given_in is some(given) and given + 1 == @week)

  <div class="news" role="status">
    if @week == 1 and game.year > 1 {
      <p>"Last summer's six have moved to the millpond, and forty new fry have their place."</p>
    } else if @week == 1 {
      <p>
        "Forty fry, and room for six adults. Each hides a pattern of red and white, and the pond "
        "will be crowded long before the bronze clears."
      </p>
    } else if @gone.is_empty() {
      <p>"Nobody took a fish last week."</p>
    } else {
      for neighbor in callers(@week - 1) {
        taken = fish_in(@gone, :neighbor(neighbor))
        names = taken.map(fish => fish.name)
        if not names.is_empty() { <p>"{neighbor.title} took {listed(names)}."</p> }
        for fish in taken {
          variety = fish.granted_wish else continue
          <p>"{fish.name} granted {wish_of(neighbor, variety)}."</p>
        }
      }
    }
    if @week > 1 { <p>"You have {game.summer.home_count()} left."</p> }
  </div>
}

fn listed(names: [Text]) -> Text {
  if names.size < 2 { return names.join("") }
  "{names[..names.size - 1].join(", ")} and {names[names.size - 1]}"
}
