// What the neighbors wish for.
import ../game
import ../rules/calendar { Year }
import ../rules/fish { Fish, is_granted }
import ../rules/judging { Variety }
import ../rules/neighbors { Neighbor }
import ../rules/specimens { specimen }
import ./portrait { Portrait }

pub view Wishes() {
  <section>
    <h2>"The neighbors' wishes"</h2>
    <WishList year={game.year}>
      view note(neighbor) {
        week = neighbor.next_call(game.summer.week)
        if is_granted(game.summer.brood, neighbor) { <b>"Granted"</b> } else { "Open" }
        if week == game.summer.week { " · Calls this week" } else { " · Calls in week {week}" }
        " · {debt(neighbor)}"
      }
    </WishList>
  </section>
}

pub view NextWishes() {
  <section>
    <h2>"Next summer's wishes"</h2>
    <NextWishList/>
  </section>
}

pub view NextWishList() {
  <WishList year={game.year + 1}>
    view note(neighbor) { {debt(neighbor)} }
  </WishList>
}

fn debt(neighbor: Neighbor) -> Text {
  favors = game.village.favors(neighbor)
  if favors == 0 { "Owes no favors" } else { "Owes {favors.with_noun("favor", "favors")}" }
}

view WishList(year: Year, note: view(Neighbor)) {
  <ul class="wishes">
    for neighbor in Neighbor.all {
      variety = neighbor.wish(year)
      <li>
        <Portrait look={specimen(variety)}/>
        <div>
          <p><strong>{neighbor.title}</strong> ": {variety.label}"</p>
          <small>note(neighbor)</small>
        </div>
      </li>
    }
  </ul>
}

pub view WishOutcomes(brood: List<Fish>, year: Year) {
  <ul class="outcomes">
    for neighbor in Neighbor.all {
      wish = wish_of(neighbor, neighbor.wish(year))
      if brood.first_where(fish => fish.granted_wish_of(neighbor)) is some(fish) {
        <li>"{fish.name} granted {wish}."</li>
      } else {
        <li class="muted">"{wish} lapsed."</li>
      }
    }
  </ul>
}

pub fn wish_of(neighbor: Neighbor, variety: Variety) -> Text {
  "{neighbor.title}'s wish for {article(variety)}{variety.label}"
}

pub fn a_clear(variety: Variety) -> Text {
  if article(variety).is_empty() { "clear {variety.label}" } else { "a clear {variety.label}" }
}

table article(variety: Variety) -> Str {
  :ember           => "an "
  :stepping_stones => ""
  else             => "a "
}

expect wish_of(:pia, :stepping_stones) == "Little Pia's wish for Stepping stones"
