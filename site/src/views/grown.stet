// A grown fish, beside the fry that it was.
import ../rules/calendar { Week, summers_end }
import ../rules/reckoning { Entry }
import ../rules/summer { brood_size }
import ./bowl { Bowl }
import ./portrait { Portrait }

pub view ThenAndNow(entry: Entry, on.pick) {
  live then = entry.fish.look(entry.fish.given_in else 1)
  live now = entry.fish.look(summers_end)

  <button class="plain then-and-now" on.click={on.pick()}>
    <span class="title">
      <strong class="name">{entry.fish.name}</strong>
      <small class="variety">{entry.card.variety.label}</small>
      if entry.fish.granted_wish is not none { <small class="wished">"Granted a wish"</small> }
      <span class="points">"{entry.card.total()}"</span>
    </span>
    <span class="then">
      <Portrait look={@then}/>
      <small>
        if entry.fish.given_in is some(week) { "Left in week {week}" } else { "In week 1" }
      </small>
    </span>
    <span class="now"><Portrait look={@now}/></span>
  </button>
}

// The judge's card, with a slider that winds the pigment back.
pub view Hindsight(entry: Entry, rank: Int, on.close) {
  var week: Week = summers_end
  live look = entry.fish.look(@week)
  (fish, card) = (entry.fish, entry.card)

  <Bowl name={fish.name} look={@look} on.close={on.close()}>
    <label>
      <span class="moment">
        if @week == summers_end {
          "Full grown. Slide back through the summer."
        } else if fish.given_in == @week {
          "Week {@week}, when you let it go"
        } else {
          "Week {@week}"
        }
      </span>
      <input type="range" aria-label="Week" min="1" max={summers_end} value={edit @week}/>
    </label>
    <dl class="facts judged">
      <div><dt>{card.variety.label}</dt><dd>"{card.variety.points} of 50"</dd></div>
      <div><dt>"Body, {fish.length} mm"</dt><dd>"{card.size_points} of 30"</dd></div>
      <div><dt>"Tail, {fish.genes.tail}% of the body"</dt><dd>"{card.tail_points} of 20"</dd></div>
      <div><dt>"Number {rank} of {brood_size}"</dt><dd class="points">"{card.total()}"</dd></div>
    </dl>
    <button on.click={on.close()}>"Put it back"</button>
  </Bowl>
}
