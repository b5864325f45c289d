import widgets/toasts
import ./game
import ./rules/calendar { last_week }
import ./views/garden { Garden }
import ./views/lineage { Spawning }
import ./views/tools
import ./views/tour { Tour }

view Page() {
  <div class="page dark" on.keydown={tools.hear(event)}>
    // Nothing that was open or chosen for one brood carries over to the next.
    <Year key={game.summer.brood[0].genes}/>
    <toasts.ToastList/>
  </div>
}

view Year() {
  var shown = game.village.year()
  live this_year = game.village.year()

  <header class="masthead">
    <h1>"Comets " <em>"Before Their Colors"</em></h1>
    if @shown == @this_year { <Calendar/> }
    if @this_year > 1 {
      <select aria-label="Which summer" value={edit @shown}>
        for year in 1..=@this_year { <option value="{year}">"Summer {year}"</option> }
      </select>
    }
  </header>
  if game.village.earlier_broods.get(@shown - 1) is some(brood) {
    <Tour key={@shown} brood={brood}>
      <button class="primary" on.click={@shown = @this_year}>"Back to this summer"</button>
    </Tour>
  } else if game.summer.is_over() {
    <Tour brood={game.summer.brood}><Spawning/></Tour>
  } else {
    <Garden/>
  }
}

view Calendar() {
  <div class="calendar">
    <span>
      if game.summer.is_over() { "Summer's end" } else { "Week {game.summer.week} of {last_week}" }
    </span>
    for week in 1..=last_week {
      <i class.past={week < game.summer.week} class.now={week == game.summer.week}></i>
    }
  </div>
}
