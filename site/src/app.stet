import widgets/toasts
import ./game
import ./rules/calendar { last_week }
import ./views/garden { Garden }
import ./views/tools
import ./views/tour { Tour }

view Page() {
  <div class="page dark" on.keydown={tools.hear(event)}>
    <header class="masthead">
      <h1>"Comets " <em>"Before Their Colors"</em></h1>
      <Calendar/>
    </header>
    if game.summer.is_over() { <Tour brood={game.summer.brood}/> } else { <Garden/> }
    <toasts.ToastList/>
  </div>
}

view Calendar() {
  <div class="calendar">
    <span>
      if game.summer.is_over() { "Summer's end" } else { "Week {game.summer.week} of {last_week}" }
    </span>
    for week in 1..=last_week {
      <i class.past={week < game.summer.week} class.now={week == game.summer.week}></i>
    }
  </div>
}
