import icons { Icon }
import widgets/dialog
import widgets/toasts
import widgets/tooltips
import ./game
import ./rescue { StuckSaveAlert }
import ./rules/calendar { last_week }
import ./views/garden { Garden }
import ./views/guide { Guide }
import ./views/keys { Keys }
import ./views/presses { PressGuard }
import ./views/record_book { RecordBook }
import ./views/spawning { Spawning }
import ./views/tools
import ./views/tour { Tour }
import ./views/wishes { NextWishes }

// This is the only way to lose a fish, so the keeper has to agree to it.
claim before game.start_over(_) { dialog.confirm returned true }

// Nothing goes around that. A move keeps every fish, and a new game replaces none that can be read.
claim never uses Storage.set except [game.start_over, game.play, game.save_if_new]

// Undo gives back neither a look nor a hatching, so a press that strays must make neither.
claim before game.play(move) {
  if move is :inspect(_) | :spawn(_, _, _) { presses.is_stray returned false }
}

action ask_to_start_over() {
  skip if running

  stuck_save = rescue.stuck_save
  var detail = "Every pond in the village is emptied, and you begin again with forty new fry."
  if stuck_save is not none { detail += " {rescue.discard_warning}" }
  if await dialog.confirm(
    "Start over?",
    detail: detail,
    accept: "Empty the ponds",
    is_destructive: true,
  ) {
    game.start_over(stuck_save)
  }
}

view Page() {
  <PressGuard class="page dark">
    // Nothing that was open or chosen for one brood carries over to the next.
    <Year key={game.summer.brood[0].genes}/>
    <dialog.ConfirmDialog/>
    <toasts.ToastList/>
    <tooltips.Tooltips/>
  </PressGuard>
}

type Screen = garden | tour | earlier_tour

view Year() {
  var shown = game.year
  live screen: Screen = if @shown < game.year {
    :earlier_tour
  } else if game.summer.is_over() {
    :tour
  } else {
    :garden
  }

  var is_reading = false
  var is_record_open = false

  task reset_tools { tools.take_up(:inspect) }

  // On a phone, the buttons that move time on are at the bottom, and the news is at the top.
  task return_to_top {
    restart on @shown, game.summer.week

    Window.scroll_into_view("top")
  }

  <header id="top" class="masthead">
    <h1>"Comets " <em>"Before Their Colors"</em></h1>
    if @shown == game.year { <Calendar/> }
    if game.year > 1 {
      <select aria-label="Which summer" value={edit @shown}>
        for year in 1..=game.year { <option value="{year}">"Summer {year}"</option> }
      </select>
    }
    <div class="row">
      <button on.click={@is_record_open = true}><Icon name={icons.trophy}/>"Record"</button>
      <button on.click={@is_reading = true}><Icon name={icons.book_open}/>"Guide"</button>
      <button
        class="ghost icon"
        aria-label="Start over"
        data-tip="Start over"
        on.click={ask_to_start_over()}
      >
        <Icon name={icons.rotate_ccw}/>
      </button>
    </div>
  </header>
  <StuckSaveAlert/>
  if @is_reading { <Guide on.close={@is_reading = false}/> }
  if @is_record_open { <RecordBook on.close={@is_record_open = false}/> }
  <Keys is_garden_showing={@screen == :garden}/>
  match @screen {
    :garden => <Garden/>
    :tour => <Tour brood={game.summer.brood} year={game.year}><NextWishes/><Spawning/></Tour>
    :earlier_tour => <Tour
      key={@shown}
      brood={game.village.earlier_broods[@shown - 1]}
      year={@shown}
    >
      <button class="primary" on.click={@shown = game.year}>"Back to this summer"</button>
    </Tour>
  }
}

view Calendar() {
  <div class="calendar">
    <span>
      if game.summer.is_over() { "Summer's end" } else { "Week {game.summer.week} of {last_week}" }
    </span>
    for week in 1..=last_week {
      <i class.past={week < game.summer.week} class.now={week == game.summer.week}></i>
    }
  </div>
}
