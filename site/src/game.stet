// The game that's being played, which is saved as it begins and after every move.
import storage
import widgets/toasts
import ./rules/fish { Plan }
import ./rules/growth { Food }
import ./rules/history { History }
import ./rules/summer { FishId }
import ./rules/village { Move, Pick, Village }

var first_village = Village(new_seed())
pub var history = History(:hatched_or_loaded)

// Undo mustn't erase what another tab has done.
live saved =
  storage.slot("comets", @first_village, on.outside_change: @history = History(:other_tab_played))

pub live village = @saved.value
pub live summer = @village.summer
pub live year = @village.year()

// Otherwise a reload before the first move would hatch another forty.
task save_first_village { save_if_new() }

pub fn save_if_new() {
  if @saved.found is not none { return }
  if not @saved.is_unreadable { return @saved.set(@first_village) }

  // A slot won't save its own default over text that it can't read, so that takes another village.
  @saved.set(Village(new_seed()))
  notice = "Your saved game couldn't be read. It has been set aside, and this is a new one."
  toasts.show(notice, kind: :warning, duration: 0s)
}

fn new_seed() -> Int { Random.below(1_000_000_000) }

pub fn feed(food: Food) { play(:feed(food)) }

pub fn inspect(id: FishId) { play(:inspect(id)) }

pub fn set_plan(id: FishId, plan: Plan) { play(:set_plan(id, plan)) }

pub fn toggle_plan(id: FishId, plan: Plan) { play(:toggle_plan(id, plan)) }

pub fn offer_undecided() { play(:offer_undecided) }

pub fn withdraw_offers() { play(:withdraw_offers) }

pub fn end_week() { play(:end_week) }

pub fn spawn(mother: Pick, father: Pick) { play(:spawn(mother, father, new_seed())) }

pub fn start_over() {
  @saved.set(Village(new_seed()))
  @history = History(:hatched_or_loaded)
}

pub fn undo() {
  step = @history.latest() else return
  play(:restore(step.before))
}

pub fn play(move: Move) {
  seen = @summer
  @saved.change(it => it.play(move, seen)) catch refusal { return toasts.show(refusal.message) }
  @history.note(move, seen, @summer)
}
