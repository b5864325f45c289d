// The game that's being played, which is saved as it begins and after every move.
import storage
import widgets/toasts
import ./rescue
import ./rules/fish { Plan }
import ./rules/growth { Food }
import ./rules/history { History }
import ./rules/summer { FishId }
import ./rules/village { Move, Pick, Village }

pub const save_key = "comets"

var first_village = Village(new_seed())
pub var history = History(:hatched_or_loaded)

// Undo mustn't erase what another tab has done.
live saved =
  storage.slot(save_key, @first_village, on.outside_change: @history = History(:other_tab_played))

pub live village = @saved.value
pub live summer = @village.summer
pub live year = @village.year()

pub fn feed(food: Food) { play(:feed(food)) }

pub fn inspect(id: FishId) { play(:inspect(id)) }

pub fn set_plan(id: FishId, plan: Plan) { play(:set_plan(id, plan)) }

pub fn toggle_plan(id: FishId, plan: Plan) { play(:toggle_plan(id, plan)) }

pub fn offer_undecided() { play(:offer_undecided) }

pub fn withdraw_offers() { play(:withdraw_offers) }

pub fn end_week() { play(:end_week) }

pub fn spawn(mother: Pick, father: Pick) { play(:spawn(mother, father, new_seed())) }

pub fn undo() {
  step = @history.latest() else return
  play(:restore(step.before))
}

pub fn play(move: Move) {
  rescue_before_saving()
  seen = @summer
  @saved.change(it => it.play(move, seen)) catch refusal { return toasts.show(refusal.message) }
  @history.note(move, seen, @summer)
}

// `discarded` is the stuck save that the keeper has agreed to lose.
pub fn start_over(discarded: Text?) {
  if discarded is some(text) { rescue.discard(text) }
  rescue_before_saving()
  @saved.set(Village(new_seed()))
  @history = History(:hatched_or_loaded)
}

// Otherwise a reload before the first move would hatch another forty.
task save_first_village { save_if_new() }

pub fn save_if_new() {
  if @saved.found is not none { return }
  rescue_before_saving()

  // A slot won't save its own default over text that it can't read, so that takes another village.
  @saved.set(if @saved.is_unreadable { Village(new_seed()) } else { @first_village })
}

// Any save may be the one that replaces a damaged game, and not just the first. Damage can come
// while the page is open, and so can the room that a stuck save was waiting for.
fn rescue_before_saving() {
  // Once a save has failed, the slot holds the unsaved game, and no longer says `is_unreadable`.
  rescue.attempt(may_be_damaged: @saved.is_unreadable or @saved.has_failed)
}

fn new_seed() -> Int { Random.below(1_000_000_000) }
