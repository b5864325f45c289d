// The game that's being played, which is saved as it begins and after every move.
import json
import storage
import widgets/toasts
import ./rules/fish { Plan }
import ./rules/growth { Food }
import ./rules/history { History }
import ./rules/summer { FishId }
import ./rules/village { Move, Pick, Village }

const save_key = "comets"

// The text of a saved game that can't be read, while there's no room to set it aside. The slot
// saves nothing over such a text until there's a copy.
pub var stuck_save: Text? = none

// The last one that the keeper was told had been set aside.
var reported: Text? = none

var first_village = Village(new_seed())
pub var history = History(:hatched_or_loaded)

// Undo mustn't erase what another tab has done.
live saved =
  storage.slot(save_key, @first_village, on.outside_change: @history = History(:other_tab_played))

// A slot that has failed to save doesn't follow other tabs, one of which may deal with the damage.
live other_tabs = storage.watch(save_key, on.outside_change: forget_damage_if_gone())

pub live village = @saved.value
pub live summer = @village.summer
pub live year = @village.year()

// Otherwise a reload before the first move would hatch another forty.
task save_first_village { save_if_new() }

pub fn save_if_new() {
  if @saved.found is not none { return }
  set_aside_damage()

  // A slot won't save its own default over text that it can't read, so that takes another village.
  @saved.set(if @saved.is_unreadable { Village(new_seed()) } else { @first_village })
}

// The slot would make this copy itself, but doesn't say whether it had room.
fn set_aside_damage() {
  @stuck_save = none

  // Once a save has failed, the slot holds the unsaved game, and no longer says `is_unreadable`.
  if not @saved.is_unreadable and not @saved.has_failed { return }
  text = Storage.get(:local, save_key) else return
  if json.try_decode<Village>(text) is not none { return }

  if not keep_copy(text) {
    @stuck_save = text
  } else if @reported != text {
    @reported = text
    notice = "Your saved game couldn't be read. It has been set aside, and this is a new one."
    toasts.show(notice, kind: :warning, duration: 0s)
  }
}

// Returns false if there's no room. These are the keys where the slot looks for a copy.
fn keep_copy(text: Str) -> Bool {
  var key = "{save_key}.unread", number = 1
  while Storage.get(:local, key) is some(kept) {
    if kept == text { return true }
    number += 1
    key = "{save_key}.unread.{number}"
  }

  Storage.set(:local, key, text)
}

fn forget_damage_if_gone() {
  if @stuck_save is not none and Storage.get(:local, save_key) != @stuck_save { @stuck_save = none }
}

fn new_seed() -> Int { Random.below(1_000_000_000) }

pub fn feed(food: Food) { play(:feed(food)) }

pub fn inspect(id: FishId) { play(:inspect(id)) }

pub fn set_plan(id: FishId, plan: Plan) { play(:set_plan(id, plan)) }

pub fn toggle_plan(id: FishId, plan: Plan) { play(:toggle_plan(id, plan)) }

pub fn offer_undecided() { play(:offer_undecided) }

pub fn withdraw_offers() { play(:withdraw_offers) }

pub fn end_week() { play(:end_week) }

pub fn spawn(mother: Pick, father: Pick) { play(:spawn(mother, father, new_seed())) }

// `discarded` is the stuck save that the keeper has agreed to lose. No other is removed.
pub fn start_over(discarded: Text?) {
  if discarded is not none and Storage.get(:local, save_key) == discarded {
    _ = Storage.set(:local, save_key, none)
  }

  set_aside_damage()
  @saved.set(Village(new_seed()))
  @history = History(:hatched_or_loaded)
}

pub fn undo() {
  step = @history.latest() else return
  play(:restore(step.before))
}

pub fn play(move: Move) {
  set_aside_damage()
  seen = @summer
  @saved.change(it => it.play(move, seen)) catch refusal { return toasts.show(refusal.message) }
  @history.note(move, seen, @summer)
}
