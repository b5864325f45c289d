// The game that's being played, which is saved as it begins and after every move.
import storage
import widgets/toasts
import ./rules/fish { Plan }
import ./rules/growth { Food }
import ./rules/summer { FishId, Refusal, Summer }
import ./rules/village { Village }

var first_village = Village(new_seed())
live saved = storage.slot("comets", @first_village)
pub live village = @saved.value
pub live summer = @village.summer

// Otherwise a reload before the first move would hatch another forty.
task save_first_village {
  if @saved.found is not none { return }

  // A slot won't save its own default over text that it can't read, so that takes another village.
  @saved.set(if @saved.is_unreadable { Village(new_seed()) } else { @first_village })
}

fn new_seed() -> Int { Random.below(1_000_000_000) }

pub fn feed(food: Food) { play(it => it.feed(food)) }

pub fn inspect(id: FishId) { play(it => it.inspect(id)) }

pub fn set_plan(id: FishId, plan: Plan) { play(it => it.set_plan(id, plan)) }

// Choosing the plan that a fish already has takes it back.
pub fn toggle_plan(id: FishId, plan: Plan) {
  play(it => it.set_plan(id, if it.brood[id].plan == plan { :undecided } else { plan }))
}

pub fn offer_undecided() { play(it => it.change_plans(:undecided, :offer)) }

pub fn withdraw_offers() { play(it => it.change_plans(:offer, :undecided)) }

pub fn end_week() { play(it => it.end_week()) }

pub fn spawn(mother: FishId, father: FishId) {
  seed = new_seed()
  change(it => it.spawn(mother, father, seed))
}

pub fn start_over() { @saved.set(Village(new_seed())) }

fn play(move: pure fn(edit Summer) fails Refusal) { change(it => move(edit it.summer)) }

fn change(move: pure fn(edit Village) fails Refusal) {
  @saved.change(it => move(edit it)) catch refusal { toasts.show(refusal.message) }
}
