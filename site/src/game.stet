// The game that's being played, which is saved after every move.
import random
import storage
import widgets/toasts
import ./rules/fish { Plan }
import ./rules/genes { Genes }
import ./rules/growth { Food }
import ./rules/summer { FishId, Refusal, Summer }

var first_summer = hatch()
live saved = storage.slot("comets", @first_summer)
pub live summer = @saved.value

fn hatch() -> Summer {
  var rng = random.new(Random.below(1_000_000))
  (mother, father) = (Genes.wild(edit rng), Genes.wild(edit rng))
  Summer.hatch(mother, father, edit rng)
}

pub fn feed(food: Food) { play(it => it.feed(food)) }

pub fn inspect(id: FishId) { play(it => it.inspect(id)) }

pub fn set_plan(id: FishId, plan: Plan) { play(it => it.set_plan(id, plan)) }

// Choosing the plan that a fish already has takes it back.
pub fn toggle_plan(id: FishId, plan: Plan) {
  play(it => it.set_plan(id, if it.brood[id].plan == plan { :undecided } else { plan }))
}

pub fn offer_undecided() { play(it => it.change_plans(:undecided, :offer)) }

pub fn withdraw_offers() { play(it => it.change_plans(:offer, :undecided)) }

pub fn end_week() { play(it => it.end_week()) }

fn play(move: pure fn(edit Summer) fails Refusal) {
  @saved.change(it => move(edit it)) catch refusal { toasts.show(refusal.message) }
}
