// A summer's side of Undo. Which choices to go back to is up to history.stet.
part of summer

// What the keeper has decided so far in a week, which is all that Undo can bring back. It has each
// fish's mark, and nothing of the bowl.
pub data Choices { week: Week, is_fed: Bool, plans: List<Plan> } where plans.size == brood_size

pub fn Summer.choices(self) -> Choices {
  claim result.week == @week and result.is_fed == (@meals.size == @week)
  claim every id, fish in @brood { result.plans[id] == fish.plan }

  Choices { week: @week, is_fed: @meal() is not none, plans: @brood.map(fish => fish.plan) }
}

// Goes back to the choices of earlier in this week. A meal that came since returns to its tin.
pub fn Summer.restore(edit self, earlier: Choices) {
  claim never panics
  claim succeeds == (not @is_over() and earlier.week == @week)
  claim if fails { identical(self, old self) } else { is_restored(self, old self, earlier) }

  // It's no way to get another look, or to lose a sketch.
  claim @inspections_left() == old @inspections_left()
  claim every id, fish in old @brood { @brood[id].inspection == fish.inspection }

  if @is_over() or earlier.week != @week { fail Refusal.too_late }
  if not earlier.is_fed and @meal() is not none { _ = @meals.pop() }
  for id in 0..brood_size {
    if @brood[id].is_home() { @set_plan(id, earlier.plans[id]) }
  }
}
