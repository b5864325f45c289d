// The moves that Undo can take back. They aren't saved.
import ./summer { Choices, Summer, is_as_it_was, is_later_in_week }
import ./village { Move, Village }

part guarantees/exact_undo

pub data Step { move: Move, before: Choices }

// What Undo can't go back past.
pub type Barrier = hatched_or_loaded | week_ended | other_tab_played

pub type History {
  steps: List<Step> = [],
  pub readonly barrier: Barrier,
  pub readonly just_undone: Step? = none,
}

pub fn History.new(barrier: Barrier) -> History { History { barrier } }

// To undo this step, restore its choices.
pub fn History.latest(self) -> Step? { @steps.last() }

// Takes note of a move that wasn't refused.
pub fn History.note(edit self, move: Move, before: Summer, after: Summer) {
  claim if move is :end_week | :spawn(_, _, _) { @latest() is none }
  claim if move is :restore(_) and old @latest() is some(step) { @steps + [step] == old @steps }

  // Any other move is the next to be undone if it changed a mark or the meal, and else is passed
  // over.
  claim if move is not (:restore(_) | :end_week | :spawn(_, _, _)) and after.week == before.week {
    if after.meals.size == before.meals.size
        and every id, fish in before.brood { after.brood[id].plan == fish.plan } {
      identical(self, old self)
    } else {
      @steps == old @steps + [Step { move, before: before.choices() }]
    }
  }

  match move {
    :restore(_) => @just_undone = @steps.pop()
    :end_week => self = History(:week_ended)
    :spawn(_, _, _) => self = History(:hatched_or_loaded)
    else => if after.choices() != before.choices() {
      @steps.push(Step { move, before: before.choices() })
      @just_undone = none
    }
  }
}
