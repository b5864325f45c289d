// The moves that Undo can take back. They aren't saved.
import ./summer { Choices, Summer }
import ./village { Move }

pub data Step { move: Move, before: Choices }

// What Undo can't go back past.
pub type Barrier = hatched_or_loaded | week_ended | other_tab_played

pub type History {
  steps: List<Step> = [],
  pub readonly barrier: Barrier,
  pub readonly just_undone: Step? = none,
}

pub fn History.new(barrier: Barrier) -> History { History { barrier } }

// To undo this step, restore its choices.
pub fn History.latest(self) -> Step? { @steps.last() }

// Takes note of a move that wasn't refused.
pub fn History.note(edit self, move: Move, before: Summer, after: Summer) {
  match move {
    :restore(_) => @just_undone = @steps.pop()
    :end_week => self = History(:week_ended)
    :spawn(_, _, _) => self = History(:hatched_or_loaded)
    else => if after.choices() != before.choices() {
      @steps.push(Step { move, before: before.choices() })
      @just_undone = none
    }
  }
}
