// The moves that Undo can take back. They aren't saved.
import ./summer { Choices, Summer, is_as_it_was, is_later_in_week }
import ./village { Move, Village }

pub data Step { move: Move, before: Choices }

// What Undo can't go back past.
pub type Barrier = hatched_or_loaded | week_ended | other_tab_played

pub type History {
  steps: List<Step> = [],
  pub readonly barrier: Barrier,
  pub readonly just_undone: Step? = none,
}

pub fn History.new(barrier: Barrier) -> History { History { barrier } }

// To undo this step, restore its choices.
pub fn History.latest(self) -> Step? { @steps.last() }

// Takes note of a move that wasn't refused.
pub fn History.note(edit self, move: Move, before: Summer, after: Summer) {
  claim if move is :end_week | :spawn(_, _, _) { @latest() is none }
  claim if move is :restore(_) and old @latest() is some(step) { @steps + [step] == old @steps }

  // Any other move is the next to be undone if it changed a mark or the meal, and else is passed
  // over.
  claim if move is not (:restore(_) | :end_week | :spawn(_, _, _)) and after.week == before.week {
    if after.meals.size == before.meals.size
        and every id, fish in before.brood { after.brood[id].plan == fish.plan } {
      identical(self, old self)
    } else {
      @steps == old @steps + [Step { move, before: before.choices() }]
    }
  }

  match move {
    :restore(_) => @just_undone = @steps.pop()
    :end_week => self = History(:week_ended)
    :spawn(_, _, _) => self = History(:hatched_or_loaded)
    else => if after.choices() != before.choices() {
      @steps.push(Step { move, before: before.choices() })
      @just_undone = none
    }
  }
}

// Nothing calls this. It makes a slip and then any other moves, of which each `restore` stands for
// a press of Undo, and returns true if one of those takes the slip back. It proves that no such
// press is refused, and that all is then as it was, whatever came between.
pub fn undoing_is_exact(
  edit village: Village,
  take history: History,
  slip: Move,
  later: [Move],
) -> Bool {
  claim succeeds
  claim if succeeds and result { is_as_it_was(village.summer, old village.summer) }

  start = copy village.summer
  depth = history.steps.size
  village.play(slip, start) catch _ { return false }
  history.note(slip, start, village.summer)
  if history.steps.size <= depth { return false }
  for move in later {
    invariant history.steps.size > depth and history.steps[depth].before == start.choices()
    invariant is_later_in_week(village.summer, start)
    invariant every place in depth..history.steps.size {
      earlier = history.steps[place].before
      earlier.week == start.week and (earlier.is_fed or start.meal() is none)
    }

    seen = copy village.summer
    if move is :restore(_) and history.latest() is some(step) {
      undo = Move.restore(step.before)
      village.play(undo, seen)
      history.note(undo, seen, village.summer)
      if history.steps.size == depth { return true }
    } else {
      village.play(move, seen) catch _ { continue }
      history.note(move, seen, village.summer)
      if history.latest() is none { return false }
    }
  }

  false
}
