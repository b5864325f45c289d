// A proof that Undo puts back every mark and meal.
part of history

// Nothing calls this. It makes a slip and then any other moves, of which each `restore` stands for
// a press of Undo, and returns true if one of those takes the slip back. It proves that no such
// press is refused, and that all is then as it was, whatever came between.
pub fn undoing_is_exact(
  edit village: Village,
  take history: History,
  slip: Move,
  later: [Move],
) -> Bool {
  claim succeeds
  claim if succeeds and result { is_as_it_was(village.summer, old village.summer) }

  start = copy village.summer
  depth = history.steps.size
  village.play(slip, start) catch _ { return false }
  history.note(slip, start, village.summer)
  if history.steps.size <= depth { return false }
  for move in later {
    invariant history.steps.size > depth and history.steps[depth].before == start.choices()
    invariant is_later_in_week(village.summer, start)
    invariant every place in depth..history.steps.size {
      earlier = history.steps[place].before
      earlier.week == start.week and (earlier.is_fed or start.meal() is none)
    }

    seen = copy village.summer
    if move is :restore(_) and history.latest() is some(step) {
      undo = Move.restore(step.before)
      village.play(undo, seen)
      history.note(undo, seen, village.summer)
      if history.steps.size == depth { return true }
    } else {
      village.play(move, seen) catch _ { continue }
      history.note(move, seen, village.summer)
      if history.latest() is none { return false }
    }
  }

  false
}
