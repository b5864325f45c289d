import ../testing/samples { even_summer, play_week, scored_summer, village_in }
import ./summer { Refusal }
import ./village { Pick, Village }

fn play(edit village: Village, edit history: History, moves: [Move]) {
  for move in moves {
    seen = copy village.summer
    village.play(move, seen)
    history.note(move, seen, village.summer)
  }
}

test "however many moves a week has had, each can be undone, latest first" {
  var village = village_in(even_summer()), history = History(:hatched_or_loaded)
  marks =
    List.filled_by(1100, i => Move.toggle_plan(i % 7, if i % 3 == 0 { :keep } else { :offer }))
  var summers = List<Summer>()
  for move in [Move.feed(:bloodworms)] + marks + [Move.offer_undecided, Move.withdraw_offers] {
    summers.push(village.summer)
    play(edit village, edit history, [move])
  }

  while history.latest() is some(step) {
    play(edit village, edit history, [:restore(step.before)])
    expect summers.pop() == village.summer
  }

  expect summers.is_empty()
}

test "ending a week, or hatching a brood, leaves nothing to undo" {
  var village = village_in(even_summer()), history = History(:hatched_or_loaded)
  play(edit village, edit history, [:set_plan(3, :keep), :feed(:flakes), :end_week])
  expect history.latest() is none and history.barrier == :week_ended

  village = village_in(scored_summer(0))
  play(edit village, edit history, [:spawn(Pick { year: 1, id: 0 }, Pick { year: 1, id: 1 }, 9)])
  expect history.latest() is none and history.barrier == :hatched_or_loaded
}

test "the choices of a week that's over can't be restored" {
  var summer = even_summer(), finished = scored_summer(0)
  earlier = summer.choices()
  play_week(edit summer, [])
  expect summer.restore(earlier) fails Refusal.too_late
  expect finished.restore(finished.choices()) fails Refusal.too_late
}
