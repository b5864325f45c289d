// A proof that no summer, whether played or read from a save, is a dead end.
part of summer

// Nothing calls this. It ends the week in a way that always works.
pub fn any_week_can_end(take summer: Summer, year: Year) -> Bool {
  claim succeeds and result

  if summer.is_over() { return true }
  week = summer.week
  if summer.meal() is none { summer.feed(:flakes) }
  summer.change_plans(:keep, :offer)
  summer.change_plans(:undecided, :offer)
  summer.end_week(year)
  summer.week == week + 1
}
