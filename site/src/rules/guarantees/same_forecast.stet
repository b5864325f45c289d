// A proof that the sketches, which Undo leaves, make no difference to what the keeper plans by.
part of summer

// If the marks and meals are as they were, so are the tins, the forecast and the week's gifts.
pub proof fn sketches_change_no_forecast(now: Summer, before: Summer, food: Food, year: Year) {
  require is_as_it_was(now, before)
  claim now.tins_left(food) == before.tins_left(food) and now.meal() == before.meal()
  claim now.gifts(year) == before.gifts(year)
  claim now.crowding(food, year) == before.crowding(food, year)
  claim now.obstacle() == before.obstacle()

  prove now.meals == before.meals
  prove now.pail() == before.pail()
  prove every neighbor: Neighbor {
    is_granted(now.brood, neighbor) == is_granted(before.brood, neighbor)
  }

  prove now.wishing() == before.wishing()
  prove now.most_gifts() == before.most_gifts()
  prove now.gifts(year) == before.gifts(year)
  prove now.staying_lengths(year) == before.staying_lengths(year)
}
