// Proofs that a fish's hidden colors make no difference to anything else. Each compares two fish or
// two summers.
part of summer

// Repainting a fish beneath its pigment makes no difference to how it looks.
pub proof fn looks_tell_nothing_hidden(fish: Fish, other: Pattern, week: Week) {
  require every patch in 0..look.patch_count {
    if fish.genes.is_uncovered(patch, week) {
      other.color(patch) == fish.genes.pattern.color(patch)
    }
  }

  claim Fish { ..fish, genes: Genes { ..fish.genes, pattern: other } }.look(week) == fish.look(week)
}

// Two summers that look alike on the day, with the same wishes open, get the same choices, whatever
// is under the bronze.
pub proof fn neighbors_go_by_looks(one: Summer, other: Summer, year: Year) {
  require one.week == other.week and one.home_count() == other.home_count()
  require one.wishing() == other.wishing()
  require every id, fish in one.brood {
    fish.is_offered() == other.brood[id].is_offered()
      and fish.look(one.week) == other.brood[id].look(one.week)
  }

  claim if one.gifts(year) returns gifts {
    if other.gifts(year) returns others { gifts == others }
  }
}

// The two broods are the same in all but their patterns.
spec fn are_repaintings(one: [Fish], other: [Fish]) -> Bool {
  one.size == other.size and every id, fish in one {
    other[id] == Fish { ..fish, genes: fish.genes.repainted(other[id].genes.pattern) }
  }
}

// Give a brood other luck in its colors, and parents with other patterns, and each fry still has
// the same name, length, tail, vigor, pace and bronze.
pub proof fn fry_tell_nothing_hidden(
  mother: Genes,
  father: Genes,
  seeds: Seeds,
  patterns: (Pattern, Pattern),
  colors: u64,
) {
  spec other_mother = mother.repainted(patterns.0)
  spec other_father = father.repainted(patterns.1)
  claim if Summer.hatch(mother, father, seeds) returns one {
    if Summer.hatch(other_mother, other_father, Seeds { ..seeds, colors }) returns other {
      are_repaintings(one.brood, other.brood)
    }
  }
}

// The two summers are the same in all but their fish's patterns.
spec fn differ_only_in_color(one: Summer, other: Summer) -> Bool {
  one.week == other.week and one.meals == other.meals and are_repaintings(one.brood, other.brood)
}

// What's more, those patterns differ only where they're still under the bronze.
spec fn differ_only_unseen(one: Summer, other: Summer) -> Bool {
  differ_only_in_color(one, other) and every id, fish in one.brood {
    fish.genes.skin(one.week) == other.brood[id].genes.skin(one.week)
  }
}

// Neither the neighbors nor the figures that the keeper plans by can tell such summers apart.
pub proof fn forecasts_tell_nothing_hidden(one: Summer, other: Summer, food: Food, year: Year) {
  require differ_only_unseen(one, other)
  claim one.gifts(year) == other.gifts(year)
  claim one.crowding(food, year) == other.crowding(food, year)
  claim one.obstacle() == other.obstacle() and one.most_gifts() == other.most_gifts()
  claim one.inspections_left() == other.inspections_left()
  claim one.wishing() == other.wishing()
  claim one.choices() == other.choices()

  prove one.pail() == other.pail()
  prove every neighbor: Neighbor {
    is_granted(one.brood, neighbor) == is_granted(other.brood, neighbor)
  }

  prove one.wishing() == other.wishing()
  prove one.most_gifts() == other.most_gifts()
  prove one.gifts(year) == other.gifts(year)
  prove one.staying_lengths(year) == other.staying_lengths(year)
}

// The rest make one move in two such summers. It's refused in both or in neither, and leaves each
// fish with the same length, pond, mark, sketch and wish in both. So the two stay alike until a
// patch that differs is uncovered. Nothing calls these, and a new move needs one of its own.
fn refusal_of(move: fn() fails Refusal) -> Refusal? {
  move() catch refusal { return refusal }
  none
}

pub fn feeding_tells_nothing(edit one: Summer, edit other: Summer, food: Food) -> Bool {
  proved require differ_only_unseen(one, other)
  claim result and differ_only_in_color(one, other)

  refusal_of(() => one.feed(food)) == refusal_of(() => other.feed(food))
}

pub fn inspecting_tells_nothing(edit one: Summer, edit other: Summer, id: FishId) -> Bool {
  proved require differ_only_unseen(one, other)
  claim result and differ_only_in_color(one, other)

  proof forecasts_tell_nothing_hidden(one, other, :flakes, 1)
  refusal_of(() => one.inspect(id)) == refusal_of(() => other.inspect(id))
}

pub fn marking_tells_nothing(edit one: Summer, edit other: Summer, id: FishId, plan: Plan) -> Bool {
  proved require differ_only_unseen(one, other)
  claim result and differ_only_in_color(one, other)

  refusal_of(() => one.set_plan(id, plan)) == refusal_of(() => other.set_plan(id, plan))
}

pub fn marking_all_tells_nothing(
  edit one: Summer,
  edit other: Summer,
  from: Plan,
  to: Plan,
) -> Bool {
  proved require differ_only_unseen(one, other)
  claim result and differ_only_in_color(one, other)

  refusal_of(() => one.change_plans(from, to)) == refusal_of(() => other.change_plans(from, to))
}

pub fn undoing_tells_nothing(edit one: Summer, edit other: Summer, earlier: Choices) -> Bool {
  proved require differ_only_unseen(one, other)
  claim result and differ_only_in_color(one, other)

  refusal_of(() => one.restore(earlier)) == refusal_of(() => other.restore(earlier))
}

pub fn a_week_tells_nothing(edit one: Summer, edit other: Summer, year: Year) -> Bool {
  proved require differ_only_unseen(one, other)
  claim result and differ_only_in_color(one, other)

  proof forecasts_tell_nothing_hidden(one, other, one.meal() else :flakes, year)
  refusal_of(() => one.end_week(year)) == refusal_of(() => other.end_week(year))
}
