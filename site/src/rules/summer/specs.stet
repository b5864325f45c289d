// The terms in which claims say what a move may change. None of them runs.
part of summer

// No fish has come or gone, and each has the name and the hidden pattern that it had.
pub spec fn are_same_fish(now: [Fish], before: [Fish]) -> Bool {
  now.size == before.size and every id, fish in now {
    fish.id == before[id].id and fish.name == before[id].name and fish.genes == before[id].genes
  }
}

// Nobody loses a fish that they didn't offer, whether they're the keeper or a neighbor.
pub spec fn moves_only_offers(now: [Fish], before: [Fish]) -> Bool {
  now.size == before.size and every id, fish in before {
    now[id].pond == fish.pond or (fish.pond == :home and fish.plan == :offer)
  }
}

// A fish grants a wish as it leaves or not at all, and that's never taken back.
pub spec fn grants_only_by_gifts(now: [Fish], before: [Fish]) -> Bool {
  now.size == before.size and every id, fish in before {
    now[id].granted_wish == fish.granted_wish or (fish.pond == :home and now[id].pond != :home)
  }
}

// Each fish that has newly granted a wish had no bronze in this week, and was just what its new
// owner wished for in this summer.
pub spec fn grants_only_true_wishes(now: [Fish], before: [Fish], week: Week, year: Year) -> Bool {
  now.size == before.size and every id, fish in before {
    if fish.granted_wish is none and now[id].granted_wish is some(variety) {
      now[id].pond is :neighbor(owner)
        and variety == owner.wish(year)
        and clear_variety(fish.look(week)) == variety
    }
  }
}

spec fn are_unmoved(now: [Fish], before: [Fish]) -> Bool {
  are_same_fish(now, before) and every id, fish in now { fish.pond == before[id].pond }
}

spec fn changes_only(id: FishId, now: Summer, before: Summer) -> Bool {
  now.week == before.week
    and now.meals == before.meals
    and every other, fish in before.brood { other == id or now.brood[other] == fish }
}

pub spec fn is_restored(now: Summer, before: Summer, earlier: Choices) -> Bool {
  now.week == before.week
    and now.meals
      == (if earlier.is_fed { before.meals[..] } else { before.meals[..before.week - 1] })
    and every id, fish in before.brood {
      now.brood[id] == if fish.is_home() { Fish { ..fish, plan: earlier.plans[id] } } else { fish }
    }
}

// The fish may have been fed since, and those at home marked or sketched. Nothing else has changed.
pub spec fn is_later_in_week(now: Summer, before: Summer) -> Bool {
  now.week == before.week
    and now.meals.size >= before.meals.size
    and (every past, meal in before.meals { now.meals[past] == meal })
    and every id, fish in before.brood {
      (plan, inspection) = (now.brood[id].plan, now.brood[id].inspection)
      now.brood[id] == if fish.is_home() { Fish { ..fish, plan, inspection } } else { fish }
    }
}

// Every mark and every meal is the same, and all else but the sketches.
pub spec fn is_as_it_was(now: Summer, before: Summer) -> Bool {
  is_later_in_week(now, before)
    and now.meals.size == before.meals.size
    and every id, fish in before.brood { now.brood[id].plan == fish.plan }
}

// None of these gifts is for a wish that's already granted, and no two are for the same wish.
spec fn repeats_no_wish(gifts: [Gift?], brood: [Fish]) -> Bool {
  every id, outcome in gifts {
    if outcome is some(gift) and gift.wish is not none {
      not is_granted(brood, gift.taker)
        and every other in 0..gifts.size { other == id or not gift.taker.gets_wish(gifts[other]) }
    }
  }
}

spec fn destination(fish: Fish, outcome: Gift?) -> Pond {
  if outcome is some(gift) { :neighbor(gift.taker) } else { fish.pond }
}
