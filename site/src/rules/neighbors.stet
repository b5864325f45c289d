// The neighbors, and how they choose. This file knows of Looks, and never of fish or their genes.
import ./calendar { Week, Year, last_week }
import ./judging { Variety, clear_variety }
import ./look { Look }

pub table Neighbor | title: Str     | taste: Str {
  akane            | "Mrs. Akane"   | "the most red showing"
  whitlock         | "Dr. Whitlock" | "the most white showing"
  pia              | "Little Pia"   | "the longest tail"
  bram             | "Old Bram"     | "the biggest fish"
}

// Two neighbors call each week, and all four in the last. They choose in this order.
pub fn callers(week: Week) -> List<Neighbor> {
  claim result.size >= 2
  claim every turn, caller in result { not result[..turn].has(caller) }

  if week >= last_week { return [:whitlock, :akane, :pia, :bram] }
  match week % 4 {
    1 => [:bram, :pia]
    2 => [:akane, :whitlock]
    3 => [:pia, :akane]
    else => [:whitlock, :bram]
  }
}

// The first week, from this one on, in which a neighbor calls.
pub fn Neighbor.next_call(self, from: Week) -> Week {
  claim result >= from and callers(result).has(self)
  claim every week in from..result { not callers(week).has(self) }

  for week in from..last_week {
    if callers(week).has(self) { return week }
  }

  max(from, last_week)
}

// The wishes repeat every three summers.
pub fn Neighbor.wish(self, year: Year) -> Variety { wish_in_cycle(year % 3, self) }

table wish_in_cycle(summer: Int, neighbor: Neighbor) -> Variety {
  1 | :akane    => :scarlet
  1 | :whitlock => :snow
  1 | :pia      => :two_step
  1 | :bram     => :ember
  2 | :akane    => :ember
  2 | :whitlock => :frost
  2 | :pia      => :stepping_stones
  2 | :bram     => :snow
  _ | :akane    => :scarlet
  _ | :whitlock => :red_cap
  _ | :pia      => :frost
  _ | :bram     => :scarlet
}

// A neighbor's own taste comes first. Between fish that suit it equally, more color wins.
pub fn Neighbor.liking(self, look: Look) -> (Int, Int) {
  taste = match self {
    :akane => look.count(:red)
    :whitlock => look.count(:white)
    :pia => look.tail
    :bram => look.length
  }

  (taste, -look.count(:bronze))
}

// The pail has a place for each fish of the brood, which is empty unless that fish is on offer.
fn Neighbor.favorite(self, pail: [Look?]) -> Int? {
  claim (result is none) == (filled(pail) == 0)
  claim if result is some(place) {
    0 <= place < pail.size and pail[place] is some(chosen) and every other in pail {
      if other is some(look) { @liking(look) <= @liking(chosen) }
    }
  }

  var best: (Int, (Int, Int))? = none
  for place, offer in pail {
    invariant (best is none) == (filled(pail[..place]) == 0)
    invariant if best is some((at, most)) {
      0 <= at < place and pail[at] is some(chosen) and most == @liking(chosen)
    }

    liking = @liking(offer else continue)
    if best is some((_, most)) and liking <= most { continue }
    best = (place, liking)
  }

  (try best).0
}

// The pail, with only the clear fish of one variety left in it.
fn only(variety: Variety, pail: [Look?]) -> List<Look?> {
  claim never panics
  claim result.size == pail.size and every place, offer in pail {
    result[place] == if is_clearly(variety, offer) { offer } else { none }
  }

  pail.map(offer => if is_clearly(variety, offer) { offer } else { none })
}

fn is_clearly(variety: Variety, offer: Look?) -> Bool {
  offer is some(look) and clear_variety(look) == variety
}

// Who takes a fish, and the wish of theirs that it grants, if it isn't taken on an ordinary turn.
pub data Gift { taker: Neighbor, wish: Variety? = none }

// Each caller whose wish is open takes their favorite of the fish that would grant it.
fn grant_wishes(
  edit pail: List<Look?>,
  week: Week,
  limit: Size,
  year: Year,
  wishing: [Neighbor],
) -> List<Gift?> {
  claim is_rest(pail, old pail, result) and filled(result) <= limit
  claim filled(result) + filled(pail) == filled(old pail)
  claim every outcome in result { outcome is none or is_wished(outcome) }
  claim are_fair_wishes(result, old pail, callers(week), year, wishing)
  claim filled(result) == limit or misses_no_wish(result, old pail, callers(week), year, wishing)

  visitors = callers(week)
  var gifts: List<Gift?> = List.filled(pail.size, none)
  for turn, visitor in visitors {
    invariant is_rest(pail, old pail, gifts) and filled(gifts) <= limit
    invariant every outcome in gifts { outcome is none or is_wished(outcome) }
    invariant are_fair_wishes(gifts, old pail, visitors[..turn], year, wishing)
    invariant misses_no_wish(gifts, old pail, visitors[..turn], year, wishing)

    if filled(gifts) == limit { break }
    if not wishing.has(visitor) { continue }
    place = visitor.favorite(only(visitor.wish(year), pail)) else continue
    gifts[place] = Gift { taker: visitor, wish: visitor.wish(year) }
    pail[place] = none
  }

  gifts
}

// The wishes of those who are still `wishing` come first. Then the neighbors take turns, and each
// takes their favorite of what is left in the pail. Returns what became of the fish in each place.
pub fn share_out(
  take pail: List<Look?>,
  week: Week,
  limit: Size,
  year: Year,
  wishing: [Neighbor],
) -> List<Gift?> {
  claim result.size == old pail.size
  claim filled(result) == min(limit, filled(old pail))
  claim every place, outcome in result {
    if outcome is some(gift) {
      (old pail)[place] is not none and callers(week).has(gift.taker)
    }
  }

  // On an ordinary turn, nobody takes one fish while another that they like better is left.
  claim every place, outcome in result {
    every other, other_outcome in result {
      if outcome is some(gift) and gift.wish is none and other_outcome is none {
        gift.taker.is_content((old pail)[place], (old pail)[other])
      }
    }
  }

  claim are_fair_wishes(result, old pail, callers(week), year, wishing)

  // A wish that could have been granted is only missed if other wishes used up the limit.
  claim misses_no_wish(result, old pail, callers(week), year, wishing)
    or (filled(result) == limit
      and every outcome in result { outcome is none or is_wished(outcome) })

  visitors = callers(week)
  var gifts = grant_wishes(edit pail, week, limit, year, wishing)
  spec granted = gifts
  turns = limit - filled(gifts)
  for turn in 0..turns {
    invariant is_rest(pail, old pail, gifts)
    invariant filled(gifts) == filled(granted) + turn
    invariant filled(gifts) + filled(pail) == filled(old pail)
    invariant every at, outcome in gifts {
      outcome == granted[at] or (turn > 0 and granted[at] is none and not is_wished(outcome))
    }

    visitor = visitors[turn % visitors.size]
    place = visitor.favorite(pail) else break
    gifts[place] = Gift { taker: visitor }
    pail[place] = none
  }

  gifts
}

// `pail` is what's left of `full`, once the gifts have been taken out of it.
spec fn is_rest(pail: [Look?], full: [Look?], gifts: [Gift?]) -> Bool {
  pail.size == full.size and gifts.size == full.size and every at, outcome in gifts {
    if outcome is none { pail[at] == full[at] } else { pail[at] is none and full[at] is not none }
  }
}

spec fn is_wished(outcome: Gift?) -> Bool { outcome is some(gift) and gift.wish is not none }

pub spec fn Neighbor.gets_wish(self, outcome: Gift?) -> Bool {
  outcome is some(gift) and gift.wish is not none and gift.taker == self
}

// Only a visitor's open wish is granted, and by just one fish. That's a clear one of the right
// variety, and any such fish that they'd have liked better went for another's wish.
spec fn are_fair_wishes(
  gifts: [Gift?],
  pail: [Look?],
  visitors: [Neighbor],
  year: Year,
  wishing: [Neighbor],
) -> Bool {
  gifts.size == pail.size and every place, outcome in gifts {
    if outcome is some(gift) and gift.wish is some(variety) {
      visitors.has(gift.taker)
        and wishing.has(gift.taker)
        and variety == gift.taker.wish(year)
        and is_clearly(variety, pail[place])
        and (every other in 0..gifts.size {
          other == place or not gift.taker.gets_wish(gifts[other])
        })
        and every other, offer in pail {
          if is_clearly(variety, offer) and not is_wished(gifts[other]) {
            gift.taker.is_content(pail[place], offer)
          }
        }
    }
  }
}

// A visitor's wish stays open only if every fish that would grant it went for another's wish.
spec fn misses_no_wish(
  gifts: [Gift?],
  pail: [Look?],
  visitors: [Neighbor],
  year: Year,
  wishing: [Neighbor],
) -> Bool {
  gifts.size == pail.size and every visitor in visitors {
    if wishing.has(visitor) and gifts.count(outcome => visitor.gets_wish(outcome)) == 0 {
      every place, offer in pail {
        is_wished(gifts[place]) or not is_clearly(visitor.wish(year), offer)
      }
    }
  }
}

spec fn Neighbor.is_content(self, taken: Look?, left: Look?) -> Bool {
  if taken is some(own) and left is some(other) { @liking(other) <= @liking(own) } else { true }
}

pub fn filled<T>(places: [T?]) -> Int { places.count(place => place is not none) }
