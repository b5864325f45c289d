// The neighbors, and how they choose. This file knows of Looks, and never of fish or their genes.
import ./calendar { Week, last_week }
import ./look { Look }

pub table Neighbor | title: Str     | taste: Str {
  akane            | "Mrs. Akane"   | "the most red showing"
  whitlock         | "Dr. Whitlock" | "the most white showing"
  pia              | "Little Pia"   | "the longest tail"
  bram             | "Old Bram"     | "the biggest fish"
}

// Two neighbors call each week, and all four in the last. They choose in this order.
pub fn callers(week: Week) -> List<Neighbor> {
  claim result.size >= 2

  if week >= last_week { return [:whitlock, :akane, :pia, :bram] }
  match week % 4 {
    1 => [:bram, :pia]
    2 => [:akane, :whitlock]
    3 => [:pia, :akane]
    else => [:whitlock, :bram]
  }
}

// A neighbor's own taste comes first. Between fish that suit it equally, more color wins.
pub fn Neighbor.liking(self, look: Look) -> (Int, Int) {
  taste = match self {
    :akane => look.count(:red)
    :whitlock => look.count(:white)
    :pia => look.tail
    :bram => look.length
  }

  (taste, -look.count(:bronze))
}

// The pail has a place for each fish of the brood, which is empty unless that fish is on offer.
fn Neighbor.favorite(self, pail: [Look?]) -> Int? {
  claim (result is none) == (filled(pail) == 0)
  claim if result is some(place) {
    0 <= place < pail.size and pail[place] is some(chosen) and every other in pail {
      if other is some(look) { @liking(look) <= @liking(chosen) }
    }
  }

  var best: (Int, (Int, Int))? = none
  for place, offer in pail {
    invariant (best is none) == (filled(pail[..place]) == 0)
    invariant if best is some((at, most)) {
      0 <= at < place and pail[at] is some(chosen) and most == @liking(chosen)
    }

    liking = @liking(offer else continue)
    if best is some((_, most)) and liking <= most { continue }
    best = (place, liking)
  }

  (try best).0
}

// The neighbors take turns, and each takes their favorite of what is left in the pail. Returns who
// took the fish in each place, if anyone did.
pub fn share_out(take pail: List<Look?>, week: Week, turns: Size) -> List<Neighbor?> {
  claim result.size == old pail.size
  claim filled(result) == min(turns, filled(old pail))
  claim every place, taker in result {
    if taker is some(neighbor) {
      (old pail)[place] is not none and callers(week).has(neighbor)
    }
  }

  // Nobody goes home with one fish while another that they like better is left in the pail.
  claim every place, taker in result {
    every other, other_taker in result {
      if taker is some(neighbor) and other_taker is none {
        neighbor.is_content((old pail)[place], (old pail)[other])
      }
    }
  }

  visitors = callers(week)
  var takers: List<Neighbor?> = List.filled(pail.size, none)
  for turn in 0..turns {
    invariant every at, taker in takers {
      if taker is none {
        pail[at] == (old pail)[at]
      } else {
        pail[at] is none and (old pail)[at] is not none
      }
    }

    visitor = visitors[turn % visitors.size]
    place = visitor.favorite(pail) else break
    takers[place] = visitor
    pail[place] = none
  }

  takers
}

spec fn Neighbor.is_content(self, taken: Look?, left: Look?) -> Bool {
  if taken is some(own) and left is some(other) { @liking(other) <= @liking(own) } else { true }
}

pub spec fn filled<T>(places: [T?]) -> Int { places.count(place => place is not none) }
