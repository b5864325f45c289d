// Which fish would leave if the week ended now, and what would become of the rest.
part of summer

// The most fish that the neighbors will take this week. They always leave the keeper six.
pub fn Summer.most_gifts(self) -> Size {
  spare = @home_count() - room_for_adults
  if @week == last_week { spare } else { min(spare, gifts_a_week) }
}

// All that the neighbors are shown: each offered fish, as it looks today.
fn Summer.pail(self) -> List<Look?> {
  claim filled(result) == @offered_count()
  claim result.size == brood_size and every id, fish in @brood {
    result[id] == if fish.is_offered() { some(fish.look(@week)) } else { none }
  }

  @brood.map(fish => if fish.is_offered() { some(fish.look(@week)) } else { none })
}

// The neighbors whose wishes are open.
fn Summer.wishing(self) -> List<Neighbor> {
  claim every neighbor: Neighbor { result.has(neighbor) == not is_granted(@brood, neighbor) }

  Neighbor.all.filter(neighbor => not is_granted(@brood, neighbor))
}

// Who would take each fish, and why, if the week ended now.
fn Summer.gifts(self, year: Year) -> List<Gift?> {
  claim repeats_no_wish(result, @brood)

  neighbors.share_out(@pail(), @week, @most_gifts(), year, @wishing())
}

// How full the pond will be on this food, once the neighbors have taken their fish.
pub fn Summer.crowding(self, food: Food, year: Year) -> Int {
  claim never panics

  growth.crowding(@staying_lengths(year), food)
}

// A fish that has gone, or is about to, takes up no room.
fn Summer.staying_lengths(self, year: Year) -> List<Int> {
  gifts = @gifts(year)
  @brood.map(fish => if fish.is_home() and gifts[fish.id] is none { fish.length } else { 0 })
}

fn brood_after_week(brood: [Fish], gifts: [Gift?], week: Week, home_rate: u8) -> List<Fish> {
  proved require gifts.size == brood.size and every fish in brood { fish.is_possible_in(week) }
  proved require week <= last_week and home_rate <= Food.bloodworms.richness
  proved require grants_no_wish_twice(brood) and repeats_no_wish(gifts, brood)
  proved require every id, outcome in gifts {
    if outcome is some(gift) {
      brood[id].is_home() and neighbors.callers(week).has(gift.taker)
    }
  }

  claim grants_no_wish_twice(result)
  claim are_same_fish(result, brood) and at_home(result) == at_home(brood) - filled(gifts)
  claim every id, fish in result { fish.pond == destination(brood[id], gifts[id]) }
  claim every id, fish in result { fish == brood[id].a_week_later(gifts[id], week, home_rate) }
  claim every past in 1..=last_week { sketches_from(result, past) == sketches_from(brood, past) }
  claim every past in 1..=last_week {
    gifts_in(result, past) == if past == week { filled(gifts) } else { gifts_in(brood, past) }
  }

  var later = List<Fish>()
  for id, fish in brood { later.push(fish.a_week_later(gifts[id], week, home_rate)) }
  later
}
