import ./calendar { Week, last_week, summers_end }
import ./genes { Genes }
import ./growth { is_possible_length }
import ./judging { Variety }
import ./look { Look }
import ./neighbors { Gift, Neighbor, callers }

part guarantees/one_pond

// The keeper's six go to the village millpond when a new brood needs the room.
pub type Pond = home | millpond | neighbor(Neighbor)

// What the keeper has in mind for a fish.
pub type Plan = undecided | keep | offer

// A fish's last time in the bowl.
pub data Inspection { week: Week, length: Int }

// A fish says which pond it's in, and a pond has no list of its own. So no fish can be in two
// ponds, or in none.
pub data Fish {
  key id: Int,
  name: Text,
  genes: Genes,
  length: Int,
  pond: Pond = :home,
  plan: Plan = :undecided,
  inspection: Inspection? = none,
  given_in: Week? = none,
  // What its new owner had wished for, if that's why they took it.
  granted_wish: Variety? = none,
}

pub fn Fish.is_home(self) -> Bool { @pond == :home }

// A fish in the millpond was kept too, in its own summer.
pub fn Fish.was_kept(self) -> Bool { @pond is not :neighbor(_) }

pub fn Fish.owner(self) -> Neighbor? {
  if @pond is :neighbor(neighbor) { neighbor } else { none }
}

pub fn Fish.is_offered(self) -> Bool { @is_home() and @plan == :offer }

pub fn Fish.granted_wish_of(self, neighbor: Neighbor) -> Bool {
  @granted_wish is not none and @pond == :neighbor(neighbor)
}

pub fn Fish.was_inspected_in(self, week: Week) -> Bool {
  @inspection is some(inspection) and inspection.week == week
}

// Whether a fish could have this length, this pond and this sketch by a given week.
pub fn Fish.is_possible_in(self, week: Week) -> Bool {
  is_possible_length(@length, week) and @has_possible_pond(week) and @has_possible_sketch(week)
}

fn Fish.has_possible_pond(self, week: Week) -> Bool {
  :neighbor(neighbor) = @pond else return @given_in is none and @granted_wish is none
  @given_in is some(given) and given < week and callers(given).has(neighbor) and @plan != :offer
}

fn Fish.has_possible_sketch(self, week: Week) -> Bool {
  seen = @inspection else return true
  seen.week <= (@given_in else min(week, last_week))
    and is_possible_length(seen.length, seen.week)
    and if seen.week == week { seen.length == @length } else { seen.length <= @length }
}

pub fn Fish.look(self, week: Week) -> Look {
  claim result.skin == @genes.skin(week) and result.length == @length

  // A tail starts the summer at half of its grown proportion.
  tail = @genes.tail * (week + summers_end - 2) / (2 * summers_end - 2)
  Look { skin: @genes.skin(week), length: @length, tail }
}

// How the fish looked when it was last in the bowl.
pub fn Fish.remembered_look(self) -> Look? {
  claim (result is none) == (@inspection is none)
  claim if result is some(look) and @inspection is some(seen) {
    look.skin == @genes.skin(seen.week) and look.length == seen.length
  }

  inspection = try @inspection
  Look { ..@look(inspection.week), length: inspection.length }
}

// An offer lasts for one week, so that a fish that has since colored isn't given away by mistake.
// The neighbors' ponds are roomy, and they feed flakes.
pub fn Fish.a_week_later(self, outcome: Gift?, week: Week, home_rate: u8) -> Fish {
  proved require week <= last_week
    and @is_possible_in(week)
    and home_rate <= growth.Food.bloodworms.richness
  proved require if outcome is some(gift) { @is_home() and callers(week).has(gift.taker) }
  claim result.is_possible_in(week + 1)

  var fish = self
  if outcome is some(gift) {
    fish.pond = :neighbor(gift.taker)
    fish.given_in = week
    fish.granted_wish = gift.wish
  }

  if fish.plan == :offer { fish.plan = :undecided }
  fish.length += growth.gain(u8(@genes.vigor), if fish.is_home() { home_rate } else { 100 })
  fish
}

pub fn fish_in(brood: [Fish], pond: Pond) -> List<Fish> { brood.filter(fish => fish.pond == pond) }

pub fn is_granted(brood: [Fish], neighbor: Neighbor) -> Bool {
  brood.any(fish => fish.granted_wish_of(neighbor))
}
