// What makes a brood one that play could have led to. A saved game is held to this.
part of summer

// Forty different fish, and nothing about them that play would have refused by a given week.
pub fn is_possible_brood(brood: [Fish], week: Week) -> Bool {
  brood.size == brood_size
    and (every id, fish in brood { fish.id == id and fish.is_possible_in(week) })
    and (every id, fish in brood {
      every earlier in 0..id { brood[earlier].name != fish.name }
    })
    and (every past in 1..=last_week { sketches_from(brood, past) <= inspections_a_week })
    and (every past in 1..last_week { gifts_in(brood, past) <= gifts_a_week })
    and grants_no_wish_twice(brood)
}

fn grants_no_wish_twice(brood: [Fish]) -> Bool {
  every id, fish in brood {
    fish.granted_wish is none or every other_id, other in brood {
      other_id == id or other.granted_wish is none or other.pond != fish.pond
    }
  }
}

fn sketches_from(brood: [Fish], week: Week) -> Int {
  brood.count(fish => fish.was_inspected_in(week))
}

fn gifts_in(brood: [Fish], week: Week) -> Int { brood.count(fish => fish.given_in == week) }

fn at_home(brood: [Fish]) -> Int { brood.count(fish => fish.is_home()) }
