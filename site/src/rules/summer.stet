// One brood's summer, and all that the keeper can do in it.
import json { Json }
import ./calendar { Week, Year, last_week, summers_end }
import ./fish { Fish, Inspection, Plan, Pond, is_granted }
import ./genes { Genes }
import ./growth { Food, room_for_adults }
import ./hatching { Seeds, hatchling }
import ./judging { clear_variety }
import ./look { Look }
import ./names
import ./neighbors { Gift, Neighbor, filled }
import ./pattern { Pattern }

part summer/choices, summer/gifts, summer/possible, summer/specs
part guarantees/no_dead_end, guarantees/same_forecast, guarantees/secrecy

pub const brood_size = 40
pub const inspections_a_week = 6
pub const gifts_a_week = 6

pub type FishId = Int where 0 <= it < brood_size

pub table Refusal | message: Str {
  summer_is_over  | "The summer is over."
  given_away      | "That fish has gone to a neighbor."
  already_fed     | "They've been fed this week."
  out_of_food     | "There's none of that left."
  not_fed         | "Feed the fish first."
  bowl_is_spent   | "That's all the netting they can stand this week."
  too_many_kept   | "Only six can stay for the winter."
  too_late        | "It's too late to take that back."
  too_young       | "They're too young to spawn."
  no_mate         | "It takes two."
  none_of_yours   | "One parent has to be one of your six."
  no_favor        | "Only a neighbor who owes you a favor will lend a fish."
  out_of_date     | "The game had moved on in another tab. Here it is as it stands."
}

// These claims are proved of every move, and a saved game that breaks one isn't believed.
pub type Summer {
  pub readonly brood: List<Fish>,
  pub readonly week: Week = 1,
  pub readonly meals: List<Food> = [],
}
  claim is_possible_brood(@brood, @week) and every fish in @brood { fish.pond != :millpond }
  claim at_home(@brood) >= room_for_adults
  claim if @week == summers_end { at_home(@brood) == room_for_adults }
  // Each week that's over had one meal, and no tin was opened twice.
  claim @week - 1 <= @meals.size <= min(@week, last_week)
  claim every food in Food.all { @meals.count(meal => meal == food) <= food.tins }
  // No move, even one that's added later, swaps a fish, changes its genes or turns time back.
  claim every method { are_same_fish(@brood, old @brood) and @week >= old @week }
  claim every method { moves_only_offers(@brood, old @brood) }
  claim every method { grants_only_by_gifts(@brood, old @brood) }

pub Summer is Json

pub fn Summer.hatch(mother: Genes, father: Genes, seeds: Seeds) -> Summer {
  claim result.week == 1 and result.meals.is_empty() and result.home_count() == brood_size
  claim every id, name in names.draw_names(brood_size, seeds.looks) {
    result.brood[id] == hatchling(id, name, mother, father, seeds)
  }

  chosen = names.draw_names(brood_size, seeds.looks)
  Summer {
    brood: List.filled_by(brood_size, id => hatchling(id, chosen[id], mother, father, seeds)),
  }
}

pub fn Summer.feed(edit self, food: Food) {
  claim never panics
  claim identical(@brood, old @brood) and @week == old @week
  claim succeeds == old (not @is_over() and @meal() is none and @tins_left(food) > 0)
  claim @meals == if succeeds { old @meals + [food] } else { old @meals }

  // Fish that have just been fed are never called hungry.
  claim if succeeds { @meal() == food and @obstacle() != :not_fed }

  if @is_over() { fail Refusal.summer_is_over }
  if @meal() is not none { fail Refusal.already_fed }
  if @tins_left(food) <= 0 { fail Refusal.out_of_food }
  @meals.push(food)
}

// A second look at a fish in the same week is free.
pub fn Summer.inspect(edit self, id: FishId) {
  spec netted = (old @brood)[id]
  claim never panics
  claim are_unmoved(@brood, old @brood) and changes_only(id, self, old self)
  claim succeeds
    == old (not @is_over()
      and netted.is_home()
      and (netted.was_inspected_in(@week) or @inspections_left() > 0))
  claim @brood[id]
    == if fails {
      netted
    } else {
      Fish { ..netted, inspection: Inspection { week: @week, length: netted.length } }
    }

  @check_in_reach(id)
  if @brood[id].was_inspected_in(@week) { return }
  if @inspections_left() <= 0 { fail Refusal.bowl_is_spent }
  @brood[id].inspection = Inspection { week: @week, length: @brood[id].length }
}

pub fn Summer.set_plan(edit self, id: FishId, plan: Plan) {
  spec marked = (old @brood)[id]
  claim never panics
  claim are_unmoved(@brood, old @brood) and changes_only(id, self, old self)
  claim succeeds == (not @is_over() and marked.is_home())
  claim @brood[id] == if fails { marked } else { Fish { ..marked, plan } }

  @check_in_reach(id)
  @brood[id].plan = plan
}

// Changes the plan of every fish at home whose plan is `from`.
pub fn Summer.change_plans(edit self, from: Plan, to: Plan) {
  claim never panics
  claim are_unmoved(@brood, old @brood) and @week == old @week and @meals == old @meals
  claim fails == @is_over()
  claim every id, fish in old @brood {
    @brood[id]
      == if succeeds and fish.is_home() and fish.plan == from {
        Fish { ..fish, plan: to }
      } else {
        fish
      }
  }

  if @is_over() { fail Refusal.summer_is_over }
  for id in 0..brood_size {
    if @brood[id].is_home() and @brood[id].plan == from { @set_plan(id, to) }
  }
}

// The neighbors choose, and then every fish grows for a week in whichever pond it's in.
pub fn Summer.end_week(edit self, year: Year) {
  claim never panics
  claim fails == (old @obstacle() is not none)
  claim if fails { identical(self, old self) } else { @week == old @week + 1 }
  claim are_same_fish(@brood, old @brood) and @meals == old @meals

  // Where a fish goes follows from the pail, and so from nothing that's hidden.
  claim if succeeds {
    every id, outcome in old neighbors.share_out(@pail(), @week, @most_gifts(), year, @wishing()) {
      @brood[id].pond == destination((old @brood)[id], outcome)
        and if outcome is some(gift) { @brood[id].granted_wish == gift.wish }
    }
  }

  claim grants_only_true_wishes(@brood, old @brood, old @week, year)

  // How much it grows follows from its vigor, its food and its room.
  claim if succeeds and old @meal() is some(food) {
    every id, fish in old @brood {
      @brood[id] == fish.a_week_later(
        (old @gifts(year))[id],
        old @week,
        growth.growth_rate(old @crowding(food, year), food),
      )
    }
  }

  // No fish shrinks or loses its sketch, and no offer is left standing.
  claim every id, fish in old @brood {
    @brood[id].length >= fish.length and @brood[id].inspection == fish.inspection
  }

  claim if succeeds {
    every fish in @brood { fish.plan != :offer }
  }

  if @obstacle() is some(refusal) { fail refusal }
  food = @meal() else panic("hunger is an obstacle")
  rate = growth.growth_rate(@crowding(food, year), food)
  @brood = brood_after_week(@brood, @gifts(year), @week, rate)
  @week += 1
}

// What stops the week from ending, if anything does.
pub fn Summer.obstacle(self) -> Refusal? {
  if @is_over() { return :summer_is_over }
  if @meal() is none { return :not_fed }
  if @week == last_week and @offered_count() < @most_gifts() { return :too_many_kept }
  none
}

fn Summer.check_in_reach(self, id: FishId) {
  if @is_over() { fail Refusal.summer_is_over }
  if not @brood[id].is_home() { fail Refusal.given_away }
}

pub fn Summer.is_over(self) -> Bool { @week == summers_end }

pub fn Summer.home_count(self) -> Int { at_home(@brood) }

pub fn Summer.offered_count(self) -> Int { @brood.count(fish => fish.is_offered()) }

pub fn Summer.meal(self) -> Food? { @meals.get(@week - 1) }

pub fn Summer.tins_left(self, food: Food) -> Int { food.tins - @meals.count(meal => meal == food) }

pub fn Summer.inspections_left(self) -> Int { inspections_a_week - sketches_from(@brood, @week) }
