// One brood's summer, and all that the keeper can do in it.
import json { Json }
import ./calendar { Week, Year, last_week, summers_end }
import ./fish { Fish, Inspection, Plan, Pond, is_granted }
import ./genes { Genes }
import ./growth { Food, room_for_adults }
import ./hatching { Seeds, hatchling }
import ./judging { clear_variety }
import ./look { Look }
import ./names
import ./neighbors { Gift, Neighbor, filled }
import ./pattern { Pattern }

part guarantees/no_dead_end, guarantees/same_forecast, guarantees/secrecy

pub const brood_size = 40
pub const inspections_a_week = 6
pub const gifts_a_week = 6

pub type FishId = Int where 0 <= it < brood_size

pub table Refusal | message: Str {
  summer_is_over  | "The summer is over."
  given_away      | "That fish has gone to a neighbor."
  already_fed     | "They've been fed this week."
  out_of_food     | "There's none of that left."
  not_fed         | "Feed the fish first."
  bowl_is_spent   | "That's all the netting they can stand this week."
  too_many_kept   | "Only six can stay for the winter."
  too_late        | "It's too late to take that back."
  too_young       | "They're too young to spawn."
  no_mate         | "It takes two."
  none_of_yours   | "One parent has to be one of your six."
  no_favor        | "Only a neighbor who owes you a favor will lend a fish."
  out_of_date     | "The game had moved on in another tab. Here it is as it stands."
}

// These claims are proved of every move, and a saved game that breaks one isn't believed.
pub type Summer {
  pub readonly brood: List<Fish>,
  pub readonly week: Week = 1,
  pub readonly meals: List<Food> = [],
}
  claim is_possible_brood(@brood, @week) and every fish in @brood { fish.pond != :millpond }
  claim at_home(@brood) >= room_for_adults
  claim if @week == summers_end { at_home(@brood) == room_for_adults }
  // Each week that's over had one meal, and no tin was opened twice.
  claim @week - 1 <= @meals.size <= min(@week, last_week)
  claim every food in Food.all { @meals.count(meal => meal == food) <= food.tins }
  // No move, even one that's added later, swaps a fish, changes its genes or turns time back.
  claim every method { are_same_fish(@brood, old @brood) and @week >= old @week }
  claim every method { moves_only_offers(@brood, old @brood) }
  claim every method { grants_only_by_gifts(@brood, old @brood) }

pub Summer is Json

fn at_home(brood: [Fish]) -> Int { brood.count(fish => fish.is_home()) }

// Forty different fish, and nothing about them that play would have refused by a given week.
pub fn is_possible_brood(brood: [Fish], week: Week) -> Bool {
  brood.size == brood_size
    and (every id, fish in brood { fish.id == id and fish.is_possible_in(week) })
    and (every id, fish in brood {
      every earlier in 0..id { brood[earlier].name != fish.name }
    })
    and (every past in 1..=last_week { sketches_from(brood, past) <= inspections_a_week })
    and (every past in 1..last_week { gifts_in(brood, past) <= gifts_a_week })
    and grants_no_wish_twice(brood)
}

fn grants_no_wish_twice(brood: [Fish]) -> Bool {
  every id, fish in brood {
    fish.granted_wish is none or every other_id, other in brood {
      other_id == id or other.granted_wish is none or other.pond != fish.pond
    }
  }
}

fn sketches_from(brood: [Fish], week: Week) -> Int {
  brood.count(fish => fish.was_inspected_in(week))
}

fn gifts_in(brood: [Fish], week: Week) -> Int { brood.count(fish => fish.given_in == week) }

// No fish has come or gone, and each has the name and the hidden pattern that it had.
pub spec fn are_same_fish(now: [Fish], before: [Fish]) -> Bool {
  now.size == before.size and every id, fish in now {
    fish.id == before[id].id and fish.name == before[id].name and fish.genes == before[id].genes
  }
}

// Nobody loses a fish that they didn't offer, whether they're the keeper or a neighbor.
pub spec fn moves_only_offers(now: [Fish], before: [Fish]) -> Bool {
  now.size == before.size and every id, fish in before {
    now[id].pond == fish.pond or (fish.pond == :home and fish.plan == :offer)
  }
}

// A fish grants a wish as it leaves or not at all, and that's never taken back.
pub spec fn grants_only_by_gifts(now: [Fish], before: [Fish]) -> Bool {
  now.size == before.size and every id, fish in before {
    now[id].granted_wish == fish.granted_wish or (fish.pond == :home and now[id].pond != :home)
  }
}

// Each fish that has newly granted a wish had no bronze in this week, and was just what its new
// owner wished for in this summer.
pub spec fn grants_only_true_wishes(now: [Fish], before: [Fish], week: Week, year: Year) -> Bool {
  now.size == before.size and every id, fish in before {
    if fish.granted_wish is none and now[id].granted_wish is some(variety) {
      now[id].pond is :neighbor(owner)
        and variety == owner.wish(year)
        and clear_variety(fish.look(week)) == variety
    }
  }
}

spec fn are_unmoved(now: [Fish], before: [Fish]) -> Bool {
  are_same_fish(now, before) and every id, fish in now { fish.pond == before[id].pond }
}

spec fn changes_only(id: FishId, now: Summer, before: Summer) -> Bool {
  now.week == before.week
    and now.meals == before.meals
    and every other, fish in before.brood { other == id or now.brood[other] == fish }
}

pub fn Summer.hatch(mother: Genes, father: Genes, seeds: Seeds) -> Summer {
  claim result.week == 1 and result.meals.is_empty() and result.home_count() == brood_size
  claim every id, name in names.draw_names(brood_size, seeds.looks) {
    result.brood[id] == hatchling(id, name, mother, father, seeds)
  }

  chosen = names.draw_names(brood_size, seeds.looks)
  Summer {
    brood: List.filled_by(brood_size, id => hatchling(id, chosen[id], mother, father, seeds)),
  }
}

pub fn Summer.is_over(self) -> Bool { @week == summers_end }

pub fn Summer.home_count(self) -> Int { at_home(@brood) }

pub fn Summer.offered_count(self) -> Int { @brood.count(fish => fish.is_offered()) }

pub fn Summer.meal(self) -> Food? { @meals.get(@week - 1) }

pub fn Summer.tins_left(self, food: Food) -> Int { food.tins - @meals.count(meal => meal == food) }

pub fn Summer.inspections_left(self) -> Int { inspections_a_week - sketches_from(@brood, @week) }

// The most fish that the neighbors will take this week. They always leave the keeper six.
pub fn Summer.most_gifts(self) -> Size {
  spare = @home_count() - room_for_adults
  if @week == last_week { spare } else { min(spare, gifts_a_week) }
}

pub fn Summer.feed(edit self, food: Food) {
  claim never panics
  claim identical(@brood, old @brood) and @week == old @week
  claim succeeds == old (not @is_over() and @meal() is none and @tins_left(food) > 0)
  claim @meals == if succeeds { old @meals + [food] } else { old @meals }

  // Fish that have just been fed are never called hungry.
  claim if succeeds { @meal() == food and @obstacle() != :not_fed }

  if @is_over() { fail Refusal.summer_is_over }
  if @meal() is not none { fail Refusal.already_fed }
  if @tins_left(food) <= 0 { fail Refusal.out_of_food }
  @meals.push(food)
}

// A second look at a fish in the same week is free.
pub fn Summer.inspect(edit self, id: FishId) {
  spec netted = (old @brood)[id]
  claim never panics
  claim are_unmoved(@brood, old @brood) and changes_only(id, self, old self)
  claim succeeds
    == old (not @is_over()
      and netted.is_home()
      and (netted.was_inspected_in(@week) or @inspections_left() > 0))
  claim @brood[id]
    == if fails {
      netted
    } else {
      Fish { ..netted, inspection: Inspection { week: @week, length: netted.length } }
    }

  @check_in_reach(id)
  if @brood[id].was_inspected_in(@week) { return }
  if @inspections_left() <= 0 { fail Refusal.bowl_is_spent }
  @brood[id].inspection = Inspection { week: @week, length: @brood[id].length }
}

pub fn Summer.set_plan(edit self, id: FishId, plan: Plan) {
  spec marked = (old @brood)[id]
  claim never panics
  claim are_unmoved(@brood, old @brood) and changes_only(id, self, old self)
  claim succeeds == (not @is_over() and marked.is_home())
  claim @brood[id] == if fails { marked } else { Fish { ..marked, plan } }

  @check_in_reach(id)
  @brood[id].plan = plan
}

// Changes the plan of every fish at home whose plan is `from`.
pub fn Summer.change_plans(edit self, from: Plan, to: Plan) {
  claim never panics
  claim are_unmoved(@brood, old @brood) and @week == old @week and @meals == old @meals
  claim fails == @is_over()
  claim every id, fish in old @brood {
    @brood[id]
      == if succeeds and fish.is_home() and fish.plan == from {
        Fish { ..fish, plan: to }
      } else {
        fish
      }
  }

  if @is_over() { fail Refusal.summer_is_over }
  for id in 0..brood_size {
    if @brood[id].is_home() and @brood[id].plan == from { @set_plan(id, to) }
  }
}

// What the keeper has decided so far in a week, which is all that Undo can bring back. It has each
// fish's mark, and nothing of the bowl.
pub data Choices { week: Week, is_fed: Bool, plans: List<Plan> } where plans.size == brood_size

pub fn Summer.choices(self) -> Choices {
  claim result.week == @week and result.is_fed == (@meals.size == @week)
  claim every id, fish in @brood { result.plans[id] == fish.plan }

  Choices { week: @week, is_fed: @meal() is not none, plans: @brood.map(fish => fish.plan) }
}

// Goes back to the choices of earlier in this week. A meal that came since returns to its tin.
pub fn Summer.restore(edit self, earlier: Choices) {
  claim never panics
  claim succeeds == (not @is_over() and earlier.week == @week)
  claim if fails { identical(self, old self) } else { is_restored(self, old self, earlier) }

  // It's no way to get another look, or to lose a sketch.
  claim @inspections_left() == old @inspections_left()
  claim every id, fish in old @brood { @brood[id].inspection == fish.inspection }

  if @is_over() or earlier.week != @week { fail Refusal.too_late }
  if not earlier.is_fed and @meal() is not none { _ = @meals.pop() }
  for id in 0..brood_size {
    if @brood[id].is_home() { @set_plan(id, earlier.plans[id]) }
  }
}

pub spec fn is_restored(now: Summer, before: Summer, earlier: Choices) -> Bool {
  now.week == before.week
    and now.meals
      == (if earlier.is_fed { before.meals[..] } else { before.meals[..before.week - 1] })
    and every id, fish in before.brood {
      now.brood[id] == if fish.is_home() { Fish { ..fish, plan: earlier.plans[id] } } else { fish }
    }
}

// The fish may have been fed since, and those at home marked or sketched. Nothing else has changed.
pub spec fn is_later_in_week(now: Summer, before: Summer) -> Bool {
  now.week == before.week
    and now.meals.size >= before.meals.size
    and (every past, meal in before.meals { now.meals[past] == meal })
    and every id, fish in before.brood {
      (plan, inspection) = (now.brood[id].plan, now.brood[id].inspection)
      now.brood[id] == if fish.is_home() { Fish { ..fish, plan, inspection } } else { fish }
    }
}

// Every mark and every meal is the same, and all else but the sketches.
pub spec fn is_as_it_was(now: Summer, before: Summer) -> Bool {
  is_later_in_week(now, before)
    and now.meals.size == before.meals.size
    and every id, fish in before.brood { now.brood[id].plan == fish.plan }
}

fn Summer.check_in_reach(self, id: FishId) {
  if @is_over() { fail Refusal.summer_is_over }
  if not @brood[id].is_home() { fail Refusal.given_away }
}

// What stops the week from ending, if anything does.
pub fn Summer.obstacle(self) -> Refusal? {
  if @is_over() { return :summer_is_over }
  if @meal() is none { return :not_fed }
  if @week == last_week and @offered_count() < @most_gifts() { return :too_many_kept }
  none
}

// All that the neighbors are shown: each offered fish, as it looks today.
fn Summer.pail(self) -> List<Look?> {
  claim filled(result) == @offered_count()
  claim result.size == brood_size and every id, fish in @brood {
    result[id] == if fish.is_offered() { some(fish.look(@week)) } else { none }
  }

  @brood.map(fish => if fish.is_offered() { some(fish.look(@week)) } else { none })
}

// The neighbors whose wishes are open.
fn Summer.wishing(self) -> List<Neighbor> {
  claim every neighbor: Neighbor { result.has(neighbor) == not is_granted(@brood, neighbor) }

  Neighbor.all.filter(neighbor => not is_granted(@brood, neighbor))
}

// Who would take each fish, and why, if the week ended now.
fn Summer.gifts(self, year: Year) -> List<Gift?> {
  claim repeats_no_wish(result, @brood)

  neighbors.share_out(@pail(), @week, @most_gifts(), year, @wishing())
}

// None of these gifts is for a wish that's already granted, and no two are for the same wish.
spec fn repeats_no_wish(gifts: [Gift?], brood: [Fish]) -> Bool {
  every id, outcome in gifts {
    if outcome is some(gift) and gift.wish is not none {
      not is_granted(brood, gift.taker)
        and every other in 0..gifts.size { other == id or not gift.taker.gets_wish(gifts[other]) }
    }
  }
}

// How full the pond will be on this food, once the neighbors have taken their fish.
pub fn Summer.crowding(self, food: Food, year: Year) -> Int {
  claim never panics

  growth.crowding(@staying_lengths(year), food)
}

// A fish that has gone, or is about to, takes up no room.
fn Summer.staying_lengths(self, year: Year) -> List<Int> {
  gifts = @gifts(year)
  @brood.map(fish => if fish.is_home() and gifts[fish.id] is none { fish.length } else { 0 })
}

// The neighbors choose, and then every fish grows for a week in whichever pond it's in.
pub fn Summer.end_week(edit self, year: Year) {
  claim never panics
  claim fails == (old @obstacle() is not none)
  claim if fails { identical(self, old self) } else { @week == old @week + 1 }
  claim are_same_fish(@brood, old @brood) and @meals == old @meals

  // Where a fish goes follows from the pail, and so from nothing that's hidden.
  claim if succeeds {
    every id, outcome in old neighbors.share_out(@pail(), @week, @most_gifts(), year, @wishing()) {
      @brood[id].pond == destination((old @brood)[id], outcome)
        and if outcome is some(gift) { @brood[id].granted_wish == gift.wish }
    }
  }

  claim grants_only_true_wishes(@brood, old @brood, old @week, year)

  // How much it grows follows from its vigor, its food and its room.
  claim if succeeds and old @meal() is some(food) {
    every id, fish in old @brood {
      @brood[id] == fish.a_week_later(
        (old @gifts(year))[id],
        old @week,
        growth.growth_rate(old @crowding(food, year), food),
      )
    }
  }

  // No fish shrinks or loses its sketch, and no offer is left standing.
  claim every id, fish in old @brood {
    @brood[id].length >= fish.length and @brood[id].inspection == fish.inspection
  }

  claim if succeeds {
    every fish in @brood { fish.plan != :offer }
  }

  if @obstacle() is some(refusal) { fail refusal }
  food = @meal() else panic("hunger is an obstacle")
  rate = growth.growth_rate(@crowding(food, year), food)
  @brood = a_week_later(@brood, @gifts(year), @week, rate)
  @week += 1
}

spec fn destination(fish: Fish, outcome: Gift?) -> Pond {
  if outcome is some(gift) { :neighbor(gift.taker) } else { fish.pond }
}

fn a_week_later(brood: [Fish], gifts: [Gift?], week: Week, home_rate: u8) -> List<Fish> {
  proved require gifts.size == brood.size and every fish in brood { fish.is_possible_in(week) }
  proved require week <= last_week and home_rate <= Food.bloodworms.richness
  proved require grants_no_wish_twice(brood) and repeats_no_wish(gifts, brood)
  proved require every id, outcome in gifts {
    if outcome is some(gift) {
      brood[id].is_home() and neighbors.callers(week).has(gift.taker)
    }
  }

  claim grants_no_wish_twice(result)
  claim are_same_fish(result, brood) and at_home(result) == at_home(brood) - filled(gifts)
  claim every id, fish in result { fish.pond == destination(brood[id], gifts[id]) }
  claim every id, fish in result { fish == brood[id].a_week_later(gifts[id], week, home_rate) }
  claim every past in 1..=last_week { sketches_from(result, past) == sketches_from(brood, past) }
  claim every past in 1..=last_week {
    gifts_in(result, past) == if past == week { filled(gifts) } else { gifts_in(brood, past) }
  }

  var later = List<Fish>()
  for id, fish in brood { later.push(fish.a_week_later(gifts[id], week, home_rate)) }
  later
}
