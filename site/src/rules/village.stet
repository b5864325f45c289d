// Every fish that has ever hatched, summer after summer.
import json { Json }
import random
import ./calendar { Year, summers_end }
import ./fish { Fish, Plan, is_granted }
import ./genes { Genes }
import ./growth { Food, room_for_adults }
import ./hatching { Seeds }
import ./neighbors { Neighbor }
import ./summer {
  Choices, FishId, Refusal, Summer, are_same_fish, brood_size, grants_only_true_wishes,
  is_later_in_week, is_possible_brood, is_restored, moves_only_offers,
}

pub data Parent { name: Text, genes: Genes, lender: Neighbor? = none }

// One fish among all the village's. Ids and names are only unique within a brood.
pub data Pick { year: Year, id: FishId }

pub type Move =
  | feed(Food)
  | inspect(FishId)
  | set_plan(FishId, Plan)
  | toggle_plan(FishId, Plan)
  | offer_undecided
  | withdraw_offers
  | restore(Choices)
  | end_week
  | spawn(mother: Pick, father: Pick, seed: Int)

spec fn Move.may_unmark(self, id: Int) -> Bool {
  match self {
    :set_plan(picked, _) | :toggle_plan(picked, _) => picked == id
    :restore(earlier) => earlier.plans[id] != :keep
    :spawn(_, _, _) => true
    else => false
  }
}

pub type Village {
  pub readonly summer: Summer,
  pub readonly mother: Parent,
  pub readonly father: Parent,
  pub readonly earlier_broods: List<List<Fish>> = [],
  // Who lent each parent that has ever been borrowed. What's owed is worked out, and isn't stored.
  pub readonly lenders: List<Neighbor> = [],
}
  claim every brood in @earlier_broods {
    is_possible_brood(brood, summers_end) and has_moved_out(brood)
  }
  claim if @earlier_broods.last() is some(brood) {
    (@mother.was_kept_from(brood) and @father.was_kept_from(brood) and @mother.name != @father.name)
      or (@mother.was_kept_from(brood) and @father.was_lent_last(@lenders))
      or (@father.was_kept_from(brood) and @mother.was_lent_last(@lenders))
  }
  // Nobody has lent more parents than they've been granted wishes.
  claim every neighbor in Neighbor.all {
    loans(@lenders, neighbor) <= wishes_granted(@earlier_broods, @summer.brood, neighbor)
  }
  claim every method { keeps_every_fish(self, old self) }
  // Summer claims this of each step, but one move could take two: offer a fish, and end the week.
  claim every method {
    @earlier_broods.size > old @earlier_broods.size
      or moves_only_offers(@summer.brood, old @summer.brood)
  }

pub Village is Json

// Every earlier brood is as it was, and this summer's is either still here or the next of those.
spec fn keeps_every_fish(now: Village, before: Village) -> Bool {
  years = before.earlier_broods.size
  now.earlier_broods.size >= years
    and (every year, brood in before.earlier_broods { now.earlier_broods[year] == brood })
    and are_same_fish(now.earlier_broods.get(years) else now.summer.brood, before.summer.brood)
}

fn has_moved_out(brood: [Fish]) -> Bool {
  brood.all(fish => not fish.is_home())
    and brood.count(fish => fish.pond == :millpond) == room_for_adults
}

fn Parent.was_kept_from(self, brood: [Fish]) -> Bool {
  @lender is none
    and brood.any(fish => fish.pond == :millpond and fish.name == @name and fish.genes == @genes)
}

fn Parent.was_lent_last(self, lenders: [Neighbor]) -> Bool {
  @lender is not none and @lender == lenders.last()
}

fn wishes_granted(earlier_broods: [List<Fish>], brood: [Fish], neighbor: Neighbor) -> Int {
  earlier_broods.count(earlier => is_granted(earlier, neighbor))
    + if is_granted(brood, neighbor) { 1 } else { 0 }
}

fn loans(lenders: [Neighbor], neighbor: Neighbor) -> Int {
  lenders.count(lender => lender == neighbor)
}

pub fn Village.favors(self, neighbor: Neighbor) -> Int {
  claim result >= 0

  wishes_granted(@earlier_broods, @summer.brood, neighbor) - loans(@lenders, neighbor)
}

// The first spawn is a present from a breeder far away, who keeps its parents.
pub fn Village.new(seed: Int) -> Village {
  var rng = random.stream(seed, 1)
  mother = Parent { name: "Caroline", genes: Genes.wild(edit rng) }
  father = Parent { name: "Edmond", genes: Genes.wild(edit rng) }
  Village { summer: Summer.hatch(mother.genes, father.genes, Seeds(seed)), mother, father }
}

pub fn Village.year(self) -> Year { @earlier_broods.size + 1 }

pub fn Village.brood_of(self, year: Year) -> [Fish] {
  require year <= @year()

  if year == @year() { @summer.brood } else { @earlier_broods[year - 1] }
}

pub fn Village.fish(self, pick: Pick) -> Fish { @brood_of(pick.year)[pick.id] }

// `seen` is the summer that the keeper was looking at, which another tab may since have changed.
pub fn Village.play(edit self, move: Move, seen: Summer) {
  claim never panics

  // No move lands on a week, a brood or an offer that the keeper hadn't seen.
  claim if old @summer != seen { fails and identical(self, old self) }

  // A fish that's marked to keep stays so all summer, unless the keeper picks that very fish, or
  // goes back to before it was marked.
  claim every id, fish in old @summer.brood {
    if fish.plan == :keep and not move.may_unmark(id) { @summer.brood[id].plan == :keep }
  }

  // Only ending a week and hatching change more than the meal, the marks and the sketches.
  claim if fails or move is not (:restore(_) | :end_week | :spawn(_, _, _)) {
    is_later_in_week(@summer, old @summer) and (fails or not @summer.is_over())
  }

  claim if move is :restore(earlier) and old @summer == seen {
    succeeds == (not seen.is_over() and earlier.week == seen.week)
      and (fails or is_restored(@summer, old @summer, earlier))
  }

  // Only hatching spends a favor, and only one of this summer's wishes earns one.
  claim if move is not :spawn(_, _, _) {
    grants_only_true_wishes(@summer.brood, old @summer.brood, old @summer.week, old @year())
  }

  claim if move is not :spawn(_, _, _) {
    every neighbor: Neighbor {
      is_new = is_granted(@summer.brood, neighbor) and not is_granted(old @summer.brood, neighbor)
      @favors(neighbor) == (old self).favors(neighbor) + if is_new { 1 } else { 0 }
    }
  }

  if @summer != seen { fail Refusal.out_of_date }
  match move {
    :feed(food) => @summer.feed(food)
    :inspect(id) => @summer.inspect(id)
    :set_plan(id, plan) => @summer.set_plan(id, plan)
    // Choosing the plan that a fish already has takes it back.
    :toggle_plan(id, plan) =>
      @summer.set_plan(id, if @summer.brood[id].plan == plan { :undecided } else { plan })
    :offer_undecided => @summer.change_plans(:undecided, :offer)
    :withdraw_offers => @summer.change_plans(:offer, :undecided)
    :restore(earlier) => @summer.restore(earlier)
    :end_week => @summer.end_week(@year())
    :spawn(mother, father, seed) => @spawn(mother, father, seed)
  }
}

spec fn Village.is_on_hand(self, fish: Fish) -> Bool {
  fish.pond == :home or (fish.pond is :neighbor(neighbor) and @favors(neighbor) > 0)
}

// Begins the next summer with the young of two of the keeper's six, or of one and a borrowed fish.
pub fn Village.spawn(edit self, mother: Pick, father: Pick, seed: Int) {
  spec before = old self
  claim never panics
  claim succeeds
    == (before.summer.is_over()
      and mother != father
      and max(mother.year, father.year) <= before.year()
      and (before.fish(mother).is_home() or before.fish(father).is_home())
      and before.is_on_hand(before.fish(mother))
      and before.is_on_hand(before.fish(father)))
  claim if fails { identical(self, old self) }
  claim if succeeds {
    @earlier_broods == old @earlier_broods + [moved_out(before.summer.brood)]
  }

  claim if succeeds { @summer.home_count() == brood_size }

  // The young are those of the two that were chosen, and so are the portraits of their parents.
  claim if succeeds {
    @summer == Summer.hatch(before.fish(mother).genes, before.fish(father).genes, Seeds(seed))
      and @mother == as_parent(before.fish(mother))
      and @father == as_parent(before.fish(father))
  }

  // Whoever lent a parent owes one favor fewer, and all the other favors keep.
  claim if succeeds {
    every neighbor: Neighbor {
      has_lent = @mother.lender == neighbor or @father.lender == neighbor
      @favors(neighbor) == before.favors(neighbor) - if has_lent { 1 } else { 0 }
    }
  }

  if not @summer.is_over() { fail Refusal.too_young }
  if mother == father or max(mother.year, father.year) > @year() { fail Refusal.no_mate }
  (first, second) = (@fish(mother), @fish(father))
  if not first.is_home() and not second.is_home() { fail Refusal.none_of_yours }
  mates_pond = if first.is_home() { second.pond } else { first.pond }
  match mates_pond {
    :home => {}
    :neighbor(lender) if @favors(lender) > 0 => @lenders.push(lender)
    else => fail Refusal.no_favor
  }

  @earlier_broods.push(moved_out(@summer.brood))
  @mother = as_parent(first)
  @father = as_parent(second)
  @summer = Summer.hatch(@mother.genes, @father.genes, Seeds(seed))
}

fn as_parent(fish: Fish) -> Parent {
  claim result.name == fish.name and result.genes == fish.genes
  claim every neighbor: Neighbor {
    (result.lender == neighbor) == (fish.pond == :neighbor(neighbor))
  }

  Parent { name: fish.name, genes: fish.genes, lender: fish.owner() }
}

fn moved_out(brood: [Fish]) -> List<Fish> {
  claim are_same_fish(result, brood)
  claim every id, fish in brood {
    result[id] == Fish { ..fish, pond: if fish.is_home() { :millpond } else { fish.pond } }
  }

  claim result.count(fish => fish.pond == :millpond)
    == brood.count(fish => fish.is_home()) + brood.count(fish => fish.pond == :millpond)

  var moved = List<Fish>()
  for fish in brood {
    moved.push(if fish.is_home() { Fish { ..fish, pond: :millpond } } else { fish })
  }

  moved
}
