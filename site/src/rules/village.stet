// Every fish that has ever hatched, summer after summer.
import json { Json }
import random
import ./calendar { Year, summers_end }
import ./fish { Fish, Plan }
import ./genes { Genes }
import ./growth { Food, room_for_adults }
import ./hatching { Seeds }
import ./summer {
  FishId, Refusal, Summer, are_same_fish, brood_size, is_possible_brood, moves_only_offers,
}

pub data Parent { name: Text, genes: Genes }

pub type Move =
  | feed(Food)
  | inspect(FishId)
  | set_plan(FishId, Plan)
  | toggle_plan(FishId, Plan)
  | offer_undecided
  | withdraw_offers
  | end_week
  | spawn(mother: FishId, father: FishId, seed: Int)

spec fn Move.may_unmark(self, id: Int) -> Bool {
  match self {
    :set_plan(picked, _) | :toggle_plan(picked, _) => picked == id
    :spawn(_, _, _) => true
    else => false
  }
}

pub type Village {
  pub readonly summer: Summer,
  pub readonly mother: Parent,
  pub readonly father: Parent,
  pub readonly earlier_broods: List<List<Fish>> = [],
}
  claim every brood in @earlier_broods {
    is_possible_brood(brood, summers_end) and has_moved_out(brood)
  }
  claim if @earlier_broods.last() is some(brood) {
    @mother.was_kept_from(brood) and @father.was_kept_from(brood) and @mother.name != @father.name
  }
  claim every method { keeps_every_fish(self, old self) }
  // Summer claims this of each step, but one move could take two: offer a fish, and end the week.
  claim every method {
    @earlier_broods.size > old @earlier_broods.size
      or moves_only_offers(@summer.brood, old @summer.brood)
  }

pub Village is Json

// Every earlier brood is as it was, and this summer's is either still here or the next of those.
spec fn keeps_every_fish(now: Village, before: Village) -> Bool {
  years = before.earlier_broods.size
  now.earlier_broods.size >= years
    and (every year, brood in before.earlier_broods { now.earlier_broods[year] == brood })
    and are_same_fish(now.earlier_broods.get(years) else now.summer.brood, before.summer.brood)
}

fn has_moved_out(brood: [Fish]) -> Bool {
  brood.all(fish => not fish.is_home())
    and brood.count(fish => fish.pond == :millpond) == room_for_adults
}

fn Parent.was_kept_from(self, brood: [Fish]) -> Bool {
  brood.any(fish => fish.pond == :millpond and fish.name == @name and fish.genes == @genes)
}

// The first spawn is a present from a breeder far away, who keeps its parents.
pub fn Village.new(seed: Int) -> Village {
  var rng = random.stream(seed, 1)
  mother = Parent { name: "Caroline", genes: Genes.wild(edit rng) }
  father = Parent { name: "Edmond", genes: Genes.wild(edit rng) }
  Village { summer: Summer.hatch(mother.genes, father.genes, Seeds(seed)), mother, father }
}

pub fn Village.year(self) -> Year { @earlier_broods.size + 1 }

pub fn Village.brood_of(self, year: Year) -> [Fish] {
  require year <= @year()

  if year == @year() { @summer.brood } else { @earlier_broods[year - 1] }
}

// `seen` is the summer that the keeper was looking at, which another tab may since have changed.
pub fn Village.play(edit self, move: Move, seen: Summer) {
  claim never panics

  // No move lands on a week, a brood or an offer that the keeper hadn't seen.
  claim if old @summer != seen { fails and identical(self, old self) }

  // A fish that's marked to keep stays so all summer, unless the keeper picks that very fish.
  claim every id, fish in old @summer.brood {
    if fish.plan == :keep and not move.may_unmark(id) { @summer.brood[id].plan == :keep }
  }

  if @summer != seen { fail Refusal.out_of_date }
  match move {
    :feed(food) => @summer.feed(food)
    :inspect(id) => @summer.inspect(id)
    :set_plan(id, plan) => @summer.set_plan(id, plan)
    // Choosing the plan that a fish already has takes it back.
    :toggle_plan(id, plan) =>
      @summer.set_plan(id, if @summer.brood[id].plan == plan { :undecided } else { plan })
    :offer_undecided => @summer.change_plans(:undecided, :offer)
    :withdraw_offers => @summer.change_plans(:offer, :undecided)
    :end_week => @summer.end_week(@year())
    :spawn(mother, father, seed) => @spawn(mother, father, seed)
  }
}

// Begins the next summer with the young of two of the keeper's six.
pub fn Village.spawn(edit self, mother: FishId, father: FishId, seed: Int) {
  spec grown = old @summer.brood
  claim never panics
  claim succeeds
    == (old @summer.is_over()
      and mother != father
      and grown[mother].is_home()
      and grown[father].is_home())
  claim if fails { identical(self, old self) }
  claim if succeeds { @earlier_broods == old @earlier_broods + [moved_out(grown)] }
  claim if succeeds { @summer.home_count() == brood_size }

  // The young are those of the two that were chosen, and so are the portraits of their parents.
  claim if succeeds {
    @summer == Summer.hatch(grown[mother].genes, grown[father].genes, Seeds(seed))
      and @mother == Parent { name: grown[mother].name, genes: grown[mother].genes }
      and @father == Parent { name: grown[father].name, genes: grown[father].genes }
  }

  if not @summer.is_over() { fail Refusal.too_young }
  (first, second) = (@summer.brood[mother], @summer.brood[father])
  if not first.is_home() or not second.is_home() { fail Refusal.given_away }
  if mother == father { fail Refusal.no_mate }
  @earlier_broods.push(moved_out(@summer.brood))
  @mother = Parent { name: first.name, genes: first.genes }
  @father = Parent { name: second.name, genes: second.genes }
  @summer = Summer.hatch(@mother.genes, @father.genes, Seeds(seed))
}

fn moved_out(brood: [Fish]) -> List<Fish> {
  claim are_same_fish(result, brood)
  claim every id, fish in brood {
    result[id] == Fish { ..fish, pond: if fish.is_home() { :millpond } else { fish.pond } }
  }

  claim result.count(fish => fish.pond == :millpond)
    == brood.count(fish => fish.is_home()) + brood.count(fish => fish.pond == :millpond)

  var moved = List<Fish>()
  for fish in brood {
    moved.push(if fish.is_home() { Fish { ..fish, pond: :millpond } } else { fish })
  }

  moved
}
