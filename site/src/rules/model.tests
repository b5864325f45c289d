// A plain model of a summer. It takes each fish's skin and adult variety from the game, and works
// out all the rest with figures of its own, so don't make it share the game's helpers.
import json
import ../testing/keeper { marked }
import ../testing/samples { village_in }
import ./fish { Plan, Pond }
import ./genes { Genes }
import ./growth { Food }
import ./history { History }
import ./judging { Variety, judge }
import ./look { Look }
import ./neighbors { Neighbor }
import ./summer { FishId }
import ./village { Move, Village }

const rota: List<List<Neighbor>> = [
  [:bram, :pia], [:akane, :whitlock], [:pia, :akane], [:whitlock, :bram],
  [:bram, :pia], [:akane, :whitlock], [:pia, :akane], [:whitlock, :bram],
  [:bram, :pia], [:whitlock, :akane, :pia, :bram],
]

// These are Mrs. Akane's, Dr. Whitlock's, Little Pia's and Old Bram's.
const wish_list: List<List<Variety>> = [
  [:scarlet, :snow, :two_step, :ember],
  [:ember, :frost, :stepping_stones, :snow],
  [:scarlet, :red_cap, :frost, :scarlet],
  [:scarlet, :snow, :two_step, :ember],
]

data PlainFish {
  name: Text,
  genes: Genes,
  length: Int,
  pond: Pond = :home,
  plan: Plan = :undecided,
  seen_in: Int = 0,
  left_in: Int = 0,
  wished: Variety? = none,
}

data Model {
  fish: List<PlainFish>,
  year: Int,
  week: Int = 1,
  meal: Food? = none,
  eaten: List<Food> = [],
  contented: List<Neighbor> = [],
  slips: List<Slip> = [],
}

// A move that can be undone. For marks, it has just the fish that changed, and what they had been.
type Slip = fed | marked(List<(Int, Plan)>)

fn Model.can_reach(self, id: Int) -> Bool { @week <= 10 and @fish[id].pond == :home }

fn Model.allows(self, move: Move) -> Bool {
  match move {
    :feed(food) =>
      @week <= 10 and @meal is none and (food == :flakes or @eaten.count(it => it == food) < 3)
    :inspect(id) =>
      @can_reach(id) and (@fish[id].seen_in == @week or @fish.count(it => it.seen_in == @week) < 6)
    :set_plan(id, _) | :toggle_plan(id, _) => @can_reach(id)
    :offer_undecided | :withdraw_offers => @week <= 10
    :end_week => @meal is not none
      and (@week < 10 or @fish.count(it => it.pond == :home and it.plan != :offer) <= 6)
    :restore(_) => panic("the model undoes in its own way")
    :spawn(_, _, _) => panic("the model is of one summer")
  }
}

fn Model.play(edit self, move: Move) {
  marks = List.filled_by(40, id => (id, @fish[id].plan))
  @apply(move)
  changed = marks.filter(((id, plan)) => @fish[id].plan != plan)
  if not changed.is_empty() { @slips.push(:marked(changed)) }
  if move is :feed(_) { @slips.push(:fed) }
  if move is :end_week { @slips.clear() }
}

fn Model.undo(edit self) {
  match @slips.pop() else return {
    :fed => {
      @meal = none
      _ = @eaten.pop()
    }
    :marked(marks) => for (id, plan) in marks { @fish[id].plan = plan }
  }
}

fn Model.apply(edit self, move: Move) {
  match move {
    :feed(food) => {
      @meal = food
      @eaten.push(food)
    }
    :inspect(id) => @fish[id].seen_in = @week
    :set_plan(id, plan) => @fish[id].plan = plan
    :toggle_plan(id, plan) => @fish[id].plan = if @fish[id].plan == plan {
      :undecided
    } else {
      plan
    }
    :offer_undecided => @replan(:undecided, :offer)
    :withdraw_offers => @replan(:offer, :undecided)
    :end_week => @end_week()
    :restore(_) => panic("the model undoes in its own way")
    :spawn(_, _, _) => panic("the model is of one summer")
  }
}

fn Model.replan(edit self, from: Plan, to: Plan) {
  for edit fish in @fish {
    if fish.pond == :home and fish.plan == from { fish.plan = to }
  }
}

fn Model.end_week(edit self) {
  @give_away()
  @replan(:offer, :undecided)
  @grow(@meal else panic("they've been fed"))
  @meal = none
  @week += 1
}

// The fish with the lowest rank is taken first.
fn rank(fish: PlainFish, neighbor: Neighbor, week: Int) -> (Int, Int, Text) {
  skin = fish.genes.skin(week)
  appeal = match neighbor {
    :akane => skin.count(shade => shade == :red)
    :whitlock => skin.count(shade => shade == :white)
    :pia => fish.genes.tail * (45 + 5 * week) / 100
    :bram => fish.length
  }

  (-appeal, skin.count(shade => shade == :bronze), fish.name)
}

fn Model.give_away(edit self) {
  var turns = if @week == 10 { 40 } else { 6 }
  for neighbor in rota[@week - 1] {
    if not @contented.has(neighbor) and @give(neighbor, wish_list[@year - 1][Int(neighbor)]) {
      @contented.push(neighbor)
      turns -= 1
    }
  }

  for turn in 0..turns {
    _ = @give(rota[@week - 1][turn % rota[@week - 1].size], none)
  }
}

fn Model.give(edit self, neighbor: Neighbor, wished: Variety?) -> Bool {
  if @fish.count(it => it.pond == :home) == 6 { return false }
  offered = List.filled_by(40, id => id).filter(id => @fish[id].plan == :offer)
  suitable = offered.filter(id => wished is none or has_turned_out(@fish[id], @week) == wished)
  chosen = suitable.min_by(id => rank(@fish[id], neighbor, @week)) else return false
  @fish[chosen] = PlainFish {
    ..@fish[chosen],
    pond: :neighbor(neighbor),
    plan: :undecided,
    left_in: @week,
    wished,
  }

  true
}

fn has_turned_out(fish: PlainFish, week: Int) -> Variety? {
  if fish.genes.skin(week).count(shade => shade == :bronze) > 0 { return none }
  judge(Look { skin: fish.genes.skin(11), length: 0, tail: 0 }).variety
}

fn Model.grow(edit self, food: Food) {
  (richness, waste) = match food {
    :flakes => (100, 100)
    :bloodworms => (140, 125)
    :duckweed => (80, 70)
  }

  needed = @fish.filter(it => it.pond == :home).sum(it => it.length * it.length)
  fullness = max(100, needed * waste / 153_600)
  for edit fish in @fish {
    rate = if fish.pond == :home { richness * 10_000 / (fullness * fullness) } else { 100 }
    fish.length += (fish.genes.vigor * rate + 50) / 100
  }
}

fn play_both(edit village: Village, edit history: History, edit model: Model, move: Move) {
  seen = copy village.summer
  if model.allows(move) {
    model.play(move)
    expect village.play(move, seen) succeeds
    history.note(move, seen, village.summer)
  } else {
    expect village.play(move, seen) fails _
  }

  compare(village, history, model)
}

fn undo_both(edit village: Village, edit history: History, edit model: Model) {
  model.undo()
  if history.latest() is some(step) {
    seen = copy village.summer
    village.play(:restore(step.before), seen)
    history.note(:restore(step.before), seen, village.summer)
  }

  compare(village, history, model)
}

fn compare(village: Village, history: History, model: Model) {
  expect (history.latest() is none) == model.slips.is_empty()
  expect village.summer.meals == model.eaten
  expect (village.summer.week, village.summer.meal()) == (model.week, model.meal)
  for id, fish in village.summer.brood {
    plain = model.fish[id]
    expect (fish.length, fish.pond, fish.plan) == (plain.length, plain.pond, plain.plan)
    expect (fish.inspection?.week else 0) == plain.seen_in
      and (fish.given_in else 0) == plain.left_in
    expect fish.granted_wish == plain.wished
  }
}

// Some chores take a run of fish, so that the limits of six are often met.
type Run = Int where 1 <= it <= 8

type Chore =
  | feed(Food)
  | inspect(FishId, Run)
  | mark(FishId, Run, Plan)
  | toggle(FishId, Run, Plan)
  | offer_rest
  | take_back

// Each chore may be followed by a few presses of Undo.
type Undos = Int where 1 <= it <= 3
type Chores = List<(Chore, Undos?)> where it.size <= 5

fn moves_for(chore: Chore) -> List<Move> {
  match chore {
    :feed(food) => [:feed(food)]
    :inspect(id, run) => List.filled_by(run, i => Move.inspect((id + i) % 40))
    :mark(id, run, plan) => List.filled_by(run, i => Move.set_plan((id + i) % 40, plan))
    :toggle(id, run, plan) => List.filled_by(run, i => Move.toggle_plan((id + i) % 40, plan))
    :offer_rest => [:offer_undecided]
    :take_back => [:withdraw_offers]
  }
}

type EarlyYear = Int where 1 <= it <= 4

fn model_of(village: Village, year: EarlyYear) -> Model {
  brood = village.summer.brood
  Model {
    fish: brood.map(it => PlainFish { name: it.name, genes: it.genes, length: it.length }),
    year,
  }
}

// There are more rounds than weeks, so that a last week can be refused, and moves tried after it.
test "a summer agrees with a plain model, and can be saved and read back in any week" (
  seed: u8,
  year: EarlyYear,
  rounds: [Chores; 14],
) {
  set_time_limit(180s)
  var village = village_in(Village(seed).summer, year), model = model_of(village, year)
  var history = History(:hatched_or_loaded)
  for chores in rounds {
    for (chore, undos) in chores {
      for move in moves_for(chore) { play_both(edit village, edit history, edit model, move) }
      for _ in 0..(undos else 0) { undo_both(edit village, edit history, edit model) }
    }

    for move in [Move.feed(:flakes), Move.end_week] {
      play_both(edit village, edit history, edit model, move)
    }

    expect json.decode<Village>(json.encode(village)) == village
  }
}

// Generated summers give most of their fish away before they're clear.
test "summers in which the fish are offered late agree with the model, and grant many wishes" {
  set_time_limit(120s)
  year = each(1..5)
  var granted = 0
  for seed in 0..4 {
    var village = village_in(Village(seed).summer, year), model = model_of(village, year)
    var history = History(:hatched_or_loaded)
    for week in 1..=10 {
      if week >= 7 {
        play_both(edit village, edit history, edit model, :offer_undecided)
      }

      for move in [Move.feed(:flakes), Move.end_week] {
        play_both(edit village, edit history, edit model, move)
      }
    }

    granted += model.contented.size
  }

  expect granted >= 8
}
