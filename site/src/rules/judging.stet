// What a grown fish is worth at the autumn show, out of 100.
import ./genes { longest_tail, shortest_tail }
import ./look { Look, columns, patch_count }

const head_rows = 9

// Anything smaller is a fleck, and isn't counted as a marking.
const smallest_marking = 8

pub table Variety | label: Str        | points: Int | description: Str {
  red_cap         | "Red cap"         | 50          | "White, with one red marking, on the head"
  stepping_stones | "Stepping stones" | 45          | "Three or more red markings, and 20 to 75% red"
  two_step        | "Two-step"        | 38          | "Two red markings, and 20 to 75% red"
  sarasa          | "Sarasa"          | 30          | "One sweeping marking, and 20 to 75% red"
  ember           | "Ember"           | 15          | "Mostly red"
  frost           | "Frost"           | 15          | "Mostly white"
  scarlet         | "Scarlet"         | 5           | "All red, or nearly"
  snow            | "Snow"            | 5           | "All white, or nearly"
}

pub data Card { variety: Variety, size_points: Int, tail_points: Int }

pub fn Card.total(self) -> Int { @variety.points + @size_points + @tail_points }

pub fn judge(adult: Look) -> Card {
  claim 0 <= result.total() <= 100

  Card {
    variety: variety_of(adult),
    size_points: (adult.length.clamp(100, 160) - 100) / 2,
    tail_points: (adult.tail.clamp(shortest_tail, longest_tail) - shortest_tail) / 3,
  }
}

// A fish has no variety to go by until it's clear, since any bronze could hide a marking.
pub fn clear_variety(look: Look) -> Variety? {
  claim never panics
  claim terminates
  claim (result is none) == look.skin.has(:bronze)
  claim if result is some(variety) { variety == judge(look).variety }

  if look.skin.has(:bronze) { none } else { variety_of(look) }
}

fn variety_of(adult: Look) -> Variety {
  markings = red_islands(adult).filter(island => island.size >= smallest_marking)
  is_on_head = markings.all(marking => marking.all(patch => patch / columns < head_rows))
  (_, percent_red) = adult.percentages()[0]
  classify(markings.size, percent_red, is_on_head)
}

table classify(markings: Int, percent_red: Int, is_on_head: Bool) -> Variety {
  0 | _       | _    => :snow
  1 | _       | true => :red_cap
  1 | 20..=75 | _    => :sarasa
  2 | 20..=75 | _    => :two_step
  _ | 20..=75 | _    => :stepping_stones
  _ | 0..=19  | _    => :frost
  _ | 76..=94 | _    => :ember
  _ | _       | _    => :scarlet
}

// Returns each group of red patches that join one another along their edges.
fn red_islands(look: Look) -> List<List<Int>> {
  var is_unclaimed = look.skin.map(shade => shade == :red)
  var islands = List<List<Int>>()
  for patch in 0..patch_count {
    if is_unclaimed[patch] { islands.push(flood(patch, edit is_unclaimed)) }
  }

  islands
}

fn flood(start: Int, edit is_unclaimed: [Bool]) -> List<Int> {
  var island = List<Int>()
  var shore: List<Int> = [start]
  while shore.pop() is some(patch) {
    decreases (is_unclaimed.count(is_free => is_free), shore.size)

    if is_unclaimed.get(patch) != true { continue }
    is_unclaimed[patch] = false
    island.push(patch)
    shore.extend([patch - columns, patch + columns])
    if patch % columns > 0 { shore.push(patch - 1) }
    if patch % columns < columns - 1 { shore.push(patch + 1) }
  }

  island
}
