// All that a fish inherits, and how its dark pigment recedes to show the pattern beneath.
import random { Rng }
import ../noise
import ./calendar { Week, summers_end }
import ./look { Patch, Shade, Skin, columns, patch_count }
import ./pattern { Pattern }

part guarantees/true_colors

const slowest_pace = 100
const fastest_pace = 180
pub const shortest_tail = 50
pub const longest_tail = 110
const least_vigor = 8
const most_vigor = 11

// How far each may be from the average of a fish's parents'.
pub const pace_drift = 25
const tail_drift = 20
const vigor_drift = 1

// The fry are this many weeks old before the summer's first week.
const head_start = 2

// The slowest fish clears its deepest pigment just as the summer ends.
const deepest_pigment = slowest_pace * (summers_end + head_start)

// The depth of pigment that a fish loses each week.
pub type Pace = Int where slowest_pace <= it <= fastest_pace

// The grown tail, as a percentage of the body's length.
pub type Tail = Int where shortest_tail <= it <= longest_tail

// The millimeters that a fish grows in a week, on flakes and with room to spare.
pub type Vigor = Int where least_vigor <= it <= most_vigor

// `pigment_seed` decides where the pigment lies thinnest. It has nothing to do with the pattern.
pub data Genes { pattern: Pattern, pigment_seed: u16, pace: Pace, tail: Tail, vigor: Vigor }

pub fn Genes.repainted(self, pattern: Pattern) -> Genes { Genes { ..self, pattern } }

// The pigment is thinnest on the flanks, and lingers along the spine.
fn pigment_depth(seed: u16, patch: Patch) -> Int {
  claim 0 <= result <= deepest_pigment

  (row, column) = (F64(patch / columns), F64(patch % columns))
  height = 1.0 - (column - 4.5).abs() / 4.5
  clouds = noise.smooth(seed, row / 6.0, column / 5.0)
  (290.0 + 420.0 * height + 750.0 * clouds).to_int_clamped(0, deepest_pigment)
}

pub fn Genes.is_uncovered(self, patch: Patch, week: Week) -> Bool {
  pigment_depth(@pigment_seed, patch) <= @pace * (week + head_start)
}

fn Genes.shade(self, patch: Patch, week: Week) -> Shade {
  if @is_uncovered(patch, week) { @pattern.color(patch) } else { :bronze }
}

pub fn Genes.skin(self, week: Week) -> Skin {
  claim never panics
  claim every patch in 0..patch_count { result[patch] == @shade(patch, week) }

  List.filled_by(patch_count, patch => @shade(patch, week))
}

// The first week in which no bronze is left.
pub fn Genes.clearing_week(self) -> Week {
  for week in 1..summers_end {
    if not @skin(week).has(:bronze) { return week }
  }

  summers_end
}

// The parents of the first brood are middling, which leaves something to breed for.
pub fn Genes.wild(edit rng: Rng) -> Genes {
  Genes {
    pattern: Pattern { ..Pattern.wild(edit rng), spread: 1 },
    pigment_seed: u16.wrap(rng.next()),
    pace: rng.between(118, 130),
    tail: rng.between(70, 82),
    vigor: rng.between(9, 10),
  }
}

pub spec fn Genes.takes_after(self, mother: Genes, father: Genes) -> Bool {
  is_near_average(@pace, mother.pace, father.pace, 25)
    and is_near_average(@tail, mother.tail, father.tail, 20)
    and is_near_average(@vigor, mother.vigor, father.vigor, 1)
}

// Both sides are doubled, so that nothing is rounded.
spec fn is_near_average(young: Int, mother: Int, father: Int, within: Int) -> Bool {
  (2 * young - mother - father).abs() <= 2 * within
}

pub fn Genes.cross(mother: Genes, father: Genes, edit rng: Rng, edit color_rng: Rng) -> Genes {
  claim result.takes_after(mother, father)

  Genes {
    pattern: Pattern.cross(mother.pattern, father.pattern, edit color_rng),
    pigment_seed: u16.wrap(rng.next()),
    pace: blend(mother.pace, father.pace, pace_drift, edit rng).clamp(slowest_pace, fastest_pace),
    tail: blend(mother.tail, father.tail, tail_drift, edit rng).clamp(shortest_tail, longest_tail),
    vigor: blend(mother.vigor, father.vigor, vigor_drift, edit rng).clamp(least_vigor, most_vigor),
  }
}

// The average may end in a half, so both ends of the range are rounded toward it.
fn blend(mother: Int, father: Int, drift: Int, edit rng: Rng) -> Int {
  rng.between((mother + father + 1) / 2 - drift, (mother + father) / 2 + drift)
}
