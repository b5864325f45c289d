// The hidden map of red and white that a fish hatches with.
import random { Rng }
import ../noise
import ./look { Patch, Shade, body_rows, columns }

const blotch_count = 4

// A round patch of red. Each measure is in hundredths of the body's length.
pub data Blotch { along: i8, across: i8, radius: i8 }

// `spread` widens or shrinks every blotch, and `seed` frays their edges.
pub data Pattern { blotches: List<Blotch>, spread: i8, seed: u16 }
  where blotches.size == blotch_count

pub fn Pattern.color(self, patch: Patch) -> Shade {
  claim result != :bronze

  if @redness(patch) > 0.0 { :red } else { :white }
}

// How far inside its nearest blotch a patch is. It's negative outside them all.
fn Pattern.redness(self, patch: Patch) -> F64 {
  along = F64(patch / columns) * 100.0 / F64(body_rows)
  across = (F64(patch % columns) - 4.5) * 2.6
  var depth = -100.0
  for blotch in @blotches {
    distance = (along - F64(blotch.along)).hypot(across - F64(blotch.across))
    depth = max(depth, F64(blotch.radius) - distance)
  }

  fraying = noise.smooth(@seed, (along + across) / 10.0, (along - across) / 10.0) - 0.5
  depth + F64(@spread) + 9.0 * fraying
}

pub fn Pattern.wild(edit rng: Rng) -> Pattern {
  blotches = List.filled_by(blotch_count, place => wild_blotch(place, edit rng))
  Pattern { blotches, spread: wild_spread(edit rng), seed: u16.wrap(rng.next()) }
}

// Each part of a pattern comes from one parent or the other, or else is new.
pub fn Pattern.cross(mother: Pattern, father: Pattern, edit rng: Rng) -> Pattern {
  blotches = List.filled_by(blotch_count, place => {
    choices = [mother.blotches[place], father.blotches[place], wild_blotch(place, edit rng)]
    choices[rng.below(choices.size)]
  })

  spread = match rng.below(7) {
    0 => mother.spread
    1 => father.spread
    else => wild_spread(edit rng)
  }

  Pattern { blotches, spread, seed: u16.wrap(rng.next()) }
}

// The first blotch's place is the head, and the last one's is the root of the tail.
fn wild_blotch(place: Int, edit rng: Rng) -> Blotch {
  Blotch {
    along: i8(10 + 28 * place + rng.between(-7, 7)),
    across: i8(rng.between(-9, 9)),
    radius: i8(if rng.chance(0.25) { -6 } else { rng.between(6, 17) }),
  }
}

// Most comets turn out nearly all red or nearly all white, so a good pattern is a find.
fn wild_spread(edit rng: Rng) -> i8 {
  i8(if rng.chance(0.6) { rng.between(9, 20) } else { rng.between(-14, -6) })
}
