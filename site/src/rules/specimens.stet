// A model fish of each variety, for the guide.
import ./judging { Variety, judge }
import ./look { Look, patch_count }
import ./pattern { Blotch, Pattern }

// The radius of each blotch, from the head to the tail.
table radii(variety: Variety) -> [i8; 4] {
  :red_cap         => [10, -9, -9, -9]
  :stepping_stones => [10, 11, 10, -9]
  :two_step        => [17, -9, 20, -9]
  :sarasa          => [-9, 17, 17, 14]
  :ember           => [-9, 30, 30, 30]
  :frost           => [-9, -9, 8, -9]
  :scarlet         => [40, 40, 40, 40]
  :snow            => [-9, -9, -9, -9]
}

pub fn model_pattern(variety: Variety) -> Pattern {
  blotches =
    List.filled_by(4, i => Blotch { along: i8(13 + 29 * i), across: 0, radius: radii(variety)[i] })
  Pattern { blotches, spread: 0, seed: 3 }
}

pub fn specimen(variety: Variety) -> Look {
  pattern = model_pattern(variety)
  Look { skin: List.filled_by(patch_count, patch => pattern.color(patch)), length: 150, tail: 90 }
}

expect Variety.all.all(variety => judge(specimen(variety)).variety == variety)
