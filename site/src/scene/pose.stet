import ./point { Point }

// `stroke` is the phase of the tail's beat, and `bend` is how far the body is curled into a turn.
pub data Pose { center: Point, heading: F64, size: F64, stroke: F64 = 0.0, bend: F64 = 0.0 }

// A wave runs down the fish, and grows as it goes. `along` runs on past 1 into the tail.
pub fn Pose.angle_at(self, along: F64) -> F64 {
  (0.04 + 0.24 * along) * (@stroke - 3.6 * along).sin() - @bend * (along - 0.3)
}
