// Irregularity that is the same every time, for patterns and for scenery.

// Returns a number from 0 to 1 that looks unrelated to those of nearby arguments.
pub fn scatter(seed: Int, x: Int, y: Int) -> F64 {
  var bits = u32.wrap(seed) *% 0x9e3779b1 +% u32.wrap(x) *% 0x85ebca6b +% u32.wrap(y) *% 0xc2b2ae35
  bits = (bits ^ (bits >> 15)) *% 0x2c1b3c6d
  bits = (bits ^ (bits >> 12)) *% 0x297a2d39
  F64(bits >> 8) / 16_777_216.0
}

// Returns a number from 0 to 1 that changes gently, with hills about one unit apart.
pub fn smooth(seed: Int, x: F64, y: F64) -> F64 {
  (left, top) = (whole(x), whole(y))
  (across, down) = (ease(x - F64(left)), ease(y - F64(top)))
  upper = mix(scatter(seed, left, top), scatter(seed, left + 1, top), across)
  lower = mix(scatter(seed, left, top + 1), scatter(seed, left + 1, top + 1), across)
  mix(upper, lower, down)
}

pub fn mix(from: F64, to: F64, share: F64) -> F64 { from + (to - from) * share }

// An S-shaped curve from 0 to 1, which is flat outside that range.
pub fn ease(x: F64) -> F64 {
  share = x.clamp(0.0, 1.0)
  share * share * (3.0 - 2.0 * share)
}

// The cell of the grid that a coordinate is in. The grid is far larger than anything drawn on it.
pub fn whole(x: F64) -> Int { x.floor().to_int_clamped(-1_000_000, 1_000_000) }
