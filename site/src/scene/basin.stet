// The shape of a pond, which is a rounded box around the origin.
import ./point { Point }

const area = 480_000.0
const bank_width = 30.0

// The size of the whole scene, with its banks.
pub data Basin { width: F64, height: F64 }

// A pond holds as much water on a phone as on a wide screen.
pub fn Basin.new(aspect: F64) -> Basin {
  Basin { width: (area * aspect).sqrt(), height: (area / aspect).sqrt() }
}

// This is 0 in the middle of the pond, and 1 at the water's edge.
pub fn Basin.outness(self, point: Point) -> F64 {
  (x, y) = (point.x / (@width / 2.0 - bank_width), point.y / (@height / 2.0 - bank_width))
  (x * x * x * x + y * y * y * y).sqrt().sqrt()
}

// An angle of an eighth of a turn is a corner, whatever the pond's shape.
pub fn Basin.point_at(self, angle: F64, outness: F64) -> Point {
  toward = Point(angle.cos() * @width, angle.sin() * @height)
  scale = outness / @outness(toward)
  Point(toward.x * scale, toward.y * scale)
}

pub fn Basin.confine(self, point: Point, outness: F64) -> Point {
  excess = max(1.0, @outness(point) / outness)
  Point(point.x / excess, point.y / excess)
}
