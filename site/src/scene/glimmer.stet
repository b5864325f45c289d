// The net of light that ripples throw on a pond's bed, as a tile that repeats without a seam.
import math { tau }
import ../noise { ease, scatter, whole }
import ./point { Point }

pub const size = 192
const cells = 5

pub fn pixels() -> List<u8> {
  var tile = List<u8>()
  for at in 0..size * size {
    light = brightness(F64(at % size) / F64(size), F64(at / size) / F64(size))
    tile.extend([215, 255, 230, u8((255.0 * light).to_int_clamped(0, 255))])
  }

  tile
}

// The light gathers along wavy lines, halfway between scattered points.
fn brightness(x: F64, y: F64) -> F64 {
  here = Point(x * F64(cells) + wobble(y, x), y * F64(cells) + wobble(x, y))
  var nearest = 9.0, second = 9.0
  for i in 0..9 {
    (column, row) = (whole(here.x) + i % 3 - 1, whole(here.y) + i / 3 - 1)
    (a, b) = (column.floor_mod(cells), row.floor_mod(cells))
    distance = here.distance_to(Point(F64(column) + scatter(1, a, b), F64(row) + scatter(2, a, b)))
    second = min(second, max(nearest, distance))
    nearest = min(nearest, distance)
  }

  (1.0 - ease((second - nearest) / 0.3)).pow(2.0) * (0.2 + nearest)
}

fn wobble(along: F64, across: F64) -> F64 {
  0.16 * (3.0 * tau * along).sin() + 0.08 * (tau * (5.0 * along + 2.0 * across)).sin()
}
