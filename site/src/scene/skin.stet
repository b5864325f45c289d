// Paints a fish's body, straight and from above, with its nose to the left. It's given only a Look.
import ../noise { ease, mix, scatter, whole }
import ../rules/look { Look, Shade, body_rows, columns }

pub const width = 288
pub const height = 96

pub data Color { red: F64, green: F64, blue: F64 }

pub table color_of(shade: Shade) -> Color {
  :bronze => Color { red: 150.0, green: 112.0, blue: 48.0 }
  :red    => Color { red: 228.0, green: 56.0, blue: 20.0 }
  :white  => Color { red: 247.0, green: 241.0, blue: 230.0 }
}

// Half of the body's width, where `along` is 0 at the nose and 1 at the root of the tail.
pub fn half_width(along: F64) -> F64 {
  shoulder = 0.36
  if along > shoulder { return mix(0.15, 0.032, ease((along - shoulder) / 0.68)) }
  ahead = 1.0 - along / shoulder
  0.15 * (1.0 - ahead * ahead).pow(0.52)
}

// What one pixel has in common in every fish: its place in the grid of patches, and its lighting.
data Texel { row: F64, column: F64, light: F64, gleam: F64, opacity: F64 }

// Working out the lighting is slow, so it's done once, and each fish is cast from the result.
pub type Mold { texels: List<Texel> }

pub fn Mold.new() -> Mold {
  Mold { texels: List.filled_by(width * height, at => texel(at % width, at / width)) }
}

fn texel(x: Int, y: Int) -> Texel {
  along = (F64(x) + 0.5) / F64(width)
  offset = (F64(y - height / 2) + 0.5) / F64(width)
  reach = half_width(along)
  across = (offset / reach).clamp(-1.0, 1.0)
  roundness = (1.0 - across * across).sqrt()
  (row, column) = (along * F64(body_rows) - 0.5, (across + 1.0) * F64(columns) / 2.0 - 0.5)

  // The head has no scales. Behind the gills, the edge of a color follows the scales' edges.
  behind_gills = along - 0.2 - 0.06 * across * across
  scaliness = ease(behind_gills / 0.04)
  scale = scale_at(row, column)
  glitter = scatter(1, whole(scale.row), whole(scale.column * 2.0))
  relief = 0.06 * glitter - 0.16 * ease((scale.rim - 0.6) / 0.4)
  gill_line = 0.16 * across.abs() * (1.0 - ease(behind_gills.abs() / 0.012))
  Texel {
    row: mix(row, scale.row, 0.7 * scaliness).clamp(0.0, F64(body_rows) - 1.001),
    column: mix(column, scale.column, 0.7 * scaliness).clamp(0.0, F64(columns) - 1.001),
    light: 0.6 + 0.39 * roundness + relief * scaliness - gill_line,
    gleam: roundness.pow(10.0) * (0.09 + 0.14 * scaliness * glitter * (1.2 - scale.rim)),
    opacity: ease((reach - offset.abs()) * F64(width) / 2.0) * ease((1.0 - along) / 0.04),
  }
}

// `rim` is 0 at the scale's center and 1 at its edge.
data Scale { row: F64, column: F64, rim: F64 }

// Scales lie in staggered rows, and each overlaps those behind it, as roof tiles do.
fn scale_at(row: F64, column: F64) -> Scale {
  ahead = nearest_in_row(row.floor(), row, column)
  if ahead.rim <= 1.0 { ahead } else { nearest_in_row(row.floor() + 1.0, row, column) }
}

fn nearest_in_row(scale_row: F64, row: F64, column: F64) -> Scale {
  stagger = F64(whole(scale_row).floor_mod(2)) / 2.0
  center = (column - stagger).round() + stagger
  Scale { row: scale_row, column: center, rim: (row - scale_row).hypot(column - center) / 0.72 }
}

// Returns the red, green, blue and opacity of each pixel.
pub fn Mold.paint(self, look: Look) -> List<u8> {
  var pixels = List.filled(4 * @texels.size, u8(0))
  for at, texel in @texels {
    if texel.opacity == 0.0 { continue }
    color = color_at(look, texel.row, texel.column)
    pixels[4 * at] = byte(mix(color.red * texel.light, 255.0, texel.gleam))
    pixels[4 * at + 1] = byte(mix(color.green * texel.light, 240.0, texel.gleam))
    pixels[4 * at + 2] = byte(mix(color.blue * texel.light, 190.0, texel.gleam))
    pixels[4 * at + 3] = byte(255.0 * texel.opacity)
  }

  pixels
}

fn byte(level: F64) -> u8 { u8(level.to_int_clamped(0, 255)) }

// Blends the four nearest patches. Cubing each shade's share keeps the edges crisp but rounded.
fn color_at(look: Look, row: F64, column: F64) -> Color {
  (top, left) = (whole(row), whole(column))
  (down, right) = (row - F64(top), column - F64(left))
  var shares = [0.0; 3]
  shares[Int(look.shade_at(top, left))] += (1.0 - down) * (1.0 - right)
  shares[Int(look.shade_at(top, left + 1))] += (1.0 - down) * right
  shares[Int(look.shade_at(top + 1, left))] += down * (1.0 - right)
  shares[Int(look.shade_at(top + 1, left + 1))] += down * right

  var red = 0.0, green = 0.0, blue = 0.0, total = 0.0
  for shade in Shade.all {
    share = shares[Int(shade)]
    (weight, color) = (share * share * share, color_of(shade))
    red += weight * color.red
    green += weight * color.green
    blue += weight * color.blue
    total += weight
  }

  Color { red: red / total, green: green / total, blue: blue / total }
}
