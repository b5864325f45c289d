import ../rules/genes { some_genes }

// Names a pixel's color as a person would. Water has no shade.
pub fn shade_of(red: Int, green: Int, blue: Int) -> Shade? {
  if red <= green { return none }
  if blue > 130 { :white } else if red > 2 * green { :red } else { :bronze }
}

test "a stretch of patches that share a shade is painted in that shade" {
  look = Look { skin: some_genes(each(0..4)).skin(each(1, 5, 11)), length: 100, tail: 80 }
  pixels = Mold().paint(look)
  var checked = 0
  for row in 2..26 {
    for column in 1..9 {
      shade = look.shade_at(row, column)
      around = List.filled_by(9, i => look.shade_at(row - 1 + i / 3, column - 1 + i % 3))
      if around.any(other => other != shade) { continue }
      along = (F64(row) + 0.5) / 29.0
      y = 48.0 + (F64(column) - 4.5) / 5.0 * half_width(along) * 288.0
      at = 4 * (whole(y) * 288 + whole(along * 288.0))
      expect shade_of(pixels[at], pixels[at + 1], pixels[at + 2]) == shade
      checked += 1
    }
  }

  expect checked >= 30
}
