import ../testing/keeper { shade_of }
import ../testing/samples { some_genes }

// The shade of the pixel in the middle of a patch.
fn painted_shade(pixels: [u8], row: Int, column: Int) -> Shade? {
  along = (F64(row) + 0.5) / 29.0
  y = 48.0 + (F64(column) - 4.5) / 5.0 * half_width(along) * 288.0
  at = 4 * (whole(y) * 288 + whole(along * 288.0))
  shade_of(pixels[at], pixels[at + 1], pixels[at + 2])
}

test "a stretch of patches that share a shade is painted in that shade" {
  look = Look { skin: some_genes(each(0..4)).skin(each(1, 5, 11)), length: 100, tail: 80 }
  pixels = Mold().paint(look)
  var checked = 0
  for row in 2..26 {
    for column in 1..9 {
      shade = look.shade_at(row, column)
      around = List.filled_by(9, i => look.shade_at(row - 1 + i / 3, column - 1 + i % 3))
      if around.any(other => other != shade) { continue }
      expect painted_shade(pixels, row, column) == shade
      checked += 1
    }
  }

  expect checked >= 30
}

// The first color to show is often one patch, at the very edge of a flank.
test "every patch of the body shows in its own place, even with bronze all round it" {
  (first_row, first_column, color) = (each(0..3), each(0..3), each(Shade.red, Shade.white))
  skin = List.filled_by(300, patch => {
    if patch / 10 % 3 == first_row and patch % 10 % 3 == first_column { color } else { :bronze }
  })

  pixels = Mold().paint(Look { skin, length: 100, tail: 80 })
  for patch in 0..290 {
    expect painted_shade(pixels, patch / 10, patch % 10) == skin[patch]
  }
}
