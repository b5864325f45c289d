// What anyone can see of a fish. A Look has no room for a hidden color, so code that is given only
// Looks, as the neighbors and the painter are, can't know one.

// The skin is a grid of patches, seen from above. Its rows run from the nose to the tail fin, which
// is the last row, and its columns run from one flank to the other.
pub const rows = 30
pub const columns = 10
pub const body_rows = rows - 1
pub const patch_count = rows * columns

pub type Patch = Int where 0 <= it < patch_count
pub type Shade = bronze | red | white
pub type Skin = List<Shade> where it.size == patch_count

// The length is the body's, in millimeters, and the tail is a percentage of that.
pub data Look { skin: Skin, length: Int, tail: Int }

pub fn Look.shade_at(self, row: Int, column: Int) -> Shade { @skin[row * columns + column] }

pub fn Look.count(self, shade: Shade) -> Int { @skin.count(other => other == shade) }

// Returns the percentages of red, white and bronze. They add up to 100, and a shade that shows at
// all is never rounded down to nothing.
pub fn Look.percentages(self) -> List<(Shade, Int)> {
  var shares = [Shade.red, Shade.white, Shade.bronze].map(shade => (shade, percent(@count(shade))))
  largest = [0, 1, 2].max_by(index => shares[index].1) else panic("there are three shades")
  shares[largest].1 += 100 - shares.sum(share => share.1)
  shares
}

fn percent(patches: Int) -> Int {
  if patches == 0 { 0 } else { max(1, (patches * 100 + patch_count / 2) / patch_count) }
}
