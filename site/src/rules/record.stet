// What each finished summer came to.
import ./calendar { Year }
import ./fish { Fish, is_granted }
import ./neighbors { Neighbor }
import ./reckoning { Reckoning }

pub const points_a_wish = 15

// `points` is for the keeper's six, and `wishes` is how many were granted.
pub data Tally { year: Year, points: Int, wishes: Int, total: Int }

pub fn Tally.new(year: Year, brood: [Fish]) -> Tally {
  claim result.year == year and result.total == result.points + 15 * result.wishes
  claim result.wishes == Neighbor.all.count(neighbor => is_granted(brood, neighbor))

  // Only the six are judged, since the record may have hundreds of summers.
  points = Reckoning(brood.filter(fish => fish.pond is not :neighbor(_))).score()
  wishes = Neighbor.all.count(neighbor => is_granted(brood, neighbor))
  Tally { year, points, wishes, total: points + points_a_wish * wishes }
}
