// What each finished summer came to.
import fields
import ./calendar { Year }
import ./fish { Fish, is_granted }
import ./neighbors { Neighbor }
import ./reckoning { Reckoning }
import ./village { Village }

pub const points_a_wish = 15

// `points` is for the keeper's six, and `wishes` is how many were granted.
pub data Tally { year: Year, points: Int, wishes: Int, wish_points: Int, total: Int }
pub Tally is fields.Fields

pub fn Tally.new(year: Year, brood: [Fish]) -> Tally {
  claim result.year == year and result.total == result.points + 15 * result.wishes
  claim result.wish_points == 15 * result.wishes
  claim result.wishes == Neighbor.all.count(neighbor => is_granted(brood, neighbor))

  // Only the six are judged, since the record may have hundreds of summers.
  points = Reckoning(brood.filter(fish => fish.was_kept())).score()
  wishes = Neighbor.all.count(neighbor => is_granted(brood, neighbor))
  wish_points = points_a_wish * wishes
  Tally { year, points, wishes, wish_points, total: points + wish_points }
}

pub fn tallies(village: Village) -> List<Tally> {
  claim result.size == village.earlier_broods.size + if village.summer.is_over() { 1 } else { 0 }
  claim every past, tally in result { tally.year == past + 1 }

  finished = if village.summer.is_over() { village.year() } else { village.year() - 1 }
  List.filled_by(finished, past => Tally(past + 1, village.brood_of(past + 1)))
}

// The place of the best total, which is the earliest in a tie.
pub fn find_best(record: [Tally]) -> Int? {
  claim (result is none) == record.is_empty()
  claim if result is some(best) {
    0 <= best < record.size and every place, tally in record {
      if place < best {
        tally.total < record[best].total
      } else {
        tally.total <= record[best].total
      }
    }
  }

  most = try record.map(tally => tally.total).max()
  record.find_where(tally => tally.total == most)
}
