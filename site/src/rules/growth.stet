// How food and crowding decide a week's growth.
import ./calendar { Week }

pub const room_for_adults = 6
const large_adult_length = 160
const pond_room = room_for_adults * large_adult_length * large_adult_length

// These are in millimeters. It's proved that hatching and growing keep within them.
const shortest_fry = 43
const longest_fry = 59
const largest_gain = 15

pub fn is_possible_length(length: Int, week: Week) -> Bool {
  shortest_fry <= length <= longest_fry + largest_gain * (week - 1)
}

// Richness and waste are percentages of those of flakes. A tin lasts for a week.
pub table Food | label: Str   | richness: Size | waste: Size | tins: Size {
  flakes       | "Flakes"     | 100            | 100         | 10
  bloodworms   | "Bloodworms" | 140            | 125         | 3
  duckweed     | "Duckweed"   | 80             | 70          | 3
}

// How full a pond is, as a percentage. A fish needs room by the square of its length.
pub fn crowding(lengths: [Int], food: Food) -> Int {
  // These are far past any real pond, and keep the squares and their sum from overflowing.
  proved require lengths.size <= 1000 and every length in lengths { 0 <= length <= 1000 }

  lengths.sum(length => length * length) * food.waste / pond_room
}

// The week's growth, as a percentage of what flakes give in a roomy pond.
pub fn growth_rate(crowding: Int, food: Food) -> u8 {
  claim if crowding <= 100 { result == food.richness } else { result < food.richness }

  if crowding <= 100 {
    u8(food.richness)
  } else {
    u8(food.richness * 100 * 100 / crowding / crowding)
  }
}

// The millimeters that a fish gains, to the nearest one.
pub fn gain(vigor: u8, rate: u8) -> Int { (Int(vigor) * rate + 50) / 100 }

expect crowding([], :flakes) == 0
expect crowding([160; 6], :flakes) == 100
expect crowding([80; 24], :bloodworms) == 125
expect crowding([80; 48], :duckweed) == 140
expect growth_rate(125, :flakes) == 64
expect growth_rate(200, :bloodworms) == 35
expect gain(9, 64) == 6 and gain(11, 140) == 15
