fn stocked(count: Size, size: F64, aspect: F64 = 2.0) -> Water {
  var water = Water()
  water.basin = Basin(aspect)
  water.stock(Map.of(List.filled_by(count, id => id), id => (id, size)))
  water
}

fn run(edit water: Water, seconds: Int, held: Int? = none) {
  for _ in 0..20 * seconds { water.advance(0.05, held) }
}

test "fish stay in the water, and don't get stuck at its edge" {
  var water = stocked(8, each(50.0, 120.0), aspect: each(0.9, 2.6))
  run(edit water, 60)
  before = copy water.swimmers
  run(edit water, 3)
  for i, swimmer in water.swimmers {
    expect water.basin.outness(swimmer.pose.center) < 1.0
    expect swimmer.pose.center.distance_to(before[i].pose.center) > 10.0
  }
}

test "the food is all eaten" {
  var water = stocked(6, each(50.0, 120.0))
  water.scatter_food()
  expect water.crumbs.size == 18
  run(edit water, 40)
  expect water.crumbs.is_empty()
}

test "restocking takes out only the fish that left, and the others stay where they were" {
  var water = stocked(3, 50.0)
  place = water.swimmers[2].pose.center
  water.stock(Map.of([0, 2], id => (id, 60.0)))
  expect water.swimmers.map(swimmer => (swimmer.id, swimmer.pose.size)) == [(0, 60.0), (2, 60.0)]
  expect water.swimmer_at(place) == 2 and water.ripples.size == 1
  expect water.swimmer_at(Point(900.0, 900.0)) is none
}

test "a fish that's held stays under the pointer" {
  var water = stocked(5, 50.0)
  place = water.swimmers[3].pose.center
  run(edit water, 10, held: 3)
  expect water.swimmers[3].pose.center.distance_to(place) < 10.0
}

test "a click goes to the fish that's named, even if another has swum closer" {
  var water = stocked(2, 50.0)
  water.swimmers[0].pose.center = Point(0.0, 0.0)
  water.swimmers[1].pose.center = Point(20.0, 0.0)
  expect water.swimmer_at(Point(15.0, 0.0)) == 1
  expect water.swimmer_at(Point(15.0, 0.0), favored: 0) == 0
  expect water.swimmer_at(Point(55.0, 0.0), favored: 0) == 1
}

test "a darting fish that's pointed at by its tail is still the one that a click finds" {
  var water = stocked(1, 50.0)
  water.swimmers[0].speed = 110.0
  pose = water.swimmers[0].pose
  tail = pose.center.moved(pose.heading, -35.0)
  expect water.swimmer_at(tail) == 0
  run(edit water, 1, held: 0)
  expect water.swimmer_at(tail, favored: 0) == 0
}

test "wherever a fish is pointed at, and however long the wait, a click there finds that fish" (
  id: u8,
  angle: u8,
  distance: u8,
  is_feeding: Bool,
  wait: u8,
) {
  var water = stocked(12, 50.0)
  if is_feeding { water.scatter_food() }
  run(edit water, 1)
  point = water.swimmers[id % 12].pose.center.moved(F64(angle), F64(distance % 44))
  named = water.swimmer_at(point)
  run(edit water, wait % 4, held: named)
  expect named is not none and water.swimmer_at(point, favored: named) == named
}
