// What moves in a pond. None of it affects the rules.
import math { tau }
import random { Rng }
import ../noise { ease, mix }
import ./basin { Basin }
import ./point { Point }
import ./pose { Pose }

pub const ripple_seconds = 2.0
const shallows = 0.9

pub data Swimmer { id: Int, pose: Pose, speed: F64 = 30.0 }
pub data Ripple { at: Point, age: F64 = 0.0 }

pub type Water {
  pub basin: Basin = Basin(2.0),
  pub readonly swimmers: List<Swimmer> = [],
  pub readonly crumbs: List<Point> = [],
  pub readonly ripples: List<Ripple> = [],
  pub readonly time: F64 = 0.0,
  rng: Rng,
}

pub fn Water.new() -> Water { Water { rng: random.new(1) } }

// Makes the swimmers match these sizes, which are by id. One that leaves does so with a splash.
pub fn Water.stock(edit self, sizes: Map<Int, F64>) {
  for edit swimmer in @swimmers {
    if sizes.get(swimmer.id) is some(size) {
      swimmer.pose.size = size
    } else {
      @ripples.push(Ripple { at: swimmer.pose.center })
    }
  }

  @swimmers.retain(swimmer => sizes.has(swimmer.id))
  for id, size in sizes {
    if @swimmers.any(swimmer => swimmer.id == id) { continue }
    center = @somewhere(0.8)
    heading = @rng.float() * tau
    @swimmers.push(Swimmer { id, pose: Pose { center, heading, size, stroke: F64(id) } })
  }
}

fn Water.somewhere(edit self, outness: F64) -> Point {
  (angle, distance) = (@rng.float() * tau, @rng.float().sqrt())
  @basin.point_at(angle, outness * distance)
}

pub fn Water.scatter_food(edit self) {
  @crumbs.clear()
  for crumb in 0..12 + @swimmers.size {
    at = @somewhere(0.5)
    @crumbs.push(at)
    if crumb % 3 == 0 { @splash(at) }
  }
}

pub fn Water.clear_food(edit self) { @crumbs.clear() }

pub fn Water.splash(edit self, at: Point) { @ripples.push(Ripple { at }) }

// The reach is generous, since a fish is a small thing and keeps moving. A `favored` fish that's in
// reach wins, even if another has swum closer.
pub fn Water.swimmer_at(self, point: Point, favored: Int? = none) -> Int? {
  in_reach = @swimmers.filter(it => it.pose.center.distance_to(point) < 14.0 + 0.6 * it.pose.size)
  in_reach.min_by(it => (it.id != favored, noise.whole(it.pose.center.distance_to(point))))?.id
}

// The fish that's `held` hangs in the water, so that it stays in reach of a click.
pub fn Water.advance(edit self, seconds: F64, held: Int?) {
  @time += seconds
  for i in 0..@swimmers.size {
    (turn, speed) = @urge(@swimmers[i])
    if @swimmers[i].id == held {
      @swimmers[i].hang(turn, seconds)
    } else {
      @swimmers[i].swim(turn, speed, seconds)
    }

    @swimmers[i].pose.center = @basin.confine(@swimmers[i].pose.center, shallows)
    @nibble(@swimmers[i].mouth())
  }

  for edit ripple in @ripples { ripple.age += seconds }
  @ripples.retain(ripple => ripple.age < ripple_seconds)
}

// How fast a fish would like to turn, and to swim.
fn Water.urge(self, swimmer: Swimmer) -> (F64, F64) {
  here = swimmer.pose.center
  if @crumbs.min_by(crumb => crumb.distance_to(here)) is some(crumb) {
    turn = swimmer.turn_to(crumb)
    return (3.0 * turn, if turn.abs() < 0.6 { 110.0 } else { 45.0 })
  }

  whim = noise.smooth(swimmer.id, @time * 0.4, 0.0) - 0.5
  mood = noise.smooth(swimmer.id, @time * 0.5, 9.0)
  shyness =
    ease((@basin.outness(here.moved(swimmer.pose.heading, swimmer.pose.size)) - 0.72) / 0.25)
  turn = 1.6 * whim + 1.2 * shyness * swimmer.turn_to(Point(0.0, 0.0)) + @swerve(swimmer)
  (turn, 14.0 + 70.0 * mood * mood)
}

// A turn away from the fish that are close ahead.
fn Water.swerve(self, swimmer: Swimmer) -> F64 {
  var turn = 0.0
  for other in @swimmers {
    closeness = 1.0 - swimmer.pose.center.distance_to(other.pose.center) / (1.5 * swimmer.pose.size)
    if other.id == swimmer.id or closeness <= 0.0 { continue }
    turn -= 1.6 * closeness * swimmer.turn_to(other.pose.center).sin()
  }

  turn
}

fn Water.nibble(edit self, mouth: Point) {
  eaten = @crumbs.find_where(crumb => crumb.distance_to(mouth) < 12.0) else return
  at = @crumbs.swap_remove(eaten)
  @splash(at)
}

fn Swimmer.mouth(self) -> Point { @pose.center.moved(@pose.heading, 0.42 * @pose.size) }

// The shorter way round to face a point, in radians.
fn Swimmer.turn_to(self, target: Point) -> F64 {
  turn = @pose.center.angle_to(target) - @pose.heading
  turn - tau * (turn / tau).round()
}

fn Swimmer.swim(edit self, turn: F64, speed: F64, seconds: F64) {
  response = min(1.0, 4.0 * seconds)
  @speed = mix(@speed, speed, response)
  @pose.bend = mix(@pose.bend, (0.4 * turn).clamp(-0.9, 0.9), response)
  @pose.heading += @pose.bend * min(3.0, 0.07 * @speed) * seconds
  @pose.stroke += (2.5 + 7.0 * @speed / @pose.size) * seconds
  @pose.center = @pose.center.moved(@pose.heading, @speed * seconds)
}

fn Swimmer.hang(edit self, turn: F64, seconds: F64) {
  @speed = 0.0
  @swim(turn, 0.0, seconds)
}
