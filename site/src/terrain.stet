// The ground and the pebbles, and what a point on a seed can touch.
import json { Json }
import ./drill { Brace }
import ./vector { Vector }

pub const width = 1000.0
pub const height = 460.0
pub const ground_level = 320.0
pub const nest_x = 925.0

pub const ticks_a_second = 60
pub const gravity = 1000.0

// A pebble's middle rests this fraction of its radius above the ground.
const pebble_lift = 0.3

// Its underside is worn flat, this fraction of its radius below its middle.
const pebble_underside = 0.58

// Bristles keep this far apart.
const bristle_width = 6.0

// Things that are closer than this are touching.
const touching_gap = 2.0

// Nothing moves further than this in one tick, so anything further off can be ignored.
const lookahead = 18.0

// The height of the soil, which rolls a little and rises into a mound at the nest.
pub fn ground_y(x: F64) -> F64 {
  from_nest = (x - nest_x) / 60.0
  ground_level + 6.0 * (x / 130.0).sin() - 38.0 * (-from_nest * from_nest).exp()
}

pub fn on_ground(x: F64) -> Vector { Vector { x, y: ground_y(x) } }

// The direction along the ground, to the right.
pub fn slope(x: F64) -> Vector { (on_ground(x + 1.0) - on_ground(x - 1.0)).unit() }

// The nearest point that's in the picture and not under the ground.
pub fn in_open_air(point: Vector) -> Vector {
  x = point.x.clamp(10.0, width - 10.0)
  Vector { x, y: point.y.clamp(10.0, ground_y(x)) }
}

// Could anything have got here? Seeds are thrown out of the picture, but never nearly this far.
pub fn is_in_range(point: Vector) -> Bool {
  -width <= point.x <= 2.0 * width and -10.0 * height <= point.y <= height
}

pub fn is_in_picture(point: Vector) -> Bool { 0.0 <= point.x <= width and 0.0 <= point.y <= height }

// No count that rises with play gets this far in a lifetime, and sums of these can't overflow.
pub const out_of_reach = 1_000_000_000_000

pub data Pebble { center: Vector, radius: F64, fall_speed: F64 = 0.0 }
pub Pebble is Json

pub fn Pebble.resting_at(x: F64, radius: F64) -> Pebble {
  Pebble { center: Vector { x, y: ground_y(x) - pebble_lift * radius }, radius }
}

// The pebble held as near to this place as the ground and the picture's edges allow.
pub fn Pebble.held_at(self, place: Vector) -> Pebble {
  resting = Pebble.resting_at(place.x.clamp(@radius, width - @radius), @radius).center
  Pebble { center: Vector { x: resting.x, y: min(place.y, resting.y) }, radius: @radius }
}

pub fn Pebble.is_possible(self) -> Bool {
  is_in_range(@center) and @radius <= @center.x <= width - @radius and @fall_speed >= 0.0
}

pub fn Pebble.is_resting(self) -> Bool {
  @center.y >= Pebble.resting_at(@center.x, @radius).center.y
}

pub fn Pebble.fall(edit self) {
  seconds = 1.0 / F64(ticks_a_second)
  @fall_speed += gravity * seconds
  @center.y += @fall_speed * seconds
  if @is_resting() { self = Pebble.resting_at(@center.x, @radius) }
}

fn Pebble.is_clear_above(self, point: Vector) -> Bool {
  point.y >= @center.y + pebble_underside * @radius + touching_gap
}

pub fn Pebble.touches(self, point: Vector) -> Bool {
  point.distance_to(@center) < @radius + touching_gap and not @is_clear_above(point)
}

// One straight stretch of a seed, as its neighbors feel it.
pub data Stick { owner: Int, from: Vector, to: Vector }

// A quick way to pass over most sticks. None is long enough to reach a point from this far off.
fn Stick.is_far_from(self, point: Vector) -> Bool { (@from.x - point.x).abs() > 60.0 }

pub fn Stick.touches(self, point: Vector) -> Bool {
  not @is_far_from(point)
    and point.distance_to(point.nearest_between(@from, @to)) < bristle_width + touching_gap
}

// A flat face that stands in for whatever is near a point. `outward` has length 1.
pub data Surface { kind: Brace, point: Vector, outward: Vector }

// How far a point is outside the surface. It's negative for one that has sunk in.
pub fn Surface.gap(self, point: Vector) -> F64 { (point - @point).dot(@outward) }

fn soil_under(point: Vector) -> Surface {
  Surface { kind: :soil, point: on_ground(point.x), outward: -slope(point.x).sideways() }
}

pub fn touches_soil(point: Vector) -> Bool { soil_under(point).gap(point) < touching_gap }

// `airborne` has the seeds that there's no pushing off. A seed takes its neighbor for a fixed wall,
// so two that did so in mid-air would climb each other into the sky.
pub data Obstacles {
  pebbles: List<Pebble> = [],
  sticks: List<Stick> = [],
  airborne: List<Int> = [],
}

// The surfaces that a point on the seed `owner` could meet in the next tick.
pub fn Obstacles.surfaces_near(self, point: Vector, owner: Int) -> List<Surface> {
  var surfaces = List<Surface>()
  if @nearest_neighbor(point, owner) is some(nearest) {
    outward = (point - nearest).unit()
    surfaces.push(Surface { kind: :neighbor, point: nearest + outward * bristle_width, outward })
  }

  for pebble in @pebbles {
    is_near = point.distance_to(pebble.center) < pebble.radius + lookahead
    if is_near and not pebble.is_clear_above(point) { surfaces.push(pebble.face_toward(point)) }
  }

  // The soil comes last so that it has the last word, and nothing gets pushed into it.
  surfaces.push(soil_under(point))
  surfaces
}

fn Obstacles.nearest_neighbor(self, point: Vector, owner: Int) -> Vector? {
  var nearest: Vector? = none, least = 2.0 * bristle_width
  for stick in @sticks {
    if stick.owner == owner or stick.is_far_from(point) or @airborne.has(stick.owner) { continue }
    candidate = point.nearest_between(stick.from, stick.to)
    distance = point.distance_to(candidate)
    if distance < least {
      nearest = candidate
      least = distance
    }
  }

  nearest
}

// A pebble never pushes downward, so whatever it's dropped on works its way out on top.
fn Pebble.face_toward(self, point: Vector) -> Surface {
  outward = Vector { x: point.x - @center.x, y: min(point.y - @center.y, -1.0) }.unit()

  // Below its middle, the face is only as far out as the pebble is wide there.
  drop = max(point.y - @center.y, 0.0)
  reach = (@radius * @radius - drop * drop).sqrt()
  Surface { kind: :pebble, point: @center + outward * reach, outward }
}

// A pebble holds a tail best, then a neighbor, then bare soil.
pub spec fn firmest_of(has_pebble: Bool, has_neighbor: Bool, has_soil: Bool) -> Brace? {
  if has_pebble { return :pebble }
  if has_neighbor { return :neighbor }
  if has_soil { :soil } else { none }
}

// The firmest thing that any of these points is touching.
pub fn Obstacles.brace_for(self, points: [Vector], owner: Int) -> Brace? {
  claim result == firmest_of(
    any point in points {
      any pebble in @pebbles { pebble.touches(point) }
    },
    any point in points {
      any stick in @sticks { stick.owner != owner and stick.touches(point) }
    },
    any point in points { touches_soil(point) },
  )

  for point in points {
    if @pebbles.any(pebble => pebble.touches(point)) { return :pebble }
  }

  for point in points {
    if @sticks.any(stick => stick.owner != owner and stick.touches(point)) { return :neighbor }
  }

  if points.any(touches_soil) { :soil } else { none }
}
