// How a seed moves. Its points fall freely, and are then drawn back toward its rest shape and
// pushed out of whatever they've hit. Levering and hopping both come out of that.
import json { Json }
import ./shape { neck, point_count, tip }
import ./terrain { Surface, gravity, ticks_a_second }
import ./vector { Vector }

const substeps = 6
const substep_seconds = 1.0 / F64(ticks_a_second * substeps)

const top_speed = 900.0
const air_drag = 0.004

// The fraction of the way back to the rest shape that a point moves in each substep.
const stiffness = 0.03

// The furthest that a surface moves a point in one substep. A point that starts deep in
// a pebble then eases out, and isn't fired out.
const firmest_push = 0.8
const gentlest_push = 0.12

// A body that's laid down bent has straightened within this many ticks.
const ticks_to_settle = 30
type Settling = Int where 0 <= it <= ticks_to_settle

// The soil's hold on a buried head. `lean` points from the tip up to the neck, and `firmness` is
// how hard the bristle is held in line with it.
pub data Anchor { tip: Vector, lean: Vector, firmness: F64 }
pub Anchor is Json

// A hand or an ant that draws one of the points toward a place, by up to `strength` in a
// substep.
pub data Tether { index: Int, to: Vector, strength: F64 }

// Everything that acts on a body for one tick. `surfaces` has a list for each point.
pub data Forces {
  rest: List<Vector>,
  surfaces: List<List<Surface>>,
  anchor: Anchor? = none,
  tether: Tether? = none,
}

// `settling` is how many more ticks it will be kept from leaping, after `laid_down`.
pub type Body {
  pub readonly points: List<Vector>,
  velocities: List<Vector>,
  settling: Settling = 0,
}
  claim @points.size == point_count and @velocities.size == point_count

pub Body is Json

pub fn Body.new(rest: [Vector], at: Vector, heading: Vector) -> Body {
  require rest.size == point_count

  Body {
    points: rest.map(point => at + point.turned(heading)),
    velocities: List.filled(rest.size, Vector {}),
  }
}

pub fn Body.is_possible(self) -> Bool {
  @points.all(terrain.is_in_range) and @velocities.all(velocity => velocity.length().is_finite())
}

pub fn Body.center(self) -> Vector { middle_of(@points) }

// The head is the heavy end, so a seed tends to land tip first.
fn weight_of(point: Int) -> F64 {
  if point <= neck { 5.0 } else { 1.0 }
}

// The center of gravity.
fn middle_of(points: [Vector]) -> Vector {
  var total = Vector {}, weight = 0.0
  for i, point in points {
    total += point * weight_of(i)
    weight += weight_of(i)
  }

  total / weight
}

// Adds a velocity, and a spin in radians a second.
pub fn Body.fling(edit self, velocity: Vector, spin: F64) {
  claim identical(@points, old @points)

  // A kick or a spring is meant to throw it, so even a body that has just been laid down may leap.
  @settling = 0

  center = @center()
  for i, point in @points {
    @velocities[i] += velocity + (point - center).sideways() * spin
  }
}

pub spec fn Body.is_at_rest(self) -> Bool {
  every velocity in @velocities { identical(velocity, Vector {}) }
}

pub fn Body.at_rest(take points: List<Vector>) -> Body {
  require points.size == point_count
  claim identical(result.points, points) and result.is_at_rest()

  Body { points, velocities: List.filled(points.size, Vector {}) }
}

// A bent body would snap straight against the soil, and leap. So this one starts by settling, in
// which it may fall or slide but gathers no upward speed. That lasts for `ticks_to_settle`, or
// until it's flung.
pub fn Body.laid_down(take points: List<Vector>) -> Body {
  require points.size == point_count
  claim identical(result.points, points) and result.is_at_rest()

  Body { ..Body.at_rest(points), settling: ticks_to_settle }
}

fn Body.is_settling(self) -> Bool { @settling > 0 }

// While it's settling, a body that has begun to rise is stopped dead, and so eases straight.
fn Body.stop_any_leap(edit self) {
  is_rising = middle_of(@velocities).y < 0.0
  if is_rising { @velocities.fill(Vector {}) }
}

// Puts the head where the soil holds it.
pub fn Body.pin(edit self, anchor: Anchor) { pin_head(edit @points, anchor) }

fn pin_head(edit points: List<Vector>, anchor: Anchor) {
  points[tip] = anchor.tip
  points[neck] = anchor.tip + anchor.lean * shape.head_length
}

pub fn Body.tick(edit self, forces: Forces) {
  // Nothing else that acts on a buried seed can shift its tip.
  claim if forces.anchor is some(anchor) { identical(@points[tip], anchor.tip) }

  for _ in 0..substeps {
    var next = List<Vector>()
    for i, point in @points {
      velocity = @velocities[i] * (1.0 - air_drag) + Vector { y: gravity * substep_seconds }
      next.push(point + velocity.at_most(top_speed) * substep_seconds)
    }

    if forces.tether is some(tether) {
      next[tether.index] += (tether.to - next[tether.index]).at_most(tether.strength)
    }

    keep_shape(edit next, forces)
    keep_lengths(edit next, forces.rest)
    for i, point in @points { next[i] = collide(point, next[i], forces.surfaces[i]) }

    // A bristle may stick out of the picture, but the head stays where it can be reached.
    next[neck].x = next[neck].x.clamp(10.0, terrain.width - 10.0)
    next[tip].x = next[tip].x.clamp(10.0, terrain.width - 10.0)
    if forces.anchor is some(anchor) { pin_head(edit next, anchor) }

    for i, point in @points { @velocities[i] = (next[i] - point) / substep_seconds }
    if @is_settling() { @stop_any_leap() }
    @points = next
  }

  if @is_settling() { @settling -= 1 }
}

// Lays the rest shape over the points as closely as it will go, and moves each point toward it. A
// loose seed turns about its middle, and a buried one about its neck.
fn keep_shape(edit points: List<Vector>, forces: Forces) {
  (pivot, rest_pivot) = if forces.anchor is none {
    (middle_of(points), middle_of(forces.rest))
  } else {
    (points[neck], forces.rest[neck])
  }

  var fit = Vector {}
  for i, rest in forces.rest {
    // A buried tip is pinned, so if it had a say the bristle could never droop.
    if i == tip and forces.anchor is not none { continue }
    (from, to) = (rest - rest_pivot, points[i] - pivot)
    fit += Vector { x: from.dot(to), y: from.cross(to) } * weight_of(i)
  }

  var heading = fit.unit()
  if forces.anchor is some(anchor) {
    heading = heading.toward(anchor.lean, anchor.firmness).unit()
  }

  for i, rest in forces.rest {
    points[i] = points[i].toward(pivot + (rest - rest_pivot).turned(heading), stiffness)
  }
}

fn keep_lengths(edit points: List<Vector>, rest: [Vector]) {
  for i in 1..points.size {
    span = points[i] - points[i - 1]
    excess = span - span.unit() * rest[i].distance_to(rest[i - 1])
    share = weight_of(i) / (weight_of(i - 1) + weight_of(i))
    points[i - 1] += excess * share
    points[i] -= excess * (1.0 - share)
  }
}

// Where a point that's moving between two places ends up.
fn collide(from: Vector, to: Vector, surfaces: [Surface]) -> Vector {
  var point = to
  for surface in surfaces {
    depth = -surface.gap(point)
    if depth <= 0.0 { continue }
    (push, friction) = match surface.kind {
      :soil => (depth, 0.8)
      :pebble => (min(depth, firmest_push), 0.2)
      :neighbor => (min(depth * 0.05, gentlest_push), 0.2)
    }

    along = surface.outward.sideways()
    slide = (point - from).dot(along).clamp(-friction * push, friction * push)
    point += surface.outward * push - along * slide
  }

  point
}
