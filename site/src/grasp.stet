// What a press takes hold of with the fingers, and which seed it turns the lens to.
import ./seed { Seed }
import ./shape { point_count }
import ./terrain { Pebble }
import ./vector { Vector }

// A press is right on a seed within the first of these, and near it within the second.
const on_seed_reach = 12.0
const near_seed_reach = 26.0

// A press is on a pebble up to this far beyond its circle.
const pebble_reach = 4.0

// A press further than this from every seed leaves the lens where it is.
const lens_reach = 90.0

// Fingers rise this far before a buried seed gives its first notch, and then each further one.
pub const slack = 24.0
pub const rise_per_notch = 9.0

// The fingers are at `at`, and hold one of the seed's points. A notch gives when they rise past
// `gives_at`, and they first took hold at `start`.
pub data Pinch { seed: Int, point: Int, at: Vector, gives_at: F64, start: ProofOnly<Vector> }

// Would the fingers have to rise by more than the slack, from where they took hold, to gain a
// notch?
pub spec fn Pinch.has_slack(self) -> Bool { @gives_at.is_nan() or @gives_at <= @start.y - slack }

// `offset` goes from the fingers to the pebble's middle.
pub type Grasp = nothing | seed(Pinch) | pebble(index: Int, offset: Vector)

// Is whatever the fingers hold among these seeds and pebbles?
pub spec fn Grasp.is_among(self, seeds: Map<Int, Seed>, pebbles: [Pebble]) -> Bool {
  match self {
    :nothing => true
    :seed(pinch) => seeds.has(pinch.seed) and 0 <= pinch.point < point_count
    :pebble(index, _) => 0 <= index < pebbles.size
  }
}

// A seed that's right under the fingers comes first, then a pebble, and then a seed that's nearby.
pub fn grasp_at(at: Vector, seeds: Map<Int, Seed>, pebbles: [Pebble]) -> Grasp {
  claim result.is_among(seeds, pebbles)
  claim if result is :seed(pinch) { identical(pinch.start, at) and pinch.has_slack() }

  if pinch_within(on_seed_reach, at, seeds) is some(pinch) { return :seed(pinch) }

  // The last pebble is drawn in front.
  in_front = pebbles.find_last_where(it => it.center.distance_to(at) <= it.radius + pebble_reach)
  if in_front is some(index) { return :pebble(index, pebbles[index].center - at) }

  if pinch_within(near_seed_reach, at, seeds) is some(pinch) { :seed(pinch) } else { :nothing }
}

// A hold on the nearest seed, by its nearest joint, if one is within reach.
fn pinch_within(reach: F64, at: Vector, seeds: Map<Int, Seed>) -> Pinch? {
  id = try nearest_within(reach, at, seeds)
  points = seeds[id].body.points
  var point = 0
  for index in 1..points.size {
    if points[index].distance_to(at) < points[point].distance_to(at) { point = index }
  }

  Pinch { seed: id, point, at, gives_at: at.y - slack, start: proof_only(at) }
}

pub fn seed_to_watch(seeds: Map<Int, Seed>, at: Vector) -> Int? {
  nearest_within(lens_reach, at, seeds)
}

// The lens turns to the seed that the fingers take.
pub proof fn lens_follows_the_fingers(at: Vector, seeds: Map<Int, Seed>, pebbles: [Pebble]) {
  claim if grasp_at(at, seeds, pebbles) is :seed(pinch) {
    seed_to_watch(seeds, at) == some(pinch.seed)
  }
}

// The nearest seed, if one is within reach. A tie goes to the lower number.
fn nearest_within(reach: F64, at: Vector, seeds: Map<Int, Seed>) -> Int? {
  claim (result is none) == every _, seed in seeds { not (seed.distance_to(at) <= reach) }
  claim if result is some(id) {
    seeds.get(id) is some(found) and found.distance_to(at) <= reach and every other, seed in seeds {
      not (seed.distance_to(at) < found.distance_to(at))
        and (seed.distance_to(at) != found.distance_to(at) or id <= other)
    }
  }

  in_reach = seeds.keys().filter(id => seeds[id].distance_to(at) <= reach)
  in_reach.min_by(id => (seeds[id].distance_to(at), id))
}

pub fn Grasp.holds_seed(self, id: Int) -> Bool { self is :seed(pinch) and pinch.seed == id }
pub fn Grasp.holds_pebble(self, index: Int) -> Bool { self is :pebble(held, _) and held == index }
