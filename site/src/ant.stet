// A harvester ant, which looks for loose seeds and drags them home.
import json { Json }
import random { Rng }
import ./terrain { Pebble, nest_x }
import ./vector { Vector }
import ./weather { Weather }

// Speeds are in units a tick.
const walking_speed = 0.8
const hauling_speed = 0.4
const running_speed = 1.9

const biting_reach = 20.0

// An ant loses a seed that snags or jumps this far from it.
const holding_reach = 45.0

// A loose seed that the player isn't holding. `at` is where an ant would bite it.
pub data Morsel { seed: Int, at: Vector }

pub type Errand =
  | indoors(ticks_left: Int)
  | foraging(as_far_as: F64)
  | hauling(seed: Int)
  | going_home
  | fleeing

pub Errand is Json

pub data Ant {
  errand: Errand,
  at: Vector = terrain.on_ground(nest_x),

  // The way that it's going, along the ground or over a pebble.
  heading: Vector = Vector { x: -1.0 },
  walked: F64 = 0.0,
}

pub Ant is Json

pub fn Ant.is_possible(self) -> Bool {
  is_errand_possible = match @errand {
    :indoors(ticks_left) => 0 <= ticks_left <= 60 * terrain.ticks_a_second
    :foraging(as_far_as) => 0.0 <= as_far_as <= terrain.width
    :hauling(_) | :going_home | :fleeing => true
  }

  is_errand_possible
    and terrain.is_in_picture(@at)
    and @heading.is_unit()
    and 0.0 <= @walked < F64(terrain.out_of_reach)
}

pub fn Ant.load(self) -> Int? {
  if @errand is :hauling(seed) { seed } else { none }
}

// Where it holds a seed. It walks backward when it hauls, so its jaws are behind it.
pub fn Ant.jaws(self) -> Vector { @at - @heading * 16.0 - Vector { y: 6.0 } }

// If it was indoors, has it stayed just as it was? And is it neither foraging, nor hauling any seed
// but one that it already had?
pub spec fn Ant.has_kept_curfew_since(self, earlier: Ant) -> Bool {
  (earlier.errand is not :indoors(_) or identical(self, earlier))
    and @errand is not :foraging(_)
    and (@load() is none or @load() == earlier.load())
}

// Returns the seed that it has just brought to the nest, if any.
pub fn Ant.tick(
  edit self,
  morsels: [Morsel],
  pebbles: [Pebble],
  weather: Weather,
  edit rng: Rng,
) -> Int? {
  // It can only bring home a seed that it was hauling, and that's still on offer.
  claim if result is some(seed) {
    old @load() == some(seed) and any morsel in morsels { morsel.seed == seed }
  }

  claim if weather.light == :night { @has_kept_curfew_since(old self) }

  // Only mist makes it flee.
  claim if @errand == :fleeing { old @errand == :fleeing or weather.air_at(old @at) == :mist }

  is_night = weather.light == :night
  if @errand is not :indoors(_) and weather.air_at(@at) == :mist { @errand = :fleeing }
  if is_night and @errand is :foraging(_) { @errand = :going_home }
  match copy @errand {
    :indoors(_) if is_night => {}
    :indoors(0) => @errand = :foraging(60.0 + 600.0 * rng.float())
    :indoors(ticks_left) => @errand = :indoors(ticks_left - 1)
    :foraging(as_far_as) => @forage(morsels, as_far_as, pebbles)
    :going_home => if @walk_to(nest_x, walking_speed, pebbles) { @go_indoors(edit rng) }
    :fleeing => if @walk_to(nest_x, running_speed, pebbles) { @go_indoors(edit rng) }
    :hauling(seed) => {
      if not morsels.any(it => it.seed == seed and it.at.distance_to(@at) < holding_reach) {
        @errand = :going_home
      } else if @walk_to(nest_x, hauling_speed, pebbles) {
        @go_indoors(edit rng)
        return seed
      }
    }
  }

  none
}

// An ant walks its own route, and takes whatever it happens on.
fn Ant.forage(edit self, morsels: [Morsel], as_far_as: F64, pebbles: [Pebble]) {
  if morsels.first_where(it => it.at.distance_to(@at) < biting_reach) is some(found) {
    @errand = :hauling(found.seed)
  } else if @walk_to(as_far_as, walking_speed, pebbles) {
    @errand = :going_home
  }
}

fn Ant.go_indoors(edit self, edit rng: Rng) { @errand = :indoors(rng.between(600, 1500)) }

// Takes one step, and says whether that reached `x`.
fn Ant.walk_to(edit self, x: F64, speed: F64, pebbles: [Pebble]) -> Bool {
  ahead = (5.0).copysign(x - @at.x)
  @heading = (footpath(@at.x + ahead, pebbles) - footpath(@at.x - ahead, pebbles)).unit()
  @at = footpath(@at.x + @heading.x * speed, pebbles)
  @walked += speed
  (x - @at.x).abs() <= speed
}

// The ground, with a hump over each pebble that's lying on it.
fn footpath(x: F64, pebbles: [Pebble]) -> Vector {
  var y = terrain.ground_y(x)
  for pebble in pebbles {
    across = (x - pebble.center.x) / (pebble.radius + 3.0)
    if across.abs() >= 1.0 or not pebble.is_resting() { continue }
    rise = terrain.ground_y(x) - pebble.center.y + pebble.radius
    y = min(y, terrain.ground_y(x) - rise * (1.0 - across * across).sqrt())
  }

  Vector { x, y }
}
