// The patch of ground outside the nest, with everything on it. What can happen there is in meadow/,
// a subject to a file, and meadow/rules.stet has the brief's three rules.
import json { Json }
import random { Rng }
import ./ant { Ant, Morsel }
import ./body { Tether }
import ./bristle { Moisture, soaked }
import ./drill { Brace, full_depth }
import ./grasp { Grasp, Pinch, grasp_at, rise_per_notch, slack }
import ./origin { Origin, origin_of }
import ./plant { Plant }
import ./seed { Seed, drilled_alike }
import ./shape
import ./terrain { Obstacles, Pebble }
import ./vector { Vector }
import ./weather { Weather }

part meadow/rules, meadow/tick, meadow/ants, meadow/plants
part meadow/scattering, meadow/fingers, meadow/put_back, meadow/snapshot

// Any more would only make a tangle.
pub const most_seeds = 8

// Beyond this many plants, the oldest makes way.
pub const most_plants = 12

pub type Kind = notch | spring | taken | sprouted

// Something that has just happened to a seed, with the seed as it was then.
pub data Happening { kind: Kind, seed: Seed }

pub type Meadow {
  pub readonly seeds: Map<Int, Seed> = Map(),
  pub readonly pebbles: List<Pebble>,
  pub readonly grasp: Grasp = :nothing,
  pub readonly origin: Origin? = none,
  pub readonly ants: List<Ant>,
  pub readonly plants: List<Plant> = [],

  // Seeds are numbered from 1, so this is also the latest one's id.
  pub readonly scattered: Int = 0,
  pub readonly taken: Int = 0,
  pub readonly sprouted: Int = 0,
  rng: Rng,
}
  claim every id, seed in @seeds { seed.id == id and id <= @scattered }
  claim @seeds.size <= most_seeds and @plants.size <= most_plants
  // Every seed is accounted for.
  claim @scattered == @seeds.size + @taken + @sprouted
  // Nothing goes missing from the player's fingers.
  claim @grasp.is_among(@seeds, @pebbles)
  claim if @grasp is :seed(pinch) { pinch.has_slack() }

pub fn Meadow.new(pebbles: List<Pebble>, luck: Int) -> Meadow {
  // The ants stay in at first, to give the player a start.
  ants = [15, 30, 50].map(seconds => Ant { errand: :indoors(seconds * terrain.ticks_a_second) })
  Meadow { pebbles, ants, rng: random.new(luck) }
}
