// Where the thing that the fingers last took hold of lay, so that it can be put back.
import ./grasp { Grasp }
import ./seed { Seed }
import ./terrain { Pebble }

// `was` is the thing as it was when they took hold.
pub type Origin = seed(was: Seed) | pebble(index: Int, was: Pebble)

pub fn origin_of(grasp: Grasp, seeds: Map<Int, Seed>, pebbles: [Pebble]) -> Origin? {
  match grasp {
    :nothing => none
    :seed(pinch) => :seed(seeds[pinch.seed])
    :pebble(index, _) => :pebble(index, pebbles[index])
  }
}
