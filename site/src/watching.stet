// Which seed is under the hand lens.
import ./grasp { grasp_at, nearest_within }
import ./seed { Seed }
import ./terrain { Pebble }
import ./vector { Vector }

// A press further than this from every seed leaves the lens where it is.
const reach = 90.0

pub fn nearest_seed(seeds: Map<Int, Seed>, at: Vector) -> Int? { nearest_within(reach, at, seeds) }

// The lens turns to the seed that the fingers take.
pub proof fn follows_the_fingers(at: Vector, seeds: Map<Int, Seed>, pebbles: [Pebble]) {
  claim if grasp_at(at, seeds, pebbles) is :seed(pinch) {
    nearest_seed(seeds, at) == some(pinch.seed)
  }
}

// The seed with the next number after `id`, going round to the lowest.
pub fn seed_after(ids: [Int], id: Int) -> Int? { ids.filter(it => it > id).min() else ids.min() }

expect seed_after([7, 2, 4], 2) == some(4)
expect seed_after([7, 2, 4], 3) == some(4)
expect seed_after([7, 2, 4], 7) == some(2)
expect seed_after([], 1) is none
