// Which seed is under the hand lens.
import ./grasp { pinch_within }
import ./seed { Seed }
import ./vector { Vector }

// A press further than this from every seed leaves the lens where it is.
const reach = 90.0

pub fn nearest_seed(seeds: Map<Int, Seed>, at: Vector) -> Int? {
  pinch_within(reach, at, seeds)?.seed
}

// The seed with the next number after `id`, going round to the lowest.
pub fn seed_after(ids: [Int], id: Int) -> Int? { ids.filter(it => it > id).min() else ids.min() }

expect seed_after([7, 2, 4], 2) == some(4)
expect seed_after([7, 2, 4], 3) == some(4)
expect seed_after([7, 2, 4], 7) == some(2)
expect seed_after([], 1) is none
