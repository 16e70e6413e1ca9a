// Which seed is under the hand lens.
import ./camera
import ./current
import ./grasp { seed_to_watch }
import ./opening { opening_setting }
import ./seed { Seed }
import ./vector { Vector }

pub var id = opening_setting.watched_id
pub live seed: Seed? = current.meadow.seeds.get(@id)

// The lens is never waiting on a seed that has gone, so a new one can't take it over.
tested claim current.meadow.seeds.is_empty() or current.meadow.seeds.has(@id)

// Each garden numbers its seeds afresh, so it takes both numbers to tell one seed from another.
var garden_number = 0
pub live key = "{@garden_number} {@id}"

// This is for when another garden has taken the place of the last.
pub fn restore(id: Int) {
  @garden_number += 1
  @id = id
}

pub fn turn_to(id: Int) { @id = id }

pub fn turn_near(point: Vector) { @id = seed_to_watch(current.meadow.seeds, point) else @id }

pub fn show_next() {
  turn_to_next()
  if @seed is some(seed) { camera.reveal_x(seed.body.center().x) }
}

pub fn move_on_if_gone() {
  if not current.meadow.seeds.has(@id) { turn_to_next() }
}

fn turn_to_next() { @id = seed_after(current.meadow.seeds.keys(), @id) else @id }

// The seed with the next number after `id`, going round to the lowest.
fn seed_after(ids: [Int], id: Int) -> Int? { ids.filter(it => it > id).min() else ids.min() }

expect seed_after([7, 2, 4], 2) == some(4)
expect seed_after([7, 2, 4], 3) == some(4)
expect seed_after([7, 2, 4], 7) == some(2)
expect seed_after([], 1) is none
