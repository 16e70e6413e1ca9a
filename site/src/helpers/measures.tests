// These measure the picture afresh, and share nothing with the code that they check.
import ../meadow { Meadow }
import ../seed { Seed }
import ../terrain { Pebble }
import ../vector { Vector }

pub fn gap_to(pebble: Pebble, point: Vector) -> F64 {
  below = point.y - (pebble.center.y + 0.58 * pebble.radius)
  max(point.distance_to(pebble.center) - pebble.radius, below)
}

pub fn tail_clearance(meadow: Meadow, id: Int) -> F64 {
  var least = 1000.0
  for point in meadow.seeds[id].body.points[7..] {
    least = min(least, terrain.ground_y(point.x) - point.y)
    for pebble in meadow.pebbles { least = min(least, gap_to(pebble, point)) }
    for other, seed in meadow.seeds {
      if other == id { continue }
      for i in 0..11 {
        for step in 0..=20 {
          along = seed.body.points[i].toward(seed.body.points[i + 1], F64(step) / 20.0)
          least = min(least, point.distance_to(along) - 6.0)
        }
      }
    }
  }

  least
}

pub fn depth_of(seed: Seed) -> F64 {
  seed.body.points[0].y - terrain.ground_y(seed.body.points[0].x)
}
