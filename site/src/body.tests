import ./bristle { Moisture, bristle_with, even_bristle }
import ./terrain { Obstacles, Pebble }

pub fn is_still(body: Body) -> Bool { body.velocities.all(velocity => velocity == Vector {}) }

fn shape_at(moisture: Moisture, swung: Int) -> List<Vector> {
  shape.rest_shape(even_bristle(moisture), swung)
}

// Drops a seed from above the ground, and gives it four seconds to settle.
fn dropped(rest: List<Vector>, obstacles: Obstacles) -> Body {
  var body = Body(rest, Vector { x: 300.0, y: 200.0 }, Vector { x: 1.0 })
  for _ in 0..240 {
    body.tick(Forces { rest, surfaces: body.points.map(it => obstacles.surfaces_near(it, 0)) })
  }

  body
}

fn height_of(point: Vector) -> F64 { terrain.ground_y(point.x) - point.y }

test "a soaked seed is straight" {
  expect shape_at(10_000, 77).all(point => point.y == 0.0)
  expect shape_at(10_000, 77)[11].x == 44.0 + 6.0 * 18.0 + 4.0 * 23.0
}

test "each section of the screw shortens by its own moisture" (
  moistures: [Moisture; 10],
  swung: i16,
) {
  points = shape.rest_shape(bristle_with(moistures), swung)
  for i in 0..6 {
    length = points[i + 1].distance_to(points[i + 2])
    expect length.is_near(11.0 + 7.0 * F64(moistures[i]) / 10_000.0, 0.03)
  }
}

test "each section of the tail bends by its own moisture" (moistures: [Moisture; 10]) {
  points = shape.rest_shape(bristle_with(moistures), 0)
  for (i, when_dry) in [(6, 1.05), (7, 0.35), (8, 0.3), (9, 0.25)] {
    (before, after) = (points[i + 1] - points[i], points[i + 2] - points[i + 1])
    bend = before.cross(after).atan2(before.dot(after))
    expect bend.is_near(when_dry * F64(10_000 - moistures[i]) / 10_000.0, 0.004)
  }
}

test "half a turn swings a dry tail to the other side" {
  expect shape_at(0, 0)[11].y > 60.0
  expect shape_at(0, 180)[11].y < -60.0
}

test "a soaked seed comes to rest flat on the ground" {
  body = dropped(shape_at(10_000, 0), Obstacles {})
  expect body.points.all(point => -0.1 < height_of(point) < 6.0)
  expect body.velocities.all(velocity => velocity.length() < 2.0)
}

test "a dry seed stands on its tip and the end of its tail" {
  body = dropped(shape_at(0, 0), Obstacles {})
  expect height_of(body.points[tip]) < 1.0 and height_of(body.points[11]) < 1.0
  expect height_of(body.points[7]) > 35.0
}

test "a seed that lands on a pebble stays outside it" {
  pebble = Pebble.resting_at(450.0, 35.0)
  body = dropped(shape_at(10_000, 0), Obstacles { pebbles: [pebble] })
  expect body.points.all(point => point.distance_to(pebble.center) > 34.0)
  expect body.points.any(point => height_of(point) > 40.0)
}
