import random
import ../bristle { Moisture, bristle_with }
import ../helpers/paths { drawn_turn, points_of }
import ../seed { seed_with }

// How often the drawn screw passes from one side of its axis to the other, which is twice a turn.
fn crossings(moisture: Moisture) -> Int {
  var rng = random.new(1), sides = List<Bool>()
  seed = Seed(1, Vector {}, Vector { x: 1.0 }, moisture, edit rng)
  for section in 0..6 {
    for step, point in points_of(strand_of(seed, section).whole) {
      (middle, direction) = on_axis(seed.body.points, section + 1, F64(step) / 12.0)
      offset = direction.cross(point - middle)
      if offset.abs() > 0.1 { sides.push(offset > 0.0) }
    }
  }

  List.filled_by(max(sides.size - 1, 0), i => sides[i] != sides[i + 1]).count(it => it)
}

test "the screw is drawn straight when soaked, with two turns in the shade and five when dry" {
  expect crossings(10_000) == 0
  expect crossings(6000) == 4
  expect crossings(0) == 10
}

// A section winds 300 degrees between soaked and dry.
test "each section of the screw is drawn with its own coil, however damp the others are" (
  moistures: [Moisture; 10],
  swung: i16,
) {
  seed = seed_with(bristle_with(moistures), swung)
  for section in 0..6 {
    turn = drawn_turn(strand_of(seed, section).whole, seed.body.points, section)
    coil = 0.03 * F64(10_000 - moistures[section])
    expect turn.degrees.is_near(coil * turn.share, 10.0)

    // Even at an end of the screw and beside a soaked section, two steps of a dry one stand clear.
    if moistures[section] == 0 { expect turn.share >= 2.0 / 12.0 }
  }
}

test "one dry section is drawn coiled among soaked ones, and a soaked one straight among dry" {
  (odd, moisture) = (each(1..5), each(0, 10_000))
  seed = seed_with(
    bristle_with(
      List.filled_by(10, i => Moisture(if i == odd { moisture } else { 10_000 - moisture }))
    ),
    0,
  )
  turn = drawn_turn(strand_of(seed, odd).whole, seed.body.points, odd)
  expect turn.share.is_near(1.0, 1e-9)
  expect turn.degrees.is_near(if moisture == 0 { 300.0 } else { 0.0 }, 10.0)
}

test "each section is drawn from where the one before it ends" (
  moistures: [Moisture; 10],
  swung: i16,
) {
  seed = seed_with(bristle_with(moistures), swung)
  var end = seed.body.points[1]
  for section in 0..10 {
    points = points_of(strand_of(seed, section).whole)
    expect points[0].distance_to(end) < 0.15
    end = points[points.size - 1]
  }

  expect end.distance_to(seed.body.points[11]) < 0.15
}
