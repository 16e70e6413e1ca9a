// A seed at rest with this bristle, whose tail has swung this many degrees.
pub fn seed_with(bristle: Bristle, swung: Int) -> Seed {
  body = Body(rest_shape(bristle, swung), Vector {}, Vector { x: 1.0 })
  Seed { id: 1, bristle, drill: Drill(swung: swung), body }
}

// The claims take these helpers at their word, so they're checked here against a straight seed. Its
// head is 44 long, each section of its screw 18 and each of its tail 23.
const straight = seed_with(Bristle(10_000, List.filled_by(10, _ => Pace(6))), 0)

test "a section feels the air at its own middle" {
  middles = List.filled_by(10, i => straight.section_middle(i).x)
  expect middles == [53.0, 71.0, 89.0, 107.0, 125.0, 143.0, 163.5, 186.5, 209.5, 232.5]
}

test "the tail starts where the screw ends" {
  expect straight.tail().map(point => point.x) == [152.0, 175.0, 198.0, 221.0, 244.0]
}

test "a neighbor can lean on any part of a seed, from its tip to the end of its tail" {
  for x in 0..=244 {
    expect straight.sticks().any(stick => stick.touches(Vector { x: F64(x), y: 7.9 }))
    expect not straight.sticks().any(stick => stick.touches(Vector { x: F64(x), y: 8.1 }))
  }
}

test "a head dips by the angle from its tip up to its neck, whichever way it faces" {
  for (side, pitch) in [(1.0, 0.3), (-1.0, 0.3), (1.0, -0.2)] {
    heading = Vector { x: side * pitch.cos(), y: -pitch.sin() }
    hole = hole_under(Body(straight.body.points, Vector { x: 70.0 }, heading))
    expect hole.x == 70.0 and hole.side == side and hole.pitch.is_near(pitch, 1e-9)
  }
}

pub fn with_bristle(seed: Seed, bristle: Bristle) -> Seed { Seed { ..seed, bristle } }

// A seed that's sown under mist has had a tick of it already. This is for other files' tests.
pub fn unwatered(seed: Seed) -> Seed { Seed { ..seed, watered_ticks: 0, dew_ticks: 0 } }
