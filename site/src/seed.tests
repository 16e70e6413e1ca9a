import ./bristle { even_bristle }

// A seed at rest with this bristle, whose tail has swung this many degrees.
pub fn seed_with(bristle: Bristle, swung: Int) -> Seed {
  body = Body(rest_shape(bristle, swung), Vector {}, Vector { x: 1.0 })
  Seed { id: 1, bristle, drill: Drill(swung: swung), body }
}

// A soaked seed that lies along y = 0, from its tip at x = 0 to its tail's end at x = 244. Its head
// is 44 long, each section of its screw 18 and each of its tail 23.
pub const straight = seed_with(even_bristle(10_000), 0)

pub fn with_bristle(seed: Seed, bristle: Bristle) -> Seed { Seed { ..seed, bristle } }

// A seed that's sown under mist has had a tick of it already.
pub fn unwatered(seed: Seed) -> Seed { Seed { ..seed, mist_ticks: 0, dew_ticks: 0 } }

// The claims take these measurements at their word, so they're checked here.

test "a section feels the air at its own middle" {
  middles = List.filled_by(10, i => straight.section_middle(i).x)
  expect middles == [53.0, 71.0, 89.0, 107.0, 125.0, 143.0, 163.5, 186.5, 209.5, 232.5]
}

test "the tail starts where the screw ends" {
  expect straight.tail().map(point => point.x) == [152.0, 175.0, 198.0, 221.0, 244.0]
}

test "a neighbor can lean on any part of a seed, from its tip to the end of its tail" {
  for x in 0..=244 {
    expect straight.sticks().any(stick => stick.touches(Vector { x: F64(x), y: 7.9 }))
    expect not straight.sticks().any(stick => stick.touches(Vector { x: F64(x), y: 8.1 }))
  }
}

test "a head dips by the angle from its tip up to its neck, whichever way it faces" {
  for (side, pitch) in [(1.0, 0.3), (-1.0, 0.3), (1.0, -0.2)] {
    heading = Vector { x: side * pitch.cos(), y: -pitch.sin() }
    hole = hole_under(Body(straight.body.points, Vector { x: 70.0 }, heading))
    expect hole.x == 70.0 and hole.side == side and hole.pitch.is_near(pitch, 1e-9)
  }
}
