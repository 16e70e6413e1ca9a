import random
import ../bristle { Moisture }

fn points_of(path: Str) -> List<Vector> {
  path[1..].split('L').list().map(pair => {
    [x, y] = pair.split(' ').list().filter_map(it => it.to_float()) else panic("it isn't a point")
    Vector { x, y }
  })
}

// How often the drawn screw passes from one side of its axis to the other, which is twice a turn.
fn crossings(moisture: Moisture) -> Int {
  var rng = random.new(1), sides = List<Bool>()
  seed = Seed(1, Vector {}, Vector { x: 1.0 }, moisture, edit rng)
  for section in 0..6 {
    for step, point in points_of(strand_of(seed, section).whole) {
      (middle, direction) = on_axis(seed.body.points, section + 1, F64(step) / 12.0)
      offset = direction.cross(point - middle)
      if offset.abs() > 0.1 { sides.push(offset > 0.0) }
    }
  }

  List.filled_by(max(sides.size - 1, 0), i => sides[i] != sides[i + 1]).count(it => it)
}

test "the screw is drawn straight when soaked, with two turns in the shade and five when dry" {
  expect crossings(10_000) == 0
  expect crossings(6000) == 4
  expect crossings(0) == 10
}
