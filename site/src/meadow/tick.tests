import ../helpers/airs { shade, tending }
import ../helpers/measures { gap_to }

// A lucky seed can dig in at its first try, so the hops are counted over all six.
test "lone seeds on bare soil hop about, and each digs in" {
  var springs = 0
  for luck in 0..6 {
    var meadow = meadow_with([500.0], [], luck)
    for tick in 0..3600 {
      springs += meadow.tick(tending(meadow, tick)).count(it => it.kind == :spring)
    }

    expect meadow.seeds[1].drill.notches >= 2
  }

  expect springs >= 18
}

// Kicks

test "a spring kicks a seed that's within reach of the tail, and no other" {
  var meadow = meadow_with([400.0, 400.0, 780.0], [], 1)
  for _ in 0..90 { _ = meadow.tick(shade) }
  var quiet = copy meadow
  meadow.kick_neighbors(1)
  for _ in 0..8 { _ = (meadow.tick(shade), quiet.tick(shade)) }
  expect meadow.seeds[2].body.center().y < quiet.seeds[2].body.center().y - 5.0
  expect meadow.seeds[3].body.center() == quiet.seeds[3].body.center()
}

test "the first of two tangled seeds to spring knocks the other into the air" {
  var meadow = meadow_with([500.0, 500.0], [], 3), springs = List<Happening>()
  for _ in 0..90 { _ = meadow.tick(shade) }
  while springs.is_empty() {
    springs = meadow.tick(Weather { sun_x: 500.0 }).filter(it => it.kind == :spring)
  }

  other = 3 - springs[0].seed.id
  start = meadow.seeds[other].body.center()
  _ = meadow.tick(shade)
  expect springs.size == 1 and meadow.seeds[other].body.center().y < start.y - 2.0
}

// Neighbors

// The moisture at which a bristle keeps still in the shade.
const settled = 6000

test "two seeds that tangle in the air come down" {
  var meadow = Meadow([], 17)
  for x in [400.0, 420.0] {
    meadow.add_seed(Vector { x }, Vector { x: 1.0 }, settled, Vector {})
  }

  for _ in 0..300 { _ = meadow.tick(shade) }
  expect meadow.seeds.all((_, seed) => seed.body.center().y > 250.0)
}

type Toss { x: i8, y: i8, angle: u8 }
type Tangle = List<Toss> where 2 <= it.size <= 4

fn mean_height(seeds: [Seed]) -> F64 { -seeds.sum(seed => seed.body.center().y) / F64(seeds.size) }

// Seeds may push each other about, but between them they can't push against gravity.
test "however seeds are tangled in the air, they fall as fast as they would apart" (
  tangle: Tangle,
  luck: u8,
) {
  var together = Meadow([], luck)
  for toss in tangle {
    heading = Vector.heading(F64(toss.angle) / 40.0)
    middle = Vector { x: 500.0 + F64(toss.x) / 4.0, y: -100.0 + F64(toss.y) / 4.0 }
    together.add_seed(middle - heading * 100.0, heading, settled, Vector {})
  }

  var apart = together.seeds.map((id, seed) => {
    Meadow { ..together, seeds: Map.of([seed], it => (id, it)), taken: tangle.size - 1 }
  })

  for _ in 0..30 {
    _ = together.tick(shade)
    for edit alone in apart { _ = alone.tick(shade) }
  }

  expected = mean_height(apart.flat_map(alone => alone.seeds.values()))
  expect mean_height(together.seeds.values()).is_near(expected, 2.0)
}

test "a falling seed bumps into a neighbor that's on the soil, on a pebble or in the fingers" {
  var meadow = Meadow([], 1)
  meadow.add_seed(Vector { x: 400.0, y: 80.0 }, Vector { x: 1.0 }, settled, Vector {})
  match each("soil", "pebbles", "fingers") {
    "pebbles" => meadow.pebbles = [410.0, 470.0, 530.0, 590.0].map(x => Pebble.resting_at(x, 36.0))
    "fingers" => meadow.take_hold(meadow.seeds[1].body.points[2])
    else => {}
  }

  for _ in 0..240 { _ = meadow.tick(shade) }
  above = meadow.seeds[1].body.points[2] - Vector { x: 60.0, y: 12.0 }
  meadow.add_seed(above, Vector { x: 1.0 }, settled, Vector {})
  var alone = copy meadow
  alone.grasp = :nothing
  _ = alone.seeds.swap_remove(1)
  alone.taken = 1
  for _ in 0..12 { _ = (meadow.tick(shade), alone.tick(shade)) }
  expect meadow.seeds[2].body.center().distance_to(alone.seeds[2].body.center()) > 1.0
}

// Pebbles

// Lets the seeds settle in the shade with no ants about, and picks up a pebble that's far from
// them.
fn at_rest(take meadow: Meadow) -> Meadow {
  meadow.ants = []
  for _ in 0..2400 { _ = meadow.tick(shade) }
  meadow.pebbles.push(Pebble.resting_at(50.0, 36.0))
  meadow.take_hold(meadow.pebbles[0].center)
  meadow
}

test "a pebble that's held well above a seed doesn't disturb it" {
  var meadow = at_rest(meadow_with([500.0], [], 1))
  var alone = copy meadow
  meadow.move_hand(meadow.seeds[1].body.points[11] - Vector { y: 50.0 })
  for _ in 0..60 { _ = (meadow.tick(shade), alone.tick(shade)) }
  expect meadow.seeds[1].body.center() == alone.seeds[1].body.center()
}

test "wherever a pebble is held, it pushes a seed that it overlaps and none that it's clear of" {
  alone = at_rest(each(meadow_with([500.0], [], 1), drilled_to(5)))
  (radius, points) = (each(20.0, 36.0), alone.seeds[1].body.points)
  var undisturbed = copy alone, clear = 0, overlapping = 0
  _ = undisturbed.tick(shade)
  for x in -60..=60 by 3 {
    for y in -60..=60 by 3 {
      var meadow = copy alone
      meadow.pebbles[0].radius = radius
      meadow.move_hand(points[11] + Vector { x: F64(x), y: F64(y) })
      gap = points.map(point => gap_to(meadow.pebbles[0], point)).min() else panic("no points")
      _ = meadow.tick(shade)
      is_pushed = meadow.seeds[1].body.points != undisturbed.seeds[1].body.points
      if gap > 2.5 {
        expect not is_pushed
        clear += 1
      } else if gap < -0.5 {
        expect is_pushed
        overlapping += 1
      }
    }
  }

  expect clear > 200 and overlapping > 200
}
