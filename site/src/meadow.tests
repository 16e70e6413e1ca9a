const no_sun = Weather { sun_x: -1000.0 }

fn meadow_with(places: [F64], pebbles: List<Pebble>, luck: Int) -> Meadow {
  var meadow = Meadow(pebbles, luck)
  for x in places { meadow.drop_seed(Vector { x, y: 200.0 }) }
  meadow
}

// What a patient player does to the first seed: six seconds of sun, then six of mist, and so on.
fn tending(meadow: Meadow, tick: Int) -> Weather {
  screw = meadow.seeds[1].body.points[4]
  Weather { sun_x: screw.x, mist: if tick / 360 % 2 == 1 { screw } else { none } }
}

fn three_seeds_among_pebbles(luck: Int) -> Meadow {
  pebbles: List<Pebble> = [Pebble.resting_at(350.0, 30.0), Pebble.resting_at(620.0, 36.0)]
  meadow_with([500.0, 400.0, 650.0], pebbles, luck)
}

// This measures the picture afresh, and shares nothing with the code that finds braces.
fn tail_clearance(meadow: Meadow, id: Int) -> F64 {
  var least = 1000.0
  for point in meadow.seeds[id].body.points[7..] {
    least = min(least, terrain.ground_y(point.x) - point.y)
    for it in meadow.pebbles { least = min(least, point.distance_to(it.center) - it.radius) }
    for other, seed in meadow.seeds {
      if other == id { continue }
      for i in 0..11 {
        for step in 0..=20 {
          along = seed.body.points[i].toward(seed.body.points[i + 1], F64(step) / 20.0)
          least = min(least, point.distance_to(along) - 6.0)
        }
      }
    }
  }

  least
}

test "a tip is pinned at its notches' depth, and gains one only while its tail touches something" {
  for luck in 0..4 {
    var meadow = three_seeds_among_pebbles(luck), notches = 0
    for tick in 0..3600 {
      earlier = copy meadow
      _ = meadow.tick(tending(meadow, tick))
      for id, seed in meadow.seeds {
        if not seed.drill.is_buried() { continue }
        point = seed.body.points[0]
        expect (point.y - terrain.ground_y(point.x)).is_near(6.0 * F64(seed.drill.notches), 1e-6)
        if seed.drill.notches > earlier.seeds[id].drill.notches {
          expect tail_clearance(earlier, id) < 2.5
          notches += 1
        }
      }
    }

    expect notches >= 6
  }
}

// A lucky seed can dig in at its first try, so the hops are counted over all six.
test "lone seeds on bare soil hop about, and each digs in" {
  var springs = 0
  for luck in 0..6 {
    var meadow = meadow_with([500.0], [], luck)
    for tick in 0..3600 {
      springs += meadow.tick(tending(meadow, tick)).count(it => it.outcome == :spring)
    }

    expect meadow.seeds[1].drill.notches >= 2
  }

  expect springs >= 18
}

test "a seed in steady air stops drilling" {
  var meadow = three_seeds_among_pebbles(0)
  for _ in 0..2400 { _ = meadow.tick(no_sun) }
  for _ in 0..600 { expect meadow.tick(no_sun).is_empty() }
}

test "a spring kicks a seed that's within reach of the tail, and no other" {
  var meadow = meadow_with([400.0, 400.0, 780.0], [], 1)
  for _ in 0..90 { _ = meadow.tick(no_sun) }
  var quiet = copy meadow
  meadow.kick_neighbors(1)
  for _ in 0..8 { _ = (meadow.tick(no_sun), quiet.tick(no_sun)) }
  expect meadow.seeds[2].body.center().y < quiet.seeds[2].body.center().y - 5.0
  expect meadow.seeds[3].body.center() == quiet.seeds[3].body.center()
}

test "there's room for eight seeds" {
  expect meadow_with(List.filled(12, 500.0), [], 0).seeds.size == 8
}
