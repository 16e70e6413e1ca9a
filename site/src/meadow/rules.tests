import ../helpers/airs { shade, tending }
import ../helpers/measures { depth_of, tail_clearance }
import ../helpers/spot { Spot }
import ../weather { Light }

test "a tip is pinned at its notches' depth, and gains one only while its tail touches something" {
  for luck in 0..4 {
    var meadow = three_seeds_among_pebbles(luck), notches = 0
    for tick in 0..3600 {
      earlier = copy meadow
      _ = meadow.tick(tending(meadow, tick))
      for id, seed in meadow.seeds {
        if not seed.drill.is_buried() { continue }
        expect depth_of(seed).is_near(6.0 * F64(seed.drill.notches), 1e-6)
        if seed.drill.notches > earlier.seeds[id].drill.notches {
          expect tail_clearance(earlier, id) < 2.5
          notches += 1
        }
      }
    }

    expect notches >= 6
  }
}

test "a seed in steady air stops drilling" {
  var meadow = three_seeds_among_pebbles(0)
  for _ in 0..2400 { _ = meadow.tick(shade) }
  for _ in 0..600 { expect meadow.tick(shade).is_empty() }
}

test "a pebble that's dropped on a buried seed doesn't shift its tip" {
  var meadow = drilled_to(2)
  tip = meadow.seeds[1].body.points[0]
  meadow.pebbles.push(Pebble.resting_at(50.0, 36.0))
  meadow.take_hold(meadow.pebbles[0].center)
  meadow.move_hand(Vector { x: tip.x, y: 100.0 })
  for _ in 0..30 { _ = meadow.tick(shade) }
  expect meadow.pebbles[0].center.y == 100.0
  meadow.let_go()
  for _ in 0..120 { _ = meadow.tick(shade) }
  expect meadow.pebbles[0] == Pebble.resting_at(tip.x, 36.0)
  expect meadow.seeds[1].body.points[0].x == tip.x and meadow.seeds[1].body.points[0].y >= tip.y
}

test "a pebble that's held just above a tail doesn't brace it" {
  var meadow = drilled_to(5), ticks_clear = 0
  meadow.pebbles.push(Pebble.resting_at(50.0, 36.0))
  meadow.take_hold(meadow.pebbles[0].center)
  for tick in 0..3000 {
    if tick % 30 == 0 {
      meadow.move_hand(meadow.seeds[1].tail()[0] - Vector { y: 51.0 })
    }

    earlier = copy meadow
    _ = meadow.tick(tending(meadow, tick))
    if tail_clearance(earlier, 1) < 2.5 { continue }
    ticks_clear += 1
    expect meadow.seeds[1].brace is none
    expect meadow.seeds[1].drill.notches == earlier.seeds[1].drill.notches
  }

  expect ticks_clear > 500
}

// Whatever the player does

type Move =
  | drop(Spot)
  | mist(Spot)
  | sun(u8)
  | sky(Light)
  | take_hold(Spot)
  | seize(u8)
  | drag(Spot)
  | let_go
  | put_back

fn make_move(edit meadow: Meadow, edit weather: Weather, move: Move) {
  match move {
    :drop(spot) => meadow.drop_seed(spot.place())
    :mist(spot) => weather.mist = spot.place()
    :sun(x) => weather = Weather { sun_x: F64(x) * 4.0, light: weather.light }
    :sky(light) => weather.light = light
    :take_hold(spot) => meadow.take_hold(spot.place())
    :seize(n) => meadow.take_hold(meadow.seeds.value_at(0).body.points[n % 12])
    :drag(spot) => meadow.move_hand(spot.place())
    :let_go => meadow.let_go()
    :put_back => {
      meadow.let_go()
      _ = meadow.put_back()
    }
  }
}

test "whatever the player does, seeds stay whole, within reach and no deeper than their notches" (
  moves: List<Move>,
) {
  set_time_limit(5m)
  var meadow = three_seeds_among_pebbles(moves.size), weather = Weather { sun_x: 500.0 }
  for move in moves {
    make_move(edit meadow, edit weather, move)
    for _ in 0..12 { _ = meadow.tick(weather) }
    for _, seed in meadow.seeds {
      expect seed.sticks().all(stick => stick.from.distance_to(stick.to) < 70.0)
      if seed.drill.is_buried() {
        expect depth_of(seed).is_near(6.0 * F64(seed.drill.notches), 1e-6)
        continue
      }

      expect seed.body.points.all(it => it.y < terrain.ground_y(it.x) + 3.0)
      expect seed.body.points[..2].all(it => 0.0 < it.x < 1000.0)
    }
  }
}

// Two of its three seeds are already buried, which a short run from the start would never reach.
fn half_sown() -> Meadow {
  var meadow = three_seeds_among_pebbles(1)
  for tick in 0..3600 {
    if meadow.seeds.count((_, seed) => seed.drill.notches >= 2) >= 2 { return meadow }
    _ = meadow.tick(tending(meadow, tick))
  }

  panic("two seeds never dug in")
}

// `dangle` holds a pebble somewhere near one of a seed's points.
type Meddling = play(Move) | dangle(point: u8, x: i8, y: i8)
type Meddlings = List<Meddling> where it.size <= 12

fn meddle(edit meadow: Meadow, edit weather: Weather, meddling: Meddling) {
  match meddling {
    :play(move) => make_move(edit meadow, edit weather, move)
    :dangle(point, x, y) => {
      near = meadow.seeds.value_at(0).body.points[point % 12]
      meadow.grasp = :pebble(0, Vector {})
      meadow.move_hand(near + Vector { x: F64(x), y: F64(y) } / 2.0)
    }
  }
}

test "whatever the player does, a tail is braced just when it touches, and a tip keeps its place" (
  meddlings: Meddlings,
) {
  set_time_limit(5m)
  var meadow = half_sown(), weather = Weather { sun_x: 500.0 }
  for meddling in meddlings {
    meddle(edit meadow, edit weather, meddling)
    for _ in 0..30 {
      var earlier = copy meadow
      _ = meadow.tick(weather)

      // A tail feels the pebbles where they've just fallen to.
      earlier.pebbles = meadow.pebbles
      for id, seed in meadow.seeds {
        (was, clearance) = (earlier.seeds[id], tail_clearance(earlier, id))
        if seed.brace is none { expect clearance > 1.5 } else { expect clearance < 2.5 }
        if seed.drill.is_buried() {
          expect seed.body.points[0].x == was.body.points[0].x
          expect depth_of(seed).is_near(6.0 * F64(seed.drill.notches), 1e-6)
        }
      }
    }
  }
}
