import ./bristle { bristle_with }
import ./helpers/airs { daylight, dew, shade, tending }
import ./helpers/spot { Spot }
import ./helpers/ticks { pass_tick, pass_ticks }
import ./opening { opening_meadow }
import ./seed { unwatered, with_bristle }
import ./weather { Light }

fn meadow_with(places: [F64], pebbles: List<Pebble>, luck: Int) -> Meadow {
  var meadow = Meadow(pebbles, luck)
  for x in places { meadow.drop_seed(Vector { x, y: 200.0 }) }
  meadow
}

fn three_seeds_among_pebbles(luck: Int) -> Meadow {
  pebbles: List<Pebble> = [Pebble.resting_at(350.0, 30.0), Pebble.resting_at(620.0, 36.0)]
  meadow_with([500.0, 400.0, 650.0], pebbles, luck)
}

// These two measure the picture afresh, and share nothing with the code that finds what's touching.
fn gap_to(pebble: Pebble, point: Vector) -> F64 {
  below = point.y - (pebble.center.y + 0.58 * pebble.radius)
  max(point.distance_to(pebble.center) - pebble.radius, below)
}

fn tail_clearance(meadow: Meadow, id: Int) -> F64 {
  var least = 1000.0
  for point in meadow.seeds[id].body.points[7..] {
    least = min(least, terrain.ground_y(point.x) - point.y)
    for pebble in meadow.pebbles { least = min(least, gap_to(pebble, point)) }
    for other, seed in meadow.seeds {
      if other == id { continue }
      for i in 0..11 {
        for step in 0..=20 {
          along = seed.body.points[i].toward(seed.body.points[i + 1], F64(step) / 20.0)
          least = min(least, point.distance_to(along) - 6.0)
        }
      }
    }
  }

  least
}

fn depth_of(seed: Seed) -> F64 {
  seed.body.points[0].y - terrain.ground_y(seed.body.points[0].x)
}

test "a tip is pinned at its notches' depth, and gains one only while its tail touches something" {
  for luck in 0..4 {
    var meadow = three_seeds_among_pebbles(luck), notches = 0
    for tick in 0..3600 {
      earlier = copy meadow
      _ = meadow.tick(tending(meadow, tick))
      for id, seed in meadow.seeds {
        if not seed.drill.is_buried() { continue }
        expect depth_of(seed).is_near(6.0 * F64(seed.drill.notches), 1e-6)
        if seed.drill.notches > earlier.seeds[id].drill.notches {
          expect tail_clearance(earlier, id) < 2.5
          notches += 1
        }
      }
    }

    expect notches >= 6
  }
}

// A lucky seed can dig in at its first try, so the hops are counted over all six.
test "lone seeds on bare soil hop about, and each digs in" {
  var springs = 0
  for luck in 0..6 {
    var meadow = meadow_with([500.0], [], luck)
    for tick in 0..3600 {
      springs += meadow.tick(tending(meadow, tick)).count(it => it.kind == :spring)
    }

    expect meadow.seeds[1].drill.notches >= 2
  }

  expect springs >= 18
}

test "a seed in steady air stops drilling" {
  var meadow = three_seeds_among_pebbles(0)
  for _ in 0..2400 { _ = meadow.tick(shade) }
  for _ in 0..600 { expect meadow.tick(shade).is_empty() }
}

test "a spring kicks a seed that's within reach of the tail, and no other" {
  var meadow = meadow_with([400.0, 400.0, 780.0], [], 1)
  for _ in 0..90 { _ = meadow.tick(shade) }
  var quiet = copy meadow
  meadow.kick_neighbors(1)
  for _ in 0..8 { _ = (meadow.tick(shade), quiet.tick(shade)) }
  expect meadow.seeds[2].body.center().y < quiet.seeds[2].body.center().y - 5.0
  expect meadow.seeds[3].body.center() == quiet.seeds[3].body.center()
}

test "the first of two tangled seeds to spring knocks the other into the air" {
  var meadow = meadow_with([500.0, 500.0], [], 3), springs = List<Happening>()
  for _ in 0..90 { _ = meadow.tick(shade) }
  while springs.is_empty() {
    springs = meadow.tick(Weather { sun_x: 500.0 }).filter(it => it.kind == :spring)
  }

  other = 3 - springs[0].seed.id
  start = meadow.seeds[other].body.center()
  _ = meadow.tick(shade)
  expect springs.size == 1 and meadow.seeds[other].body.center().y < start.y - 2.0
}

// The moisture at which a bristle keeps still in the shade.
const settled = 6000

test "two seeds that tangle in the air come down" {
  var meadow = Meadow([], 17)
  for x in [400.0, 420.0] {
    meadow.add_seed(Vector { x }, Vector { x: 1.0 }, settled, Vector {})
  }

  for _ in 0..300 { _ = meadow.tick(shade) }
  expect meadow.seeds.all((_, seed) => seed.body.center().y > 250.0)
}

type Toss { x: i8, y: i8, angle: u8 }
type Tangle = List<Toss> where 2 <= it.size <= 4

fn mean_height(seeds: [Seed]) -> F64 { -seeds.sum(seed => seed.body.center().y) / F64(seeds.size) }

// Seeds may push each other about, but between them they can't push against gravity.
test "however seeds are tangled in the air, they fall as fast as they would apart" (
  tangle: Tangle,
  luck: u8,
) {
  var together = Meadow([], luck)
  for toss in tangle {
    heading = Vector.heading(F64(toss.angle) / 40.0)
    middle = Vector { x: 500.0 + F64(toss.x) / 4.0, y: -100.0 + F64(toss.y) / 4.0 }
    together.add_seed(middle - heading * 100.0, heading, settled, Vector {})
  }

  var apart = together.seeds.map((id, seed) => {
    Meadow { ..together, seeds: Map.of([seed], it => (id, it)), taken: tangle.size - 1 }
  })

  for _ in 0..30 {
    _ = together.tick(shade)
    for edit alone in apart { _ = alone.tick(shade) }
  }

  expected = mean_height(apart.flat_map(alone => alone.seeds.values()))
  expect mean_height(together.seeds.values()).is_near(expected, 2.0)
}

test "a falling seed bumps into a neighbor that's on the soil, on a pebble or in the fingers" {
  var meadow = Meadow([], 1)
  meadow.add_seed(Vector { x: 400.0, y: 80.0 }, Vector { x: 1.0 }, settled, Vector {})
  match each("soil", "pebbles", "fingers") {
    "pebbles" => meadow.pebbles = [410.0, 470.0, 530.0, 590.0].map(x => Pebble.resting_at(x, 36.0))
    "fingers" => meadow.take_hold(meadow.seeds[1].body.points[2])
    else => {}
  }

  for _ in 0..240 { _ = meadow.tick(shade) }
  above = meadow.seeds[1].body.points[2] - Vector { x: 60.0, y: 12.0 }
  meadow.add_seed(above, Vector { x: 1.0 }, settled, Vector {})
  var alone = copy meadow
  alone.grasp = :nothing
  _ = alone.seeds.swap_remove(1)
  alone.taken = 1
  for _ in 0..12 { _ = (meadow.tick(shade), alone.tick(shade)) }
  expect meadow.seeds[2].body.center().distance_to(alone.seeds[2].body.center()) > 1.0
}

test "there's room for eight seeds" {
  expect meadow_with(List.filled(12, 500.0), [], 0).seeds.size == 8
}

// The first seed, tended until it's this many notches deep.
fn drilled_to(notches: Int) -> Meadow {
  var meadow = meadow_with([500.0], [], 1)
  for tick in 0..20_000 {
    if meadow.seeds[1].drill.notches == notches { return meadow }
    _ = meadow.tick(tending(meadow, tick))
  }

  panic("the seed never got that deep")
}

test "pulling upward gives one notch at a time, and then the seed comes free" {
  var meadow = drilled_to(3)
  neck = meadow.seeds[1].body.points[1]
  meadow.take_hold(neck)
  for (rise, notches) in [
    (-50.0, 3), (23.0, 3), (25.0, 2), (0.0, 2), (32.0, 2), (34.0, 1), (200.0, 0),
  ] {
    meadow.move_hand(neck - Vector { y: rise })
    expect meadow.seeds[1].drill.notches == notches
    if notches > 0 {
      expect depth_of(meadow.seeds[1]).is_near(6.0 * F64(notches), 1e-6)
    }
  }

  for _ in 0..60 { _ = meadow.tick(shade) }
  expect meadow.seeds[1].body.points[1].distance_to(neck - Vector { y: 200.0 }) < 3.0
}

test "fingers that drag a buried seed sideways or down, wherever they hold it, gain nothing" {
  var meadow = drilled_to(3)
  (tip, start) = (meadow.seeds[1].body.points[0], meadow.seeds[1].body.points[each(0, 1, 6, 11)])
  meadow.take_hold(start)
  expect meadow.grasp.holds_seed(1)
  for (x, y) in [(400.0, 0.0), (-400.0, -23.0), (0.0, 100.0), (300.0, -23.0)] {
    meadow.move_hand(start + Vector { x, y })
    for _ in 0..30 { _ = meadow.tick(shade) }
    expect meadow.seeds[1].body.points[0].x == tip.x and meadow.seeds[1].body.points[0].y >= tip.y
  }
}

test "a pebble that's dropped on a buried seed doesn't shift its tip" {
  var meadow = drilled_to(2)
  tip = meadow.seeds[1].body.points[0]
  meadow.pebbles.push(Pebble.resting_at(50.0, 36.0))
  meadow.take_hold(meadow.pebbles[0].center)
  meadow.move_hand(Vector { x: tip.x, y: 100.0 })
  for _ in 0..30 { _ = meadow.tick(shade) }
  expect meadow.pebbles[0].center.y == 100.0
  meadow.let_go()
  for _ in 0..120 { _ = meadow.tick(shade) }
  expect meadow.pebbles[0] == Pebble.resting_at(tip.x, 36.0)
  expect meadow.seeds[1].body.points[0].x == tip.x and meadow.seeds[1].body.points[0].y >= tip.y
}

test "a pebble that's held just above a tail doesn't brace it" {
  var meadow = drilled_to(5), ticks_clear = 0
  meadow.pebbles.push(Pebble.resting_at(50.0, 36.0))
  meadow.take_hold(meadow.pebbles[0].center)
  for tick in 0..3000 {
    if tick % 30 == 0 {
      meadow.move_hand(meadow.seeds[1].tail()[0] - Vector { y: 51.0 })
    }

    earlier = copy meadow
    _ = meadow.tick(tending(meadow, tick))
    if tail_clearance(earlier, 1) < 2.5 { continue }
    ticks_clear += 1
    expect meadow.seeds[1].brace is none
    expect meadow.seeds[1].drill.notches == earlier.seeds[1].drill.notches
  }

  expect ticks_clear > 500
}

// Lets the seeds settle in the shade with no ants about, and picks up a pebble that's far from
// them.
fn at_rest(take meadow: Meadow) -> Meadow {
  meadow.ants = []
  for _ in 0..2400 { _ = meadow.tick(shade) }
  meadow.pebbles.push(Pebble.resting_at(50.0, 36.0))
  meadow.take_hold(meadow.pebbles[0].center)
  meadow
}

test "a pebble that's held well above a seed doesn't disturb it" {
  var meadow = at_rest(meadow_with([500.0], [], 1))
  var alone = copy meadow
  meadow.move_hand(meadow.seeds[1].body.points[11] - Vector { y: 50.0 })
  for _ in 0..60 { _ = (meadow.tick(shade), alone.tick(shade)) }
  expect meadow.seeds[1].body.center() == alone.seeds[1].body.center()
}

test "wherever a pebble is held, it pushes a seed that it overlaps and none that it's clear of" {
  alone = at_rest(each(meadow_with([500.0], [], 1), drilled_to(5)))
  (radius, points) = (each(20.0, 36.0), alone.seeds[1].body.points)
  var undisturbed = copy alone, clear = 0, overlapping = 0
  _ = undisturbed.tick(shade)
  for x in -60..=60 by 3 {
    for y in -60..=60 by 3 {
      var meadow = copy alone
      meadow.pebbles[0].radius = radius
      meadow.move_hand(points[11] + Vector { x: F64(x), y: F64(y) })
      gap = points.map(point => gap_to(meadow.pebbles[0], point)).min() else panic("no points")
      _ = meadow.tick(shade)
      is_pushed = meadow.seeds[1].body.points != undisturbed.seeds[1].body.points
      if gap > 2.5 {
        expect not is_pushed
        clear += 1
      } else if gap < -0.5 {
        expect is_pushed
        overlapping += 1
      }
    }
  }

  expect clear > 200 and overlapping > 200
}

type Move =
  | drop(Spot)
  | mist(Spot)
  | sun(u8)
  | sky(Light)
  | take_hold(Spot)
  | seize(u8)
  | drag(Spot)
  | let_go
  | put_back

fn make_move(edit meadow: Meadow, edit weather: Weather, move: Move) {
  match move {
    :drop(spot) => meadow.drop_seed(spot.place())
    :mist(spot) => weather.mist = spot.place()
    :sun(x) => weather = Weather { sun_x: F64(x) * 4.0, light: weather.light }
    :sky(light) => weather.light = light
    :take_hold(spot) => meadow.take_hold(spot.place())
    :seize(n) => meadow.take_hold(meadow.seeds.value_at(0).body.points[n % 12])
    :drag(spot) => meadow.move_hand(spot.place())
    :let_go => meadow.let_go()
    :put_back => {
      meadow.let_go()
      _ = meadow.put_back()
    }
  }
}

test "whatever the player does, seeds stay whole, within reach and no deeper than their notches" (
  moves: List<Move>,
) {
  set_time_limit(5m)
  var meadow = three_seeds_among_pebbles(moves.size), weather = Weather { sun_x: 500.0 }
  for move in moves {
    make_move(edit meadow, edit weather, move)
    for _ in 0..12 { _ = meadow.tick(weather) }
    for _, seed in meadow.seeds {
      expect seed.sticks().all(stick => stick.from.distance_to(stick.to) < 70.0)
      if seed.drill.is_buried() {
        expect depth_of(seed).is_near(6.0 * F64(seed.drill.notches), 1e-6)
        continue
      }

      expect seed.body.points.all(it => it.y < terrain.ground_y(it.x) + 3.0)
      expect seed.body.points[..2].all(it => 0.0 < it.x < 1000.0)
    }
  }
}

// Two of its three seeds are already buried, which a short run from the start would never reach.
fn half_sown() -> Meadow {
  var meadow = three_seeds_among_pebbles(1)
  for tick in 0..3600 {
    if meadow.seeds.count((_, seed) => seed.drill.notches >= 2) >= 2 { return meadow }
    _ = meadow.tick(tending(meadow, tick))
  }

  panic("two seeds never dug in")
}

// `dangle` holds a pebble somewhere near one of a seed's points.
type Meddling = play(Move) | dangle(point: u8, x: i8, y: i8)
type Meddlings = List<Meddling> where it.size <= 12

fn meddle(edit meadow: Meadow, edit weather: Weather, meddling: Meddling) {
  match meddling {
    :play(move) => make_move(edit meadow, edit weather, move)
    :dangle(point, x, y) => {
      near = meadow.seeds.value_at(0).body.points[point % 12]
      meadow.grasp = :pebble(0, Vector {})
      meadow.move_hand(near + Vector { x: F64(x), y: F64(y) } / 2.0)
    }
  }
}

test "whatever the player does, a tail is braced just when it touches, and a tip keeps its place" (
  meddlings: Meddlings,
) {
  set_time_limit(5m)
  var meadow = half_sown(), weather = Weather { sun_x: 500.0 }
  for meddling in meddlings {
    meddle(edit meadow, edit weather, meddling)
    for _ in 0..30 {
      var earlier = copy meadow
      _ = meadow.tick(weather)

      // A tail feels the pebbles where they've just fallen to.
      earlier.pebbles = meadow.pebbles
      for id, seed in meadow.seeds {
        (was, clearance) = (earlier.seeds[id], tail_clearance(earlier, id))
        if seed.brace is none { expect clearance > 1.5 } else { expect clearance < 2.5 }
        if seed.drill.is_buried() {
          expect seed.body.points[0].x == was.body.points[0].x
          expect depth_of(seed).is_near(6.0 * F64(seed.drill.notches), 1e-6)
        }
      }
    }
  }
}

// One that goes tail first can snag on a pebble, and then the ants give up on it.
test "the ants drag a loose seed into the nest, and over a pebble if it goes head first" {
  var meadow = meadow_with([620.0], [], each(0..6))
  is_head_first = meadow.seeds[1].body.points[0].x > 620.0
  if is_head_first { meadow.pebbles.push(Pebble.resting_at(800.0, 30.0)) }
  for _ in 0..60 * 150 { _ = meadow.tick(shade) }
  expect meadow.seeds.is_empty() and meadow.taken == 1
}

test "the ants walk past a buried seed" {
  var meadow = drilled_to(1)
  for _ in 0..60 * 150 { _ = meadow.tick(shade) }
  expect meadow.seeds[1].drill.is_buried() and meadow.taken == 0
}

fn mist_first_seed(edit meadow: Meadow, ticks: Int) {
  weather = Weather { ..shade, mist: meadow.seeds[1].body.points[0] }
  for _ in 0..ticks {
    _ = meadow.tick(weather)
    _ = meadow.sprout()
  }
}

test "a sown seed sprouts where it is, after two seconds of mist" {
  var meadow = drilled_to(8)
  x = meadow.seeds[1].body.points[0].x
  for _ in 0..300 { _ = meadow.tick(Weather { sun_x: x }) }
  mist_first_seed(edit meadow, 118)
  expect meadow.plants.is_empty()
  mist_first_seed(edit meadow, 2)
  expect meadow.seeds.is_empty() and meadow.sprouted == 1 and meadow.plants[0].foot().x == x
}

// A lone seed that's sown, and has had no water.
fn sown_dry() -> Meadow {
  var meadow = drilled_to(8)
  meadow.seeds[1] = unwatered(meadow.seeds[1])
  meadow
}

// Gives up after ten seconds.
fn ticks_until_sprouted(take meadow: Meadow, weather: Weather) -> Int? {
  for ticks in 1..=600 {
    pass_tick(edit meadow, weather)
    if meadow.sprouted > 0 { return ticks }
  }

  none
}

test "a sown seed sprouts after eight seconds of dew, or two if it's misted at night" {
  meadow = sown_dry()
  mist = meadow.seeds[1].body.points[0]
  expect ticks_until_sprouted(meadow, dew) == some(480)
  expect ticks_until_sprouted(meadow, Weather { ..dew, sun_x: mist.x }) == some(480)
  expect ticks_until_sprouted(meadow, Weather { ..dew, mist }) == some(120)
  expect ticks_until_sprouted(meadow, daylight) is none
}

test "seconds of dew and of mist add up, across the daylight between them" {
  var meadow = sown_dry()
  mist = meadow.seeds[1].body.points[0]
  pass_ticks(edit meadow, 240, dew)
  pass_ticks(edit meadow, 600, daylight)
  expect ticks_until_sprouted(meadow, Weather { ..daylight, mist }) == some(60)
  pass_ticks(edit meadow, 30, Weather { ..daylight, mist })
  expect ticks_until_sprouted(meadow, dew) == some(120)
}

test "a seed that's pulled up a notch loses its dew, and gathers none until it's sown again" {
  var meadow = drilled_to(8)
  pass_ticks(edit meadow, 400, dew)
  meadow.seeds[1].pull()
  for tick in 0..20_000 {
    if meadow.seeds[1].drill.is_sown() { break }
    _ = meadow.tick(if tick / 720 % 2 == 0 { daylight } else { dew })
  }

  // The tick that sows it may be its first of dew.
  expect ticks_until_sprouted(meadow, dew) is some(479 | 480)
}

test "a plant that sprouts at dawn ripens 11.3 seconds into the night, and flings at the next dawn" {
  var meadow = drilled_to(8)
  mist_first_seed(edit meadow, 120)
  night = Weather { ..dew, sun_x: meadow.plants[0].foot().x }
  pass_ticks(edit meadow, 18 * 60, daylight)
  pass_ticks(edit meadow, 679, night)
  expect meadow.plants[0].growth == plant.ripe - 1
  pass_ticks(edit meadow, 41, night)
  expect meadow.plants[0].growth == plant.ripe and meadow.seeds.is_empty()
  pass_tick(edit meadow, daylight)
  expect meadow.seeds.keys() == [2, 3]
}

test "an ant that's hauling near the nest at dusk gets its seed home in the dark" {
  var meadow = meadow_with([740.0], [], each(0..6))
  for _ in 0..60 * 60 {
    if meadow.ants.any(ant => ant.load() is not none and ant.at.x > 775.0) { break }
    _ = meadow.tick(shade)
  }

  expect meadow.taken == 0
  pass_ticks(edit meadow, 12 * 60, dew)
  expect meadow.taken == 1
}

test "a sown seed doesn't sprout out of the player's fingers" {
  var meadow = drilled_to(8)
  tip = meadow.seeds[1].body.points[0]
  meadow.take_hold(tip)
  mist_first_seed(edit meadow, 200)
  meadow.move_hand(Vector { x: tip.x, y: 50.0 })
  expect meadow.plants.is_empty() and meadow.seeds[1].drill.notches == 0
}

test "beyond twelve plants, the oldest makes way" {
  var meadow = drilled_to(8)
  husk = meadow.seeds[1].anchor() else panic("it isn't buried")
  meadow.plants = List.filled_by(12, i => Plant { id: 100 + i, husk })
  mist_first_seed(edit meadow, 120)
  expect meadow.plants.map(it => it.id) == List.filled_by(11, i => 101 + i) + [1]
}

test "a ripe plant waits for the sun, and then flings two seeds, once" {
  var meadow = drilled_to(8)
  mist_first_seed(edit meadow, 120)
  x = meadow.plants[0].foot().x
  for _ in 0..6000 { meadow.grow(shade) }
  expect meadow.seeds.is_empty()
  for _ in 0..6000 { meadow.grow(Weather { sun_x: x }) }
  for _ in 0..120 { _ = meadow.tick(shade) }
  expect meadow.seeds.keys() == [2, 3]
  expect meadow.seeds[2].body.center().x < x < meadow.seeds[3].body.center().x
}

// A ripe plant that has yet to fling, and this many seeds, which are numbered from 2.
fn ripe_plant_among(seeds: Int) -> Meadow {
  var meadow = drilled_to(8)
  mist_first_seed(edit meadow, 120)
  meadow.plants[0].growth = plant.ripe
  for _ in 0..seeds { meadow.drop_seed(Vector { x: 200.0, y: 200.0 }) }
  meadow
}

fn lose_seed(edit meadow: Meadow, id: Int) {
  _ = meadow.seeds.swap_remove(id)
  meadow.taken += 1
}

test "a ripe plant with one place left flings one seed, and no more when another comes free" {
  var meadow = ripe_plant_among(7)
  beam = Weather { sun_x: meadow.plants[0].foot().x }
  meadow.grow(beam)
  expect meadow.seeds.size == 8 and meadow.scattered == 9 and meadow.plants[0].has_flung
  lose_seed(edit meadow, 2)
  for _ in 0..600 { meadow.grow(beam) }
  expect meadow.seeds.size == 7 and meadow.scattered == 9
}

test "a ripe plant with no place left waits, and flings one seed as soon as one is free" {
  var meadow = ripe_plant_among(8)
  beam = Weather { sun_x: meadow.plants[0].foot().x }
  for _ in 0..600 { meadow.grow(beam) }
  expect meadow.scattered == 9 and not meadow.plants[0].has_flung
  lose_seed(edit meadow, 2)
  meadow.grow(beam)
  expect meadow.seeds.size == 8 and meadow.scattered == 10 and meadow.plants[0].has_flung
}

// The meadow with the page's own pebbles, without which it couldn't be kept.
pub fn among_pebbles(meadow: Meadow) -> Meadow {
  Meadow { ..meadow, pebbles: opening_meadow(1).pebbles }
}

// A lone seed that has just gained this notch, among the page's pebbles. It's for other files'
// tests.
pub fn drilled_among_pebbles(notches: Int) -> Meadow { among_pebbles(drilled_to(notches)) }

// A seed with this moisture and no stored twist, which has settled on bare soil with its tip at
// about `x`, to the left. It's for other files' tests.
pub fn lone_seed(x: F64, moisture: Moisture, luck: Int) -> Meadow {
  var meadow = Meadow([], luck)
  meadow.add_seed(Vector { x, y: 220.0 }, Vector { x: 1.0 }, moisture, Vector {})
  pass_ticks(
    edit meadow,
    240,
    if moisture == 0 { daylight } else if moisture == soaked { dew } else { shade },
  )
  meadow
}

// The meadow with every section of every seed at this moisture. It's for other files' tests.
pub fn with_moisture(take meadow: Meadow, moisture: Moisture) -> Meadow {
  for _, edit seed in meadow.seeds {
    seed = with_bristle(seed, bristle_with(List.filled(10, moisture)))
  }

  meadow
}

// The most that a meadow can hold, for other files' tests. Seed 17 is three notches deep, and the
// first ant is out foraging.
pub fn full_meadow() -> Meadow {
  var meadow = opening_meadow(1)
  var buried = Meadow { ..Meadow([], 1), scattered: 16, taken: 16 }
  buried.drop_seed(Vector { x: 500.0, y: 200.0 })
  for tick in 0..3600 {
    if buried.seeds[17].drill.notches < 3 { _ = buried.tick(tending(buried, tick)) }
  }

  husk = buried.seeds[17].anchor() else panic("it isn't buried")
  plants = List.filled_by(12, i => {
    tip = terrain.on_ground(F64(60 + 65 * i)) + Vector { y: 48.0 }
    Plant { id: i + 2, husk: body.Anchor { ..husk, tip }, growth: 300 * (i + 1) }
  })

  meadow = Meadow { ..meadow, seeds: buried.seeds, plants, scattered: 17, taken: 3, sprouted: 13 }
  meadow.ants[0].errand = :indoors(0)
  for i in 0..7 { meadow.drop_seed(Vector { x: F64(130 + 100 * i), y: 200.0 }) }
  for _ in 0..10 { _ = meadow.tick(shade) }
  meadow
}

// The ants have had this many seeds, and there are none left.
pub fn all_lost(taken: Int) -> Meadow {
  Meadow { ..among_pebbles(Meadow([], 1)), scattered: taken, taken }
}

// This many seeds have been lost, and an ant is about to get another home. It's for other files'
// tests.
pub fn about_to_lose_one(taken: Int, places: [F64]) -> Meadow {
  var meadow = all_lost(taken)
  for x in places { meadow.drop_seed(Vector { x, y: 200.0 }) }
  for _ in 0..60 * 120 {
    if meadow.ants.any(ant => ant.load() is not none and ant.at.x > 918.0) { return meadow }
    _ = meadow.tick(shade)
  }

  panic("no ant came near the nest with a seed")
}
