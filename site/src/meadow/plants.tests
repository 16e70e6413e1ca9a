import ../helpers/airs { daylight, dew, shade }
import ../helpers/ticks { pass_tick, pass_ticks }
import ../seed { unwatered }

fn mist_first_seed(edit meadow: Meadow, ticks: Int) {
  weather = Weather { ..shade, mist: meadow.seeds[1].body.points[0] }
  for _ in 0..ticks {
    _ = meadow.tick(weather)
    _ = meadow.sprout()
  }
}

// Sprouting

// A lone seed that's sown, and has had no water.
fn sown_dry() -> Meadow {
  var meadow = drilled_to(8)
  meadow.seeds[1] = unwatered(meadow.seeds[1])
  meadow
}

// Gives up after ten seconds.
fn ticks_until_sprouted(take meadow: Meadow, weather: Weather) -> Int? {
  for ticks in 1..=600 {
    pass_tick(edit meadow, weather)
    if meadow.sprouted > 0 { return ticks }
  }

  none
}

test "a sown seed sprouts where it is, after two seconds of mist" {
  var meadow = drilled_to(8)
  x = meadow.seeds[1].body.points[0].x
  for _ in 0..300 { _ = meadow.tick(Weather { sun_x: x }) }
  mist_first_seed(edit meadow, 118)
  expect meadow.plants.is_empty()
  mist_first_seed(edit meadow, 2)
  expect meadow.seeds.is_empty() and meadow.sprouted == 1 and meadow.plants[0].foot().x == x
}

test "a sown seed sprouts after eight seconds of dew, or two if it's misted at night" {
  meadow = sown_dry()
  mist = meadow.seeds[1].body.points[0]
  expect ticks_until_sprouted(meadow, dew) == some(480)
  expect ticks_until_sprouted(meadow, Weather { ..dew, sun_x: mist.x }) == some(480)
  expect ticks_until_sprouted(meadow, Weather { ..dew, mist }) == some(120)
  expect ticks_until_sprouted(meadow, daylight) is none
}

test "seconds of dew and of mist add up, across the daylight between them" {
  var meadow = sown_dry()
  mist = meadow.seeds[1].body.points[0]
  pass_ticks(edit meadow, 240, dew)
  pass_ticks(edit meadow, 600, daylight)
  expect ticks_until_sprouted(meadow, Weather { ..daylight, mist }) == some(60)
  pass_ticks(edit meadow, 30, Weather { ..daylight, mist })
  expect ticks_until_sprouted(meadow, dew) == some(120)
}

test "a seed that's pulled up a notch loses its dew, and gathers none until it's sown again" {
  var meadow = drilled_to(8)
  pass_ticks(edit meadow, 400, dew)
  meadow.seeds[1].pull()
  for tick in 0..20_000 {
    if meadow.seeds[1].drill.is_sown() { break }
    _ = meadow.tick(if tick / 720 % 2 == 0 { daylight } else { dew })
  }

  // The tick that sows it may be its first of dew.
  expect ticks_until_sprouted(meadow, dew) is some(479 | 480)
}

test "a sown seed doesn't sprout out of the player's fingers" {
  var meadow = drilled_to(8)
  tip = meadow.seeds[1].body.points[0]
  meadow.take_hold(tip)
  mist_first_seed(edit meadow, 200)
  meadow.move_hand(Vector { x: tip.x, y: 50.0 })
  expect meadow.plants.is_empty() and meadow.seeds[1].drill.notches == 0
}

test "beyond twelve plants, the oldest makes way" {
  var meadow = drilled_to(8)
  husk = meadow.seeds[1].anchor() else panic("it isn't buried")
  meadow.plants = List.filled_by(12, i => Plant { id: 100 + i, husk })
  mist_first_seed(edit meadow, 120)
  expect meadow.plants.map(it => it.id) == List.filled_by(11, i => 101 + i) + [1]
}

// Growing and flinging

test "a plant that sprouts at dawn ripens 11.3 seconds into the night, and flings at the next dawn" {
  var meadow = drilled_to(8)
  mist_first_seed(edit meadow, 120)
  night = Weather { ..dew, sun_x: meadow.plants[0].foot().x }
  pass_ticks(edit meadow, 18 * 60, daylight)
  pass_ticks(edit meadow, 679, night)
  expect meadow.plants[0].growth == plant.ripe - 1
  pass_ticks(edit meadow, 41, night)
  expect meadow.plants[0].growth == plant.ripe and meadow.seeds.is_empty()
  pass_tick(edit meadow, daylight)
  expect meadow.seeds.keys() == [2, 3]
}

test "a ripe plant waits for the sun, and then flings two seeds, once" {
  var meadow = drilled_to(8)
  mist_first_seed(edit meadow, 120)
  x = meadow.plants[0].foot().x
  for _ in 0..6000 { meadow.grow(shade) }
  expect meadow.seeds.is_empty()
  for _ in 0..6000 { meadow.grow(Weather { sun_x: x }) }
  for _ in 0..120 { _ = meadow.tick(shade) }
  expect meadow.seeds.keys() == [2, 3]
  expect meadow.seeds[2].body.center().x < x < meadow.seeds[3].body.center().x
}

// A ripe plant that has yet to fling, and this many seeds, which are numbered from 2.
fn ripe_plant_among(seeds: Int) -> Meadow {
  var meadow = drilled_to(8)
  mist_first_seed(edit meadow, 120)
  meadow.plants[0].growth = plant.ripe
  for _ in 0..seeds { meadow.drop_seed(Vector { x: 200.0, y: 200.0 }) }
  meadow
}

fn lose_seed(edit meadow: Meadow, id: Int) {
  _ = meadow.seeds.swap_remove(id)
  meadow.taken += 1
}

test "a ripe plant with one place left flings one seed, and no more when another comes free" {
  var meadow = ripe_plant_among(7)
  beam = Weather { sun_x: meadow.plants[0].foot().x }
  meadow.grow(beam)
  expect meadow.seeds.size == 8 and meadow.scattered == 9 and meadow.plants[0].has_flung
  lose_seed(edit meadow, 2)
  for _ in 0..600 { meadow.grow(beam) }
  expect meadow.seeds.size == 7 and meadow.scattered == 9
}

test "a ripe plant with no place left waits, and flings one seed as soon as one is free" {
  var meadow = ripe_plant_among(8)
  beam = Weather { sun_x: meadow.plants[0].foot().x }
  for _ in 0..600 { meadow.grow(beam) }
  expect meadow.scattered == 9 and not meadow.plants[0].has_flung
  lose_seed(edit meadow, 2)
  meadow.grow(beam)
  expect meadow.seeds.size == 8 and meadow.scattered == 10 and meadow.plants[0].has_flung
}
