import ./helpers/airs { daylight, dew, shade }

fn ant_at(x: F64, errand: Errand) -> Ant { Ant { errand, at: terrain.on_ground(x) } }

fn after_ticks(take ant: Ant, ticks: Int, morsels: [Morsel], weather: Weather) -> Ant {
  var rng = random.new(1)
  for _ in 0..ticks { _ = ant.tick(morsels, [], weather, edit rng) }
  ant
}

test "an ant picks up a seed on its way, but not one that's out of reach overhead" {
  overhead = Morsel { seed: 1, at: Vector { x: 480.0, y: 250.0 } }
  lying = Morsel { seed: 2, at: terrain.on_ground(440.0) }
  ant = after_ticks(ant_at(500.0, :foraging(100.0)), 60, [overhead, lying], shade)
  expect ant.load() == some(2)
}

test "an ant gives up a seed that's gone, or that has jumped away" {
  jumped = Morsel { seed: 1, at: Vector { x: 500.0, y: 250.0 } }
  expect after_ticks(ant_at(500.0, :hauling(1)), 1, [], shade).errand == :going_home
  expect after_ticks(ant_at(500.0, :hauling(1)), 1, [jumped], shade).errand == :going_home
}

test "mist makes an ant drop its seed and run home" {
  held = Morsel { seed: 1, at: terrain.on_ground(500.0) }
  misty = Weather { ..shade, mist: held.at }
  expect after_ticks(ant_at(500.0, :hauling(1)), 1, [held], misty).errand == :fleeing
  expect after_ticks(ant_at(500.0, :hauling(1)), 300, [held], misty).errand is :indoors(_)
}

test "the footpath goes over a pebble on the ground, and under one in the air" {
  pebble = Pebble.resting_at(300.0, 30.0)
  expect footpath(300.0, [pebble]).y.is_near(pebble.center.y - 30.0, 1e-9)
  expect footpath(300.0, [pebble.held_at(Vector { x: 300.0, y: 99.0 })]) == terrain.on_ground(300.0)
}

test "at night an empty ant walks home, past a seed that it would have taken by day" {
  (ant, lying) = (ant_at(800.0, :foraging(100.0)), Morsel { seed: 1, at: terrain.on_ground(815.0) })
  expect after_ticks(ant, 1, [lying], daylight).load() == some(1)
  walking = after_ticks(ant, 50, [lying], dew)
  expect walking.errand == :going_home and walking.walked.is_near(50.0 * walking_speed, 1e-9)
  expect after_ticks(ant, 200, [lying], dew).errand is :indoors(_)
}

test "at night a hauling ant carries on, unless it's misted" {
  (ant, held) = (ant_at(500.0, :hauling(1)), Morsel { seed: 1, at: terrain.on_ground(500.0) })
  expect after_ticks(ant, 60, [held], dew) == after_ticks(ant, 60, [held], shade)
  expect after_ticks(ant, 60, [held], dew).load() == some(1)
  expect after_ticks(ant, 1, [held], Weather { ..dew, mist: held.at }).errand == :fleeing
}

test "an ant's wait stands still at night, even if it's over" {
  ant = Ant { errand: :indoors(each(0, 1, 900)) }
  expect after_ticks(ant, 720, [], dew) == ant
}
