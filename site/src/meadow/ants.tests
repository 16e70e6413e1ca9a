import ../helpers/airs { dew, shade }
import ../helpers/ticks { pass_ticks }

// One that goes tail first can snag on a pebble, and then the ants give up on it.
test "the ants drag a loose seed into the nest, and over a pebble if it goes head first" {
  var meadow = meadow_with([620.0], [], each(0..6))
  is_head_first = meadow.seeds[1].body.points[0].x > 620.0
  if is_head_first { meadow.pebbles.push(Pebble.resting_at(800.0, 30.0)) }
  for _ in 0..60 * 150 { _ = meadow.tick(shade) }
  expect meadow.seeds.is_empty() and meadow.taken == 1
}

test "the ants walk past a buried seed" {
  var meadow = drilled_to(1)
  for _ in 0..60 * 150 { _ = meadow.tick(shade) }
  expect meadow.seeds[1].drill.is_buried() and meadow.taken == 0
}

test "an ant that's hauling near the nest at dusk gets its seed home in the dark" {
  var meadow = meadow_with([740.0], [], each(0..6))
  for _ in 0..60 * 60 {
    if meadow.ants.any(ant => ant.load() is not none and ant.at.x > 775.0) { break }
    _ = meadow.tick(shade)
  }

  expect meadow.taken == 0
  pass_ticks(edit meadow, 12 * 60, dew)
  expect meadow.taken == 1
}
