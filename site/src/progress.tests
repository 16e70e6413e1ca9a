import ./helpers/airs { shade, tending }
import ./helpers/ticks { pass_tick }
import ./terrain { Pebble }
import ./vector { Vector }
import ./weather { Weather }

// Once a tip has caught, the hints ask for a pebble against any tail that swings free.
fn hold_pebble_to_tail(edit meadow: Meadow) {
  seed = meadow.seeds[1]
  if seed.brace is none { meadow.move_hand(seed.tail()[1] + Vector { y: 30.0 }) }
}

test "following the hints takes a seed from the surface to a second generation" {
  var meadow = Meadow([Pebble.resting_at(800.0, 34.0)], each(0..40))
  meadow.take_hold(meadow.pebbles[0].center)
  var hints: List<Hint> = [hint_for(Meadow([], 1), false)]
  meadow.drop_seed(Vector { x: 400.0, y: 200.0 })
  hints.push(hint_for(meadow, false))
  for tick in 0..20_000 {
    hint = hint_for(meadow, true)
    if hint != :theft and hints.last() != some(hint) { hints.push(hint) }
    if hint is :drilling | :deep and tick % 120 == 0 { hold_pebble_to_tail(edit meadow) }
    if meadow.scattered > 1 { break }
    var weather = if meadow.seeds.has(1) {
      tending(meadow, tick)
    } else if hint == :ripe {
      Weather { sun_x: meadow.plants[0].foot().x }
    } else {
      shade
    }

    if hint == :theft {
      weather.mist = meadow.ants.first_where(ant => ant.load() is not none)?.at
    }

    pass_tick(edit meadow, weather)
  }

  expect hints == [:bare, :welcome, :loose, :drilling, :deep, :sown, :growing, :ripe, :loose]
  expect tally_of(meadow) == Tally { loose: 2, buried: 0, sprouted: 1, taken: 0 }
}

test "no hint suggests sunlight or drying at night, and with the switch off they're as they were" {
  for hint in Hint.all {
    words = words_for(hint, :night).lower_ascii()
    expect not ["sun", "light", "beam", "dry"].any(word => words.contains(word))
    expect words_for(hint, :steady) == hint.words
  }
}
