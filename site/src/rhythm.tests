import ./bristle { Moisture, bristle_with }
import ./helpers/airs { daylight, shade }
import ./meadow { drilled_among_pebbles }
import ./seed { with_bristle }

// What the lens says of a seed at this depth, in this air, whose tail has one moisture throughout.
fn reading(notches: Int, air: Str, screw: [Moisture], tail: Moisture) -> Text {
  bristle = bristle_with(screw + List.filled(4, tail))
  seed = with_bristle(drilled_among_pebbles(notches).seeds[1], bristle)
  middle = seed.body.points[4]
  weather = match air {
    "beam" => Weather { sun_x: middle.x }
    "mist" => Weather { sun_x: middle.x, mist: middle }
    "daylight" => daylight
    "night" => Weather { sun_x: middle.x, light: :night }
    else => shade
  }

  advice_for(rhythm_of(seed, weather), weather.light)
}

fn even(moisture: Moisture) -> List<Moisture> { List.filled(6, moisture) }

test "a drying corkscrew is winding until its average is 5%, however wet its tail is" {
  air = each("beam", "daylight")
  expect reading(3, air, [0, 8000, 4000, 4000, 2000, 6000], 4000) == "Winding: wait"
  expect reading(3, air, [0, 0, 3001, 0, 0, 0], 0) == "Winding: wait"
  expect reading(3, air, [0, 0, 3000, 0, 0, 0], soaked) == "Wound up: wet it now"
}

test "a dampening corkscrew is unwinding until its average is 95%" {
  (air, unwound) = each(("mist", "Unwound: dry it now"), ("night", "Unwound: wait for dawn"))
  expect reading(3, air, even(9490), soaked) == "Unwinding: wait"
  expect reading(3, air, [9499, 9500, 9500, 9500, 9500, 9500], soaked) == "Unwinding: wait"
  expect reading(3, air, even(9500), 0) == unwound
}

test "an unwound corkscrew is to be dried by day, and with the switch off" {
  expect reading(3, each("daylight", "beam", "shade"), even(9500), 0) == "Unwound: dry it now"
}

test "a corkscrew rests when its average is steady, whatever its tail or each section is doing" {
  expect reading(3, "shade", even(6000), 0) == "Resting"
  expect reading(3, "shade", [1000, 9000, 6000, 6000, 6000, 6000], 6000) == "Resting"
}

test "at full depth it's to be watered, whatever its moisture" {
  expect reading(8, "beam", even(each(0, 4000, soaked)), 0) == "Sown: water it"
}
