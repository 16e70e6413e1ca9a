const on_pebble = Footing { brace: :pebble, is_tip_in_soil: true }
const on_soil = Footing { brace: :soil, is_tip_in_soil: true }
const in_the_air = Footing { brace: none, is_tip_in_soil: true }

test "a braced tail stores twist until there's enough for a notch" {
  var drill = Drill()
  expect drill.wind(399, on_pebble) == :nothing
  expect drill.stored == 399 and drill.notches == 0
  expect drill.wind(1, on_pebble) == :notch
  expect drill.stored == 0 and drill.notches == 1
}

test "the first notch is hardest, and the rest grow harder with depth" {
  costs = List.filled_by(8, depth => Drill { notches: Notches(depth) }.notch_cost())
  expect costs == [400, 240, 260, 280, 300, 320, 340, 360]
}

test "unwinding drives the tip down too" {
  var drill = Drill()
  _ = drill.wind(400, on_pebble)
  expect drill.wind(-240, on_pebble) == :notch
  expect drill.notches == 2
}

test "a free tail swings round, and the tip stays put" {
  var drill = Drill()
  for _ in 0..300 { expect drill.wind(6, in_the_air) == :nothing }
  expect drill.notches == 0 and drill.stored == 0 and drill.swung == 1800
}

// Mist unwinds the quickest corkscrew by about 14 degrees a tick.
test "a free tail stores nothing in mist, so its first touch gains no notch" {
  var drill = Drill { notches: 1 }
  for _ in 0..120 { _ = drill.wind(-14, in_the_air) }
  expect drill.wind(0, on_soil) == :nothing and drill.stored == 0
}

test "a tail slips on bare soil unless it's well wedged" {
  var slipping = Drill(), wedged = Drill()
  expect slipping.wind(251, on_soil) == :spring
  expect wedged.wind(251, Footing { ..on_soil, wedge: 200 }) == :nothing
  expect wedged.wind(149, Footing { ..on_soil, wedge: 200 }) == :notch
}

test "a spring lets all of the twist go, even though the tail is still touching" {
  var drill = Drill()
  _ = drill.wind(300, on_soil)
  for _ in 0..10 { _ = drill.wind(0, on_soil) }
  expect drill.stored == 0 and drill.swung == 300 and not drill.is_springing
}

test "a pebble holds all the way down, and then the tip goes no further" {
  var drill = Drill(), springs = 0
  for _ in 0..1000 {
    if drill.wind(5, on_pebble) == :spring {
      expect drill.is_sown()
      springs += 1
    }
  }

  expect drill.notches == 8 and springs == 3
}

test "a pull takes back one notch" {
  var drill = Drill { notches: 2 }
  drill.pull()
  expect drill.notches == 1
  drill.pull()
  drill.pull()
  expect drill.notches == 0
}
