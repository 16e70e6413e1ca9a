import ../body { is_still }
import ../garden_text
import ../helpers/airs { changeable, daylight, dew, opening_weather, shade }
import ../helpers/spot { Spot }
import ../helpers/ticks { pass_tick, pass_ticks, pass_until }
import ../opening { first_meadow, opening_meadow, opening_setting }

// Takes seed 1 by the neck, holds it there for a second, and lets go.
fn carry(edit meadow: Meadow, to: Vector) {
  meadow.take_hold(meadow.seeds[1].body.points[1])
  expect meadow.grasp.holds_seed(1)
  meadow.move_hand(to)
  pass_ticks(edit meadow, 60, shade)
  expect not meadow.can_put_back()
  meadow.let_go()
}

fn expect_refused(take meadow: Meadow) {
  before = garden_text.write(meadow, opening_setting)
  expect not meadow.can_put_back() and meadow.put_back() is none
  expect garden_text.write(meadow, opening_setting) == before
}

test "a seed whose moisture hasn't changed lies just as it did, and stays there" {
  var meadow = lone_seed(400.0, 6000, each(0..8))
  lay = copy meadow.seeds[1].body.points
  carry(edit meadow, Vector { x: 700.0, y: 60.0 })
  pass_ticks(edit meadow, 15, shade)
  expect meadow.put_back() is not none
  expect meadow.seeds[1].body.points == lay and is_still(meadow.seeds[1].body)
  expect_refused(meadow)
  pass_ticks(edit meadow, 60, shade)
  expect meadow.seeds[1].body.points[0].distance_to(lay[0]) < 1.0
}

// Left with its bristle in the soil, one of these would be thrown as much as 160 units high.
test "a seed that has coiled or straightened since arrives clear of the soil, and isn't thrown" {
  (from, to): (Moisture, Moisture) = (each(0, 6000, soaked), each(0, 6000, soaked))
  for luck in 0..20 {
    var meadow = lone_seed(250.0 + 20.0 * F64(luck), from, luck)
    lay = copy meadow.seeds[1].body.points
    carry(edit meadow, Vector { x: 500.0, y: 60.0 })
    meadow = with_moisture(meadow, to)
    expect meadow.put_back() is not none
    arrived = copy meadow.seeds[1].body
    expect arrived.points[..2] == lay[..2] and is_still(arrived)
    expect arrived.points.all(point => point.y < terrain.ground_y(point.x) + 0.5)
    for _ in 0..30 {
      pass_tick(edit meadow, shade)
      expect meadow.seeds[1].body.center().y > arrived.center().y - 10.0
    }
  }
}

// How far seed 1's tip gets from where it is now, in a second and a half of shade.
fn furthest_stray(take meadow: Meadow) -> F64 {
  start = copy meadow.seeds[1].body.points[0]
  var furthest = 0.0
  for _ in 0..90 {
    pass_tick(edit meadow, shade)
    furthest = max(furthest, meadow.seeds[1].body.points[0].distance_to(start))
  }

  furthest
}

test "a seed that's put back just as its tail has sprung keeps its moisture, and isn't thrown" {
  var meadow = lone_seed(150.0, 6000, each(0..6))
  lay = copy meadow.seeds[1].body.points[0]
  carry(edit meadow, Vector { x: 500.0, y: 200.0 })
  beam = Weather { sun_x: 560.0 }
  pass_until(edit meadow, _ => beam, it => it.seeds[1].drill.is_springing)
  pass_ticks(edit meadow, each(0, 3, 6), beam)
  bristle = copy meadow.seeds[1].bristle
  expect meadow.put_back() is not none
  expect meadow.seeds[1].bristle == bristle and meadow.seeds[1].body.points[0] == lay
  expect furthest_stray(meadow) < 40.0
}

test "a pebble that was caught as it fell goes back there at rest, and falls again" {
  var meadow = drilled_among_pebbles(1)
  meadow.take_hold(meadow.pebbles[0].center)
  meadow.move_hand(Vector { x: 100.0, y: 50.0 })
  meadow.let_go()
  pass_ticks(edit meadow, 20, shade)
  caught = copy meadow.pebbles[0]
  meadow.take_hold(caught.center)
  meadow.move_hand(Vector { x: 800.0, y: 400.0 })
  meadow.let_go()
  _ = meadow.put_back()
  expect caught.fall_speed > 0.0 and meadow.pebbles[0] == Pebble { ..caught, fall_speed: 0.0 }
  pass_ticks(edit meadow, 60, shade)
  expect meadow.pebbles[0] == Pebble.resting_at(100.0, 36.0)
}

fn is_hauled(meadow: Meadow) -> Bool { meadow.ants.any(ant => ant.load() == some(1)) }

test "an ant lets go of a seed that's put back, even within its reach, and walks home" {
  var meadow = lone_seed(600.0, 6000, 1)
  meadow.take_hold(meadow.seeds[1].body.points[1])
  meadow.let_go()
  pass_until(edit meadow, _ => shade, is_hauled)
  pass_ticks(edit meadow, 20, shade)
  hauler = meadow.ants.find_where(ant => ant.load() == some(1)) else panic("it has let go")
  expect meadow.put_back() is not none and meadow.ants[hauler].errand == :going_home
  pass_until(edit meadow, _ => shade, it => it.ants[hauler].errand is :indoors(_))
  expect meadow.taken == 0
}

test "a seed that the ants have got home isn't put back" {
  var meadow = lone_seed(300.0, 6000, 1)
  carry(edit meadow, Vector { x: 700.0, y: 280.0 })
  pass_until(edit meadow, _ => shade, it => it.taken == 1)
  expect_refused(meadow)
}

test "a seed that has dug in since it was carried stays in its hole" {
  var meadow = lone_seed(500.0, 6000, 1)
  carry(edit meadow, Vector { x: 300.0, y: 280.0 })
  pass_until(edit meadow, changeable, it => it.seeds[1].drill.is_buried() or not it.can_put_back())
  expect meadow.seeds[1].drill.notches == 1
  expect_refused(meadow)
}

test "a seed that was pulled up, or right out, isn't pushed back in" {
  var meadow = drilled_among_pebbles(3)
  (rise, notches) = each((25.0, 2), (200.0, 0))
  carry(edit meadow, meadow.seeds[1].body.points[1] - Vector { y: rise })
  expect meadow.seeds[1].drill.notches == notches
  expect_refused(meadow)
}

test "a seed that was pulled out, and has dug as deep somewhere else, stays there" {
  var meadow = drilled_among_pebbles(1)
  carry(edit meadow, Vector { x: 200.0, y: 150.0 })
  expect meadow.seeds[1].drill.notches == 0
  pass_until(edit meadow, changeable, it => it.seeds[1].drill.notches == 1)
  expect_refused(meadow)
}

test "a buried seed that was only bent is stilled where it is, unless it has gone deeper or sprouted" {
  var meadow = drilled_among_pebbles(each(3, 8))
  carry(edit meadow, meadow.seeds[1].body.points[1] + Vector { x: 80.0 })
  var stilled = copy meadow
  expect stilled.put_back() is not none and is_still(stilled.seeds[1].body)
  expect stilled.seeds[1].body.points == meadow.seeds[1].body.points
  expect stilled.seeds[1].drill == meadow.seeds[1].drill
  notches = meadow.seeds[1].drill.notches
  pass_until(edit meadow, changeable, it => it.seeds.get(1)?.drill.notches != some(notches))
  expect_refused(meadow)
}

// A seed is caught at any angle and height, among the page's pebbles and seeds, and has any
// moisture by the time that it's put back.
test "however it was caught, a seed goes back clear of the soil, in a garden that can be kept" (
  luck: u8,
  toss: (u8, u8, u8, u8),
  moistures: (Moisture, Moisture),
) {
  set_time_limit(3m)
  (point, x, y, ticks) = toss
  var meadow = with_moisture(opening_meadow(luck), moistures.0)
  meadow.take_hold(meadow.seeds[1].body.points[point % 12])
  meadow.move_hand(Spot { x, y }.place())
  pass_ticks(edit meadow, ticks / 4, shade)
  lay = copy meadow.seeds[1].body.points
  meadow.take_hold(lay[1])
  meadow.move_hand(Vector { x: 500.0, y: 40.0 })
  pass_ticks(edit meadow, 10, shade)
  meadow.let_go()
  meadow = with_moisture(meadow, moistures.1)
  expect meadow.put_back() is some(:seed(was)) and was.id == 1
  arrived = meadow.seeds[1].body
  expect arrived.points[..2] == lay[..2] and is_still(arrived)
  expect arrived.points[2..].all(it => it.y < terrain.ground_y(it.x) + 0.5)
  text = garden_text.write(meadow, opening_setting)
  expect garden_text.read(text) is some(garden) and not garden.meadow.can_put_back()
}

// What a seed was doing when the fingers took hold, and for how many ticks.
type Doing = lying | springing(ticks: u8) | dragged(joint: u8, x: u8, ticks: u8)

fn set_going(edit meadow: Meadow, doing: Doing, air: Weather) {
  match doing {
    :lying => {}
    :springing(ticks) => {
      for _ in 0..600 {
        if not meadow.seeds[1].drill.is_springing { pass_tick(edit meadow, air) }
      }

      pass_ticks(edit meadow, ticks % 12, air)
    }
    :dragged(joint, x, ticks) => {
      meadow.take_hold(meadow.seeds[1].body.points[joint % 12])
      meadow.move_hand(Vector { x: 100.0 + 2.0 * F64(x), y: 300.0 })
      pass_ticks(edit meadow, ticks % 30, shade)
      meadow.let_go()
    }
  }
}

// How far seed 1's center of gravity rises, in a second of shade.
fn highest_rise(take meadow: Meadow) -> F64 {
  start = meadow.seeds[1].body.center().y
  var highest = 0.0
  for _ in 0..60 {
    pass_tick(edit meadow, shade)
    highest = max(highest, start - meadow.seeds[1].body.center().y)
  }

  highest
}

// Daylight or dew works the seed for five seconds, and it's put back at moments all through them.
// One that was caught in the air may fall or topple, so only its rise is judged.
test "whenever it was taken and whenever it's put back, a seed on clear ground isn't thrown" (
  doing: Doing,
  starts_dry: Bool,
  ends_dry: Bool,
  luck: u8,
) {
  set_time_limit(5m)
  var meadow = lone_seed(100.0 + 2.0 * F64(luck), if starts_dry { 0 } else { soaked }, luck)
  set_going(edit meadow, doing, if starts_dry { dew } else { daylight })
  if meadow.seeds[1].drill.is_buried() { return }
  carry(edit meadow, Vector { x: 400.0, y: 250.0 })
  for _ in 0..20 {
    pass_ticks(edit meadow, 15, if ends_dry { daylight } else { dew })
    var back = copy meadow
    if back.put_back() is none { return }
    expect highest_rise(back) < 15.0
    if doing is :lying { expect furthest_stray(back) < 40.0 }
  }
}

test "a seed that was taken while its bristle was flexed isn't fired off by that" {
  var meadow = lone_seed(300.0, 0, 1)
  set_going(edit meadow, :dragged(each(u8(0), 4, 11), 200, each(u8(4), 8, 18)), shade)
  carry(edit meadow, Vector { x: 400.0, y: 100.0 })
  expect meadow.put_back() is not none and highest_rise(meadow) < 10.0
}

test "a straight seed whose head was pointing into the soil unbends, and isn't fired off by that" {
  var meadow = lone_seed(100.0, soaked, 0)
  set_going(edit meadow, :dragged(0, 45, 4), shade)
  carry(edit meadow, Vector { x: 400.0, y: 250.0 })
  expect meadow.put_back() is not none and highest_rise(meadow) < 10.0
}

test "a garden that's kept while a seed is settling plays on just as it would have" {
  var meadow = first_meadow
  pass_ticks(edit meadow, 3 * 60, opening_weather)
  meadow.take_hold(meadow.seeds[4].body.points[1])
  meadow.move_hand(Vector { x: 700.0, y: 60.0 })
  pass_ticks(edit meadow, 60, opening_weather)
  meadow.let_go()
  expect meadow.put_back() is some(:seed(was)) and was.id == 4
  pass_ticks(edit meadow, 5, opening_weather)
  text = garden_text.write(meadow, opening_setting)
  expect text.contains(`"settling":25`)
  var garden = garden_text.read(text) else panic("it was refused")
  pass_ticks(edit meadow, 10 * 60, opening_weather)
  pass_ticks(edit garden.meadow, 10 * 60, opening_weather)
  expect garden_text.write(garden.meadow, garden.setting)
    == garden_text.write(meadow, opening_setting)
}
