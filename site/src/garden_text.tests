import ./helpers/airs { sky_at, tending }
import ./helpers/older_garden { older_garden }
import ./helpers/spot { Spot }
import ./helpers/ticks { pass_tick, pass_ticks, pass_untouched }
import ./meadow { full_meadow }
import ./opening { opening_meadow }
import ./picture/strand { strand_of }
import ./vector { Vector }
import ./weather { Weather }

fn setting_for(meadow: Meadow) -> Setting {
  watched_id = meadow.seeds.keys().last() else 0
  Setting { sun_x: 612.5, watched_id, has_begun: true, sky: sky_at(53) }
}

fn text_of(meadow: Meadow) -> Text { write(meadow, setting_for(meadow)) }

test "a garden that's read back plays on just as it would have" {
  var meadow = full_meadow()
  var garden = read(text_of(meadow)) else panic("it was refused")
  expect garden.setting == setting_for(meadow)
  for _ in 0..1200 {
    pass_tick(edit meadow, Weather { sun_x: 400.0 })
    pass_tick(edit garden.meadow, Weather { sun_x: 400.0 })
  }

  expect text_of(garden.meadow) == text_of(meadow)
}

test "no garden is refused while seeds sprout, plants fling and ants haul" {
  set_time_limit(3m)
  var meadow = opening_meadow(each(1, 2))
  for tick in 0..15_000 {
    if meadow.seeds.is_empty() { meadow.drop_seed(Vector { x: 500.0, y: 150.0 }) }
    var weather = tending(meadow, tick, joint: 3)
    if meadow.plants.first() is some(plant) { weather.sun_x = plant.foot().x }
    pass_tick(edit meadow, weather)
    if tick % 20 == 0 { expect read(text_of(meadow)) is not none }
  }

  expect meadow.taken > 0 and meadow.plants.any(plant => plant.has_flung)
}

test "no garden is refused through ten days and nights" {
  set_time_limit(3m)
  var meadow = opening_meadow(1), sky = sky_at(0)
  for tick in 0..18_000 {
    pass_untouched(edit meadow, edit sky)
    if tick % 20 == 0 {
      expect read(write(meadow, Setting { ..setting_for(meadow), sky }))?.setting.sky == some(sky)
    }
  }

  expect meadow.plants.any(plant => plant.has_flung)
}

test "a garden from before days and nights is read whole, and needs just one more second of mist" {
  var garden = read(older_garden) else panic("it was refused")
  rewritten = write(garden.meadow, garden.setting)
  expect rewritten
      .replace(`,"settling":0`, "")
      .replace(`,"dew_ticks":0`, "")
      .replace(`,"sky":{"is_on":false,"ticks":0}`, "")
    == older_garden

  misty = Weather { sun_x: 900.0, mist: garden.meadow.seeds[2].body.points[0] }
  pass_ticks(edit garden.meadow, 59, misty)
  expect garden.meadow.sprouted == 1
  pass_tick(edit garden.meadow, misty)
  expect garden.meadow.sprouted == 2
}

// The fingers take a seed's point or a pebble, and jerk it from place to place before they let go.
type Jerks = List<Spot> where it.size <= 4
type Throw { grip: u8, jerks: Jerks, ticks: u8 }
type Throws = List<Throw> where it.size <= 5

test "however roughly it's handled, a garden is never refused, and comes back with empty fingers" (
  throws: Throws,
  luck: u8,
) {
  set_time_limit(3m)
  var meadow = opening_meadow(luck)
  for throw in throws {
    grips =
      meadow.pebbles.map(it => it.center) + meadow.seeds.values().flat_map(it => it.body.points)
    meadow.take_hold(grips[throw.grip % grips.size])
    for step in 0..=throw.jerks.size {
      if throw.jerks.get(step) is some(spot) {
        meadow.move_hand(spot.place())
      } else {
        meadow.let_go()
      }

      for _ in 0..2 {
        pass_ticks(edit meadow, throw.ticks / 16, Weather { sun_x: 500.0 })
        expect read(text_of(meadow)) is some(garden) and garden.meadow.grasp is :nothing
      }
    }
  }
}

// Changes the value that starts after each of these marks has been passed in turn.
fn with_value(text: Str, marks: [Str], value: Str) -> Text {
  var start = 0
  for mark in marks {
    start += (text[start..].find_bytes(mark) else panic("no {mark}")) + mark.size
  }

  length = text[start..].find_in(ascii_set(",]}")) else panic("it doesn't end")
  "{text[..start]}{value}{text[start + length..]}"
}

// Changes the first item of the first list with this name, by repeating it.
fn with_first_item(text: Str, list: Str, copies: Int) -> Text {
  (before, some(rest)) = text.cut_text(`"` + list + `":[`) else panic("no {list}")
  (item, some(after)) = rest.cut_text("},\{") else panic("it has one item")
  "{before}\"{list}\":[{(item + "},").repeat(copies)}\{{after}"
}

test "a garden that's cut off, or isn't one at all, is refused" {
  text = text_of(full_meadow())
  for size in 0..text.size by 97 { expect read(text[..size]) is none }
  for other in ["null", "7", "\{}", "[]", `{"meadow":{},"setting":{}}`] {
    expect read(other) is none
  }

  expect read("[".repeat(100_000)) is none
}

test "a garden with too few or too many of anything is refused" {
  text = text_of(full_meadow())
  for list in ["points", "velocities", "sections"] {
    expect with_first_item(text, list, 1) == text
    for copies in [0, 2] { expect read(with_first_item(text, list, copies)) is none }
  }

  for list in ["pebbles", "ants", "plants"] {
    for copies in [0, 2, 1000] { expect read(with_first_item(text, list, copies)) is none }
  }
}

test "a garden that breaks a rule is refused" {
  meadow = full_meadow()
  text = text_of(meadow)
  (first_seed, second_plant) = (meadow.seeds.keys()[0], meadow.plants[1].id)
  expect read(with_value(text, [`"moisture":`], "10000")) is not none
  expect read(text.replace(`"notches":3`, `"notches":4`)) is none
  changes: List<(List<Text>, Text)> = [
    ([`"notches":`], "9"),
    ([`"notches":`], "-1"),
    ([`"notches":3`, `"hole":`, `"x":`], "500"),
    ([`"notches":3`, `"watered_ticks":`], "60"),
    ([`"notches":3`, `"dew_ticks":`], "60"),
    ([`"dew_ticks":`], "-1"),
    ([`"settling":`], "31"),
    ([`"moisture":`], "10001"),
    ([`"stored":`], "5000"),
    ([`"side":`], "0"),
    ([`"id":`], "0"),
    ([`"points":`, `"y":`], "-1e6"),
    ([`"velocities":`, `"x":`], `"NaN"`),
    ([`"radius":`], "900"),
    ([`"indoors":`], "-1"),
    ([`"plants":`, `"id":`], "{first_seed}"),
    ([`"plants":`, `"id":`], "{second_plant}"),
    ([`"plants":`, `"id":`], "{meadow.scattered + 1}"),
    ([`"has_flung":`], "true"),
    ([`"scattered":`], "{meadow.scattered + 1}"),
    ([`"taken":`], "0"),
    ([`"sky":`, `"ticks":`], "-1"),
    ([`"sky":`, `"ticks":`], "9223372036854775807"),
    ([`"sun_x":`], "1001"),
    ([`"chosen":`], "{second_plant}"),
  ]

  for (marks, value) in changes { expect read(with_value(text, marks, value)) is none }
}

const extremes = [
  "0",
  "-1",
  "999",
  "-999",
  "1e150",
  "-1e308",
  `"NaN"`,
  `"Infinity"`,
  "9223372036854775807",
  "-9223372036854775808",
]

test "whichever of its numbers is changed, a garden is refused or plays on with nothing lost" {
  set_time_limit(3m)
  text = text_of(full_meadow())
  extreme = each(extremes)
  var allowed = 0
  for at in 1..text.size {
    if text[at - 1] != ':' or not (text[at].is_digit() or text[at] == '-') { continue }
    var garden = read(with_value(text, [text[..at]], extreme)) else continue
    allowed += 1
    pass_ticks(edit garden.meadow, 3, Weather { sun_x: garden.setting.sun_x })
    garden.meadow.drop_seed(Vector { x: 500.0, y: 100.0 })
    for _, seed in garden.meadow.seeds { expect not strand_of(seed, 0).whole.contains("NaN") }
    expect garden.meadow.seeds.all((_, seed) => seed.body.center().length() < 5000.0)
  }

  expect allowed > 0
}
