import ./helpers/ticks { pass_untouched }
import ./opening { opening_meadow }
import ./progress { tally_of }

fn reading_at(ticks: Int) -> Text {
  sky = Sky { is_on: true, ticks }
  "{sky.name()}, {sky.seconds_left()}"
}

test "18 seconds of day alternate with 12 of night, and a night has its day's number" {
  expect [0, 59, 60, 1079].map(reading_at) == ["Day 1, 18", "Day 1, 18", "Day 1, 17", "Day 1, 1"]
  expect [1080, 1799, 1800].map(reading_at) == ["Night 1, 12", "Night 1, 1", "Day 2, 18"]
  expect [53 * 60, 80 * 60].map(reading_at) == ["Night 2, 7", "Night 3, 10"]
}

test "the ants first come out 15 seconds into Day 1, 12 into Day 2 and 14 into Day 3" {
  var meadow = opening_meadow(each(1, 94)), sky = Sky { is_on: true }
  var first_out = Map<Int, Text>()
  for _ in 0..80 * 60 {
    pass_untouched(edit meadow, edit sky)
    for i, ant in meadow.ants {
      if ant.errand is :indoors(_) { continue }
      _ = first_out.get_or_insert(i, "{sky.name()}, {18 - sky.seconds_left()}")
    }
  }

  expect first_out.values() == ["Day 1, 15", "Day 2, 12", "Day 3, 14"]
}

test "ten untouched days and nights sprout a plant in at least fifteen of twenty meadows" {
  set_time_limit(5m)
  var sprouting = 0
  for luck in 0..20 {
    var meadow = opening_meadow(luck), sky = Sky { is_on: true }
    while sky.name() != "Day 11" {
      pass_untouched(edit meadow, edit sky)
      tally = tally_of(meadow)
      expect tally.loose + tally.buried + tally.sprouted + tally.taken == meadow.scattered
      expect meadow.seeds.size <= 8 and meadow.plants.size <= 12
    }

    if meadow.sprouted > 0 { sprouting += 1 }
  }

  expect sprouting >= 15
}

test "dawn and dusk fade gently, and the beam doesn't show at night" {
  var sky = Sky { is_on: true }, extremes = Set<Text>()
  for _ in 0..61 * 60 {
    was = copy sky
    sky.tick()
    expect (sky.brightness() - was.brightness()).abs() < 0.005
    expect (sky.beam_strength() - was.beam_strength()).abs() < 0.01
    if sky.light() == :night { expect sky.beam_strength() == 0.0 }
    if sky.seconds_left() == 6 {
      extremes.add("{sky.light().name} {sky.brightness().to_fixed(2)}")
    }
  }

  expect extremes == Set.of(["day 1.00", "night 0.00"])
}
