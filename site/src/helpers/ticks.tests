// Ways to move a meadow on without the page.
import ../meadow { Meadow }
import ../sky { Sky }
import ../weather { Weather }
import ./airs { opening_weather }

// One tick of the page's clock.
pub fn pass_tick(edit meadow: Meadow, weather: Weather) {
  _ = meadow.tick(weather)
  _ = meadow.sprout()
  meadow.grow(weather)
}

pub fn pass_ticks(edit meadow: Meadow, ticks: Int, weather: Weather) {
  for _ in 0..ticks { pass_tick(edit meadow, weather) }
}

pub fn pass_until(
  edit meadow: Meadow,
  weather_at: fn(Int) -> Weather,
  is_done: fn(Meadow) -> Bool,
) {
  for tick in 0..20_000 {
    if is_done(meadow) { return }
    pass_tick(edit meadow, weather_at(tick))
  }

  panic("it never happened")
}

// One tick of the page's clock, with the beam where it opens and no mist.
pub fn pass_untouched(edit meadow: Meadow, edit sky: Sky) {
  pass_tick(edit meadow, Weather { ..opening_weather, light: sky.light() })
  sky.tick()
}
