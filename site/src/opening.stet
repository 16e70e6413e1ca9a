// How things stand on a first visit, or after starting over.
import ./garden { Garden, Setting }
import ./meadow { Meadow }
import ./sky { Sky }
import ./terrain { Pebble }
import ./vector { Vector }

// With this luck, the first thing that a visitor sees is a seed that hops and then digs in.
const opening_luck = 94
pub const first_meadow = opening_meadow(opening_luck)

// The lens starts on a seed that's in the beam.
pub const opening_setting = Setting { sun_x: 460.0, watched_id: 2, has_begun: false }

pub const first_visit = Garden { meadow: first_meadow, setting: opening_setting }

// Starting over leaves the welcome and the switch as they are.
pub fn started_over(setting: Setting) -> Setting {
  sky = Sky { ..opening_setting.sky, is_on: setting.sky.is_on }
  Setting { ..opening_setting, has_begun: setting.has_begun, sky }
}

pub fn opening_meadow(luck: Int) -> Meadow {
  stones = [(62.0, 36.0), (318.0, 26.0), (600.0, 34.0), (645.0, 20.0)]
  var fresh = Meadow(stones.map(((x, radius)) => Pebble.resting_at(x, radius)), luck)
  for (x, y) in [(180.0, 150.0), (450.0, 220.0), (480.0, 60.0), (770.0, 190.0)] {
    fresh.drop_seed(Vector { x, y })
  }

  fresh
}
