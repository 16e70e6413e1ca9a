// The weather that tests give a meadow.
import ../meadow { Meadow }
import ../opening { opening_setting }
import ../sky { Sky }
import ../weather { Weather }

// In these three, the beam is far out of the picture.
pub const shade = Weather { sun_x: -1000.0 }
pub const daylight = Weather { ..shade, light: :day }
pub const dew = Weather { ..shade, light: :night }

// A first visit's, with the beam where it opens.
pub const opening_weather = Weather { sun_x: opening_setting.sun_x }

// What a patient player does to the first seed left: six seconds of sun, then six of mist, and so
// on. Both are aimed at this joint of its corkscrew.
pub fn tending(meadow: Meadow, tick: Int, joint: Int = 4) -> Weather {
  screw = meadow.seeds.value_at(0).body.points[joint]
  Weather { sun_x: screw.x, mist: if tick / 360 % 2 == 1 { screw } else { none } }
}

// Short days and nights, which work a seed into the soil.
pub fn changeable(tick: Int) -> Weather {
  Weather { sun_x: 0.0, light: if tick / 500 % 2 == 0 { :day } else { :night } }
}

// The sky this many seconds after dawn of day 1, with the switch on.
pub fn sky_at(seconds: Int) -> Sky { Sky { is_on: true, ticks: seconds * 60 } }
