// The light from the sky, and the player's two hands: a cloud of mist and a patch of sunlight.
import ./bristle { Air }
import ./terrain
import ./vector { Vector }

pub const mist_radius = 105.0
pub const sun_half_width = 130.0

// The beam comes from the upper left, and moves this far right for each unit that it falls.
pub const sun_slant = 0.3

// The light is steady while days and nights are switched off.
pub type Light = steady | day | night

// `sun_x` is the middle of the patch, where the beam meets the ground.
pub data Weather { sun_x: F64, mist: Vector? = none, light: Light = :steady }

// Where the beam through this point meets the ground.
pub fn sun_x_through(point: Vector) -> F64 {
  point.x + (terrain.ground_level - point.y) * sun_slant
}

// Mist wins over sunlight, so a seed that's left in the sun can be worked by the sprayer alone.
pub fn Weather.air_at(self, point: Vector) -> Air {
  // Nothing dries at night, there's no dew at any other time, and daylight replaces the shade.
  claim if @light == :night { result is :mist | :dew }
  claim if @light == :day { result is :mist | :sunlight | :daylight }
  claim if @light == :steady { result is :mist | :sunlight | :shade }

  if @mist is some(cloud) and point.distance_to(cloud) <= mist_radius { return :mist }
  open_air(@light, (sun_x_through(point) - @sun_x).abs() <= sun_half_width)
}

table open_air(light: Light, is_in_beam: Bool) -> Air {
  :night  | _     => :dew
  _       | true  => :sunlight
  :day    | false => :daylight
  :steady | false => :shade
}

test "the air is mist in the cloud, sunlight in the slanting beam and shade elsewhere" {
  weather = Weather { sun_x: 500.0, mist: Vector { x: 650.0, y: 320.0 } }
  expect weather.air_at(Vector { x: 365.0, y: 320.0 }) == :shade
  expect weather.air_at(Vector { x: 365.0, y: 220.0 }) == :sunlight
  expect weather.air_at(Vector { x: 540.0, y: 320.0 }) == :sunlight
  expect weather.air_at(Vector { x: 550.0, y: 320.0 }) == :mist
  expect weather.air_at(Vector { x: 760.0, y: 320.0 }) == :shade
}

test "mist wins at any hour, and the beam wins over daylight but does nothing at night" {
  day = Weather { sun_x: 500.0, mist: Vector { x: 650.0, y: 320.0 }, light: :day }
  night = Weather { ..day, light: :night }
  places = [365.0, 540.0, 550.0, 700.0].map(x => Vector { x, y: 320.0 })
  expect places.map(it => day.air_at(it)) == [:daylight, :sunlight, :mist, :mist]
  expect places.map(it => night.air_at(it)) == [:dew, :dew, :mist, :mist]
}
