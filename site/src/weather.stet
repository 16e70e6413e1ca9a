// The player's two hands: a cloud of mist and a patch of sunlight.
import ./bristle { Air }
import ./terrain
import ./vector { Vector }

pub const mist_radius = 105.0
pub const sun_half_width = 130.0

// The beam comes from the upper left, and moves this far right for each unit that it falls.
pub const sun_slant = 0.3

// `sun_x` is the middle of the patch, where the beam meets the ground.
pub data Weather { sun_x: F64, mist: Vector? = none }

// Where the beam through this point meets the ground.
pub fn sun_x_through(point: Vector) -> F64 {
  point.x + (terrain.ground_level - point.y) * sun_slant
}

// Mist wins over sunlight, so a seed that's left in the sun can be worked by the sprayer alone.
pub fn Weather.air_at(self, point: Vector) -> Air {
  if @mist is some(cloud) and point.distance_to(cloud) <= mist_radius { return :mist }
  if (sun_x_through(point) - @sun_x).abs() <= sun_half_width { :sunlight } else { :shade }
}

test "the air is mist in the cloud, sunlight in the slanting beam and shade elsewhere" {
  weather = Weather { sun_x: 500.0, mist: Vector { x: 650.0, y: 320.0 } }
  expect weather.air_at(Vector { x: 365.0, y: 320.0 }) == :shade
  expect weather.air_at(Vector { x: 365.0, y: 220.0 }) == :sunlight
  expect weather.air_at(Vector { x: 540.0, y: 320.0 }) == :sunlight
  expect weather.air_at(Vector { x: 550.0, y: 320.0 }) == :mist
  expect weather.air_at(Vector { x: 760.0, y: 320.0 }) == :shade
}
