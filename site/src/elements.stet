// The sky, the beam and the mist, which between them make the meadow's weather.
import ./garden { Setting }
import ./hints
import ./opening { opening_setting }
import ./terrain
import ./vector { Vector }
import ./weather { Weather, sun_x_through }

// The mist hangs for 0.4 seconds, so that even a quick tap gives a puff.
const hanging_ticks = 24

pub var sky = opening_setting.sky
pub var sun_x = opening_setting.sun_x
var mist: Vector? = none

// How many more ticks the mist will last, once the sprayer has been let go.
var mist_ticks_left: Int? = none

pub live weather = Weather { sun_x: @sun_x, mist: @mist, light: @sky.light() }

pub fn restore(setting: Setting) {
  @sky = setting.sky
  @sun_x = setting.sun_x
  clear_mist()
}

pub fn tick() {
  @sky.tick()
  thin_mist()
}

pub fn flip_sky() {
  @sky.is_on = not @sky.is_on
  hints.dismiss_welcome()
}

pub fn shine_on(point: Vector) { @sun_x = sun_x_through(point).clamp(0.0, terrain.width) }

pub fn spray(at: Vector) {
  @mist_ticks_left = none
  @mist = at
}

pub fn stop_spraying() {
  if @mist is not none and @mist_ticks_left is none { @mist_ticks_left = hanging_ticks }
}

fn thin_mist() {
  left = @mist_ticks_left else return
  if left > 1 { @mist_ticks_left = left - 1 } else { clear_mist() }
}

fn clear_mist() {
  @mist = none
  @mist_ticks_left = none
}
