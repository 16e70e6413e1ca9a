// The garden that's in play, as a whole. Its meadow is in current.stet, and this gathers its
// setting from the files that have the pieces.
import ./current
import ./elements
import ./garden { Setting }
import ./hints
import ./opening { started_over }
import ./watching

pub live setting = Setting {
  sun_x: elements.sun_x,
  watched_id: watching.id,
  has_begun: hints.has_begun,
  sky: elements.sky,
}

pub fn restore(setting: Setting) {
  elements.restore(setting)
  watching.restore(setting.watched_id)
  hints.restore(setting.has_begun)
}

pub fn start_over() {
  current.start_over()
  restore(started_over(@setting))
}
