// The weather, the lens and the hint, and the clock that moves the meadow on.
import widgets/toasts
import ./camera
import ./current
import ./effects
import ./garden { Setting }
import ./meadow { Happening }
import ./opening { opening_setting, opening_weather }
import ./progress { hint_for }
import ./sky { Sky }
import ./terrain { ticks_a_second }
import ./turn
import ./vector { Vector }
import ./watching
import ./weather { Weather, sun_x_through }

const tick_ms = 1000.0 / F64(ticks_a_second)

// A longer gap between frames than this isn't caught up on.
const longest_gap_ms = 100.0

// Nor are the ticks that a frame hasn't reached after working for this long. The meadow then runs
// slower, and the page goes on answering.
const longest_work = 25ms

// The mist hangs for 0.4 seconds, so that even a quick tap gives a puff.
const hanging_ticks = 24

// `factor` is how many of the meadow's seconds pass in a real one.
pub table Speed | label: Str | factor: F64 {
  slow          | "¼×"       | 0.25
  normal        | "1×"       | 1.0
  fast          | "4×"       | 4.0
}

// This only sets how often the meadow ticks. So that it changes nothing else, all that lasts a
// while in the meadow is counted in ticks.
pub var speed = Speed.normal
pub live is_fast = @speed == :fast

pub var sky = Sky {}
var sun_x = opening_weather.sun_x
var mist: Vector? = none

// How many more ticks the mist will last, once the sprayer has been let go.
var mist_ticks_left: Int? = none

pub live air = Weather { sun_x: @sun_x, mist: @mist, light: @sky.light() }

var has_begun = false

// The meadow waits while the field notes are open, so that reading them costs no seeds.
pub var is_reading = false

pub live hint = hint_for(current.meadow, @has_begun)

pub live setting = Setting {
  sun_x: @sun_x,
  watched_id: watching.id,
  has_begun: @has_begun,
  sky: @sky,
}

pub fn restore(setting: Setting) {
  @sky = setting.sky
  @sun_x = setting.sun_x
  clear_mist()
  watching.restore(setting.watched_id)
  @has_begun = setting.has_begun
}

pub fn start_over() {
  current.start_over()
  @sky.ticks = 0
  @sun_x = opening_weather.sun_x
  clear_mist()
  watching.restore(opening_setting.watched_id)
}

pub fn dismiss_welcome() { @has_begun = true }

pub fn flip_sky() {
  @sky.is_on = not @sky.is_on
  dismiss_welcome()
}

pub fn set_speed(chosen: Speed) { @speed = chosen }

pub fn spray(at: Vector) {
  @mist_ticks_left = none
  @mist = at
}

pub fn stop_spraying() {
  if @mist is not none and @mist_ticks_left is none { @mist_ticks_left = hanging_ticks }
}

fn thin_mist() {
  left = @mist_ticks_left else return
  if left > 1 { @mist_ticks_left = left - 1 } else { clear_mist() }
}

fn clear_mist() {
  @mist = none
  @mist_ticks_left = none
}

pub fn shine_on(point: Vector) { @sun_x = sun_x_through(point).clamp(0.0, terrain.width) }

pub fn drop_seed(at: Vector) {
  if current.meadow.has_room() {
    current.drop_seed(at)
    watching.turn_to(current.meadow.scattered)
  } else {
    toasts.show("There's no room for another seed yet.")
  }
}

pub fn put_back() {
  // It moves that one thing, and turns back no time.
  claim current.meadow.has_moved_one_thing_since(old current.meadow)
  claim identical(@sky, old @sky)

  match current.put_back() {
    some(:seed(was)) => {
      watching.turn_to(was.id)
      for point in reverse current.meadow.seeds[was.id].body.points { camera.reveal_x(point.x) }
    }
    some(:pebble(_, was)) => camera.reveal_x(was.center.x)
    none => {}
  }
}

pub fn set_reading(is_open: Bool) { @is_reading = is_open }

task run_clock {
  run while turn.is_ours and not @is_reading

  var last_frame = await Window.next_frame(), owed_ms = 0.0
  loop {
    now = await Window.next_frame()
    owed_ms += min(now - last_frame, longest_gap_ms) * @speed.factor
    last_frame = now
    started = Clock.monotonic()

    // Rounding to the nearest tick keeps a 60 Hz screen at a steady one tick a frame.
    while owed_ms > tick_ms / 2.0 {
      owed_ms -= tick_ms
      for happening in tick() { effects.mark(happening, @is_fast) }
      if Clock.monotonic() - started > longest_work { owed_ms = min(owed_ms, 0.0) }
    }
  }
}

// A hidden tab gets no frames, and none of that time is owed when it's shown again.
task skip_hidden_time {
  loop {
    await Window.wait_for(["visibilitychange"])
    run_clock.restart()
  }
}

// All that happens in one tick. Nothing here depends on the speed, or on the real time.
fn tick() -> List<Happening> {
  claim never uses Clock

  // The sky moves on with the meadow, and at night no ant leaves the nest or picks up a seed.
  claim @sky.ticks == old @sky.ticks + (if @sky.is_on { 1 } else { 0 })
  claim if (old @sky).light() == :night { current.meadow.has_kept_curfew_since(old current.meadow) }

  var happenings = current.tick(@air)
  if current.sprout() is some(happening) { happenings.push(happening) }
  current.grow(@air)
  @sky.tick()
  thin_mist()
  watching.move_on_if_gone()
  happenings
}
