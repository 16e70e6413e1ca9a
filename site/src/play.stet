// The page's state, and the clock that moves it on.
import widgets/toasts
import ./camera
import ./effects
import ./meadow { Meadow }
import ./progress { hint_for }
import ./seed { Seed }
import ./terrain { Pebble, ticks_a_second }
import ./vector { Vector }
import ./watching { nearest_seed, seed_after }
import ./weather { Weather, sun_x_through }

const tick_ms = 1000.0 / F64(ticks_a_second)

// A hidden tab gets no frames, so a longer gap than this isn't caught up on.
const longest_gap_ms = 100.0

// With this luck, the first thing that a visitor sees is a seed that hops and then digs in.
const opening_luck = 94
const opening_weather = Weather { sun_x: 460.0 }
const first_meadow = opening_meadow(opening_luck)

// Only start_over may replace this. No claim would notice first_meadow or a copy being put back.
pub var meadow = first_meadow
pub var air = opening_weather
var has_begun = false

// The meadow waits while the field notes are open, so that reading them costs no seeds.
pub var is_reading = false

pub live hint = hint_for(@meadow, @has_begun)

// The lens starts on a seed in the sun, and passes to the next whenever its seed has gone.
const sunlit_seed = 2
var chosen = sunlit_seed
pub live watched: Seed? = @meadow.seeds.get(@chosen)

// The lens is never waiting on a seed that has gone, so a new one can't take it over.
tested claim @meadow.seeds.is_empty() or @meadow.seeds.has(@chosen)

fn opening_meadow(luck: Int) -> Meadow {
  stones = [(62.0, 36.0), (318.0, 26.0), (600.0, 34.0), (645.0, 20.0)]
  var fresh = Meadow(stones.map(((x, radius)) => Pebble.resting_at(x, radius)), luck)
  for (x, y) in [(180.0, 150.0), (450.0, 220.0), (480.0, 60.0), (770.0, 190.0)] {
    fresh.drop_seed(Vector { x, y })
  }

  fresh
}

pub fn start_over() {
  @meadow = opening_meadow(Random.below(1_000_000))
  @air = opening_weather
  @chosen = sunlit_seed
}

pub fn dismiss_welcome() { @has_begun = true }

pub fn spray(at: Vector) {
  clear_mist.stop()
  @air.mist = at
}

pub fn stop_spraying() {
  if @air.mist is not none { clear_mist() }
}

// The mist hangs for a moment, so that even a quick tap gives a puff.
action clear_mist() {
  skip if running

  await sleep(400ms)
  @air.mist = none
}

pub fn shine_on(point: Vector) { @air.sun_x = sun_x_through(point).clamp(0.0, terrain.width) }

pub fn drop_seed(at: Vector) {
  if @meadow.has_room() {
    @meadow.drop_seed(at)
    @chosen = @meadow.scattered
  } else {
    toasts.show("There's no room for another seed yet.")
  }
}

pub fn watch_near(point: Vector) { @chosen = nearest_seed(@meadow.seeds, point) else @chosen }

fn choose_next() {
  @chosen = seed_after(@meadow.seeds.keys(), @chosen) else @chosen
}

pub fn watch_next() {
  choose_next()
  if @watched is some(seed) { camera.reveal_x(seed.body.center().x) }
}

pub fn take_hold(at: Vector) { @meadow.take_hold(at) }
pub fn move_hand(to: Vector) { @meadow.move_hand(to) }
pub fn open_hand() { @meadow.let_go() }

pub fn set_reading(is_open: Bool) { @is_reading = is_open }

task run_clock {
  run while not @is_reading

  var last_frame = await Window.next_frame(), owed_ms = 0.0
  loop {
    now = await Window.next_frame()
    owed_ms += min(now - last_frame, longest_gap_ms)
    last_frame = now

    // Rounding to the nearest tick keeps a 60 Hz screen at a steady one tick a frame.
    while owed_ms > tick_ms / 2.0 {
      owed_ms -= tick_ms
      tick()
    }
  }
}

fn tick() {
  for happening in @meadow.tick(@air) { effects.mark(happening) }
  if @meadow.sprout() is some(happening) { effects.mark(happening) }
  @meadow.grow(@air)
  if not @meadow.seeds.has(@chosen) { choose_next() }
}
