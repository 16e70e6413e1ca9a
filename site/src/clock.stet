// The clock that moves the meadow on, and when it waits.
import ./current
import ./effects
import ./elements
import ./meadow { Happening }
import ./terrain { ticks_a_second }
import ./turn
import ./watching

const tick_ms = 1000.0 / F64(ticks_a_second)

// A longer gap between frames than this isn't caught up on.
const longest_gap_ms = 100.0

// Nor are the ticks that a frame hasn't reached after working for this long. The meadow then runs
// slower, and the page goes on answering.
const longest_work = 25ms

// `factor` is how many of the meadow's seconds pass in a real one.
pub table Speed | label: Str | factor: F64 {
  slow          | "¼×"       | 0.25
  normal        | "1×"       | 1.0
  fast          | "4×"       | 4.0
}

// This only sets how often the meadow ticks. So that it changes nothing else, all that lasts a
// while in the meadow is counted in ticks.
pub var speed = Speed.normal
pub live is_fast = @speed == :fast

pub fn set_speed(chosen: Speed) { @speed = chosen }

// The meadow waits while the field notes are open, so that reading them costs no seeds.
pub var is_reading = false

pub fn set_reading(is_open: Bool) { @is_reading = is_open }

task run_clock {
  run while turn.is_ours and not @is_reading

  var last_frame = await Window.next_frame(), owed_ms = 0.0
  loop {
    now = await Window.next_frame()
    owed_ms += min(now - last_frame, longest_gap_ms) * @speed.factor
    last_frame = now
    started = Clock.monotonic()

    // Rounding to the nearest tick keeps a 60 Hz screen at a steady one tick a frame.
    while owed_ms > tick_ms / 2.0 {
      owed_ms -= tick_ms
      for happening in tick() { effects.mark(happening, @is_fast) }
      if Clock.monotonic() - started > longest_work { owed_ms = min(owed_ms, 0.0) }
    }
  }
}

// A hidden tab gets no frames, and none of that time is owed when it's shown again.
task skip_hidden_time {
  loop {
    await Window.wait_for(["visibilitychange"])
    run_clock.restart()
  }
}

// All that happens in one tick. Nothing here depends on the speed, or on the real time.
fn tick() -> List<Happening> {
  claim never uses Clock

  // The sky moves on with the meadow, and at night no ant leaves the nest or picks up a seed.
  claim elements.sky.ticks == old elements.sky.ticks + (if elements.sky.is_on { 1 } else { 0 })
  claim if (old elements.sky).light() == :night {
    current.meadow.has_kept_curfew_since(old current.meadow)
  }

  var happenings = current.tick(elements.weather)
  if current.sprout() is some(happening) { happenings.push(happening) }
  current.grow(elements.weather)
  elements.tick()
  watching.move_on_if_gone()
  happenings
}
