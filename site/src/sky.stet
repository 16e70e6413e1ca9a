// The clock of days and nights. It counts the meadow's ticks, and waits while it's switched off.
import json { Json }
import ./terrain { ticks_a_second }
import ./weather { Light }

const day_ticks = 18 * ticks_a_second
const night_ticks = 12 * ticks_a_second
const round_ticks = day_ticks + night_ticks

// `ticks` is counted from dawn of day 1.
pub data Sky { is_on: Bool = false, ticks: Int = 0 } where ticks >= 0
pub Sky is Json

pub fn Sky.is_possible(self) -> Bool { @ticks < terrain.out_of_reach }

pub fn Sky.tick(edit self) {
  claim @is_on == old @is_on and @ticks == old @ticks + (if @is_on { 1 } else { 0 })

  if @is_on { @ticks += 1 }
}

fn Sky.since_dawn(self) -> Int { @ticks % round_ticks }
fn Sky.is_after_dusk(self) -> Bool { @since_dawn() >= day_ticks }

// The light that the meadow's next tick will have.
pub fn Sky.light(self) -> Light {
  // Each 30 seconds is 18 of daylight and then 12 of night.
  claim (result == :day) == (@is_on and @ticks / 60 % 30 < 18)
  claim (result == :night) == (@is_on and @ticks / 60 % 30 >= 18)

  if not @is_on { return :steady }
  if @is_after_dusk() { :night } else { :day }
}

// A night has the number of the day before it.
pub fn Sky.name(self) -> Text {
  "{if @is_after_dusk() { "Night" } else { "Day" }} {@ticks / round_ticks + 1}"
}

// What's left of this day or this night, rounded up.
pub fn Sky.seconds_left(self) -> Int {
  end = if @is_after_dusk() { round_ticks } else { day_ticks }
  (end - @since_dawn()).ceil_div(ticks_a_second)
}
