// The clock of days and nights. It counts the meadow's ticks, and waits while it's switched off.
import json { Json }
import ./terrain { ticks_a_second }
import ./weather { Light }

const day_ticks = 18 * ticks_a_second
const night_ticks = 12 * ticks_a_second
const round_ticks = day_ticks + night_ticks

// The picture takes this long to fade, on each side of dawn and of dusk.
const twilight_ticks = 2 * ticks_a_second

// `ticks` is counted from dawn of day 1.
pub data Sky { is_on: Bool = false, ticks: Int = 0 } where ticks >= 0
pub Sky is Json

pub fn Sky.is_possible(self) -> Bool { @ticks < terrain.out_of_reach }

pub fn Sky.tick(edit self) {
  claim @is_on == old @is_on and @ticks == old @ticks + (if @is_on { 1 } else { 0 })

  if @is_on { @ticks += 1 }
}

fn Sky.since_dawn(self) -> Int { @ticks % round_ticks }
pub fn Sky.is_after_dusk(self) -> Bool { @since_dawn() >= day_ticks }

// The light that the meadow's next tick will have.
pub fn Sky.light(self) -> Light {
  // Each 30 seconds is 18 of daylight and then 12 of night.
  claim (result == :day) == (@is_on and @ticks / 60 % 30 < 18)
  claim (result == :night) == (@is_on and @ticks / 60 % 30 >= 18)

  if not @is_on { return :steady }
  if @is_after_dusk() { :night } else { :day }
}

// A night has the number of the day before it.
pub fn Sky.name(self) -> Text {
  "{if @is_after_dusk() { "Night" } else { "Day" }} {@ticks / round_ticks + 1}"
}

// How many ticks of this day or this night have gone, and how many are left.
fn Sky.gone_and_left(self) -> (Int, Int) {
  (start, end) = if @is_after_dusk() { (day_ticks, round_ticks) } else { (0, day_ticks) }
  (@since_dawn() - start, end - @since_dawn())
}

pub fn Sky.seconds_left(self) -> Int { @gone_and_left().1.ceil_div(ticks_a_second) }

// How far the sun or the moon has got, from 0 to 1.
pub fn Sky.share_gone(self) -> F64 {
  (gone, left) = @gone_and_left()
  F64(gone) / F64(gone + left)
}

// This is 0 in the dead of night and 1 in broad day, and passes a half just at dawn and at dusk.
pub fn Sky.brightness(self) -> F64 {
  (gone, left) = @gone_and_left()
  depth = F64(min(min(gone, left), twilight_ticks)) / F64(twilight_ticks)
  0.5 + (if @is_after_dusk() { -0.5 } else { 0.5 }) * depth
}

// How strongly the beam shows, from 0 to 1. It has faded away by dusk, when it stops working.
pub fn Sky.beam_strength(self) -> F64 {
  if @is_on { max(2.0 * @brightness() - 1.0, 0.0) } else { 1.0 }
}
