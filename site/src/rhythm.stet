// What the lens tells the player to do next, from the average moisture of a seed's corkscrew.
import ./bristle { screw_sections, soaked }
import ./seed { Seed }
import ./weather { Light, Weather }

pub table Rhythm | words: Str {
  sown           | "Sown: water it"
  wound_up       | "Wound up: wet it now"
  unwound        | "Unwound: dry it now"
  winding        | "Winding: wait"
  unwinding      | "Unwinding: wait"
  resting        | "Resting"
}

// Nothing can dry at night.
pub table advice_for(rhythm: Rhythm, light: Light) -> Str {
  :unwound | :night => "Unwound: wait for dawn"
  _        | _      => rhythm.words
}

// The moisture is rising or falling by what the next tick will do to it, so this needs no memory.
// It works with totals, so that nothing is rounded.
pub fn rhythm_of(seed: Seed, weather: Weather) -> Rhythm {
  if seed.drill.is_sown() { return :sown }
  var now = 0, next = 0
  for i in 0..screw_sections {
    section = seed.bristle.sections[i]
    now += section.moisture
    next += section.after(weather.air_at(seed.section_middle(i))).moisture
  }

  percent = screw_sections * soaked / 100
  if now <= 5 * percent { return :wound_up }
  if now >= 95 * percent { return :unwound }
  if next < now { return :winding }
  if next > now { :unwinding } else { :resting }
}

// Six times the corkscrew's average moisture, in hundredths of a percent.
spec fn screw_total(seed: Seed) -> Int { seed.bristle.sections[..6].sum(it => Int(it.moisture)) }

// The lens gives the first reading that fits, and it's right about what the next tick does.
pub proof fn foretells_the_tick(seed: Seed, later: Seed, weather: Weather) {
  require later.has_breathed_since(seed, weather)
  claim match rhythm_of(seed, weather) {
    :sown => seed.drill.notches == 8
    :wound_up => seed.drill.notches < 8 and screw_total(seed) <= 6 * 500
    :unwound => seed.drill.notches < 8 and screw_total(seed) >= 6 * 9500
    :winding => is_midway(seed) and screw_total(later) < screw_total(seed)
    :unwinding => is_midway(seed) and screw_total(later) > screw_total(seed)
    :resting => is_midway(seed) and screw_total(later) == screw_total(seed)
  }
}

spec fn is_midway(seed: Seed) -> Bool {
  seed.drill.notches < 8 and 6 * 500 < screw_total(seed) < 6 * 9500
}
