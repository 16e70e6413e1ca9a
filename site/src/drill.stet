// What becomes of the corkscrew's twist. It swings a free tail round. A braced tail makes it build
// up, until it either turns the tip a notch deeper or springs the tail loose.
import json { Json }
import ./terrain { out_of_reach }

// A seed that's this many notches deep is sown.
pub const full_depth = 8

// How fast a free tail swings off its stored twist, in degrees a tick.
const swing_speed = 9
const spring_speed = 30

pub type Notches = Int where 0 <= it <= full_depth

// How well the tail happens to be wedged, in extra degrees of twist that it can hold.
pub type Wedge = Int where 0 <= it <= 300

// What a tail can push against, and the twist that's sure to hold there, in degrees.
pub table Brace | grip: Int {
  soil          | 250
  neighbor      | 380
  pebble        | 600
}

pub Brace is Json

// How the seed lies during one tick.
pub data Footing { brace: Brace?, is_tip_in_soil: Bool, wedge: Wedge = 0 }

pub type Outcome = nothing | notch | spring

pub type Drill {
  pub readonly notches: Notches = 0,

  // Twist is in degrees. It's positive from drying, and negative from wetting.
  pub readonly stored: Int = 0,
  pub readonly swung: Int = 0,
  pub readonly is_springing: Bool = false,
}

pub Drill is Json

pub fn Drill.new(swung: Int = 0) -> Drill { Drill { swung } }

// The best brace springs loose before it holds this much twist.
const impossible_twist = 1000

pub fn Drill.is_possible(self) -> Bool {
  -impossible_twist < @stored < impossible_twist and -out_of_reach < @swung < out_of_reach
}

pub fn Drill.is_buried(self) -> Bool { @notches > 0 }
pub fn Drill.is_sown(self) -> Bool { @notches == full_depth }

// The twist that the next notch takes. The crust is hardest, and below it the soil firms up again.
pub fn Drill.notch_cost(self) -> Int {
  // No notch is free, and none is beyond what a pebble is sure to hold.
  claim 0 < result <= Brace.pebble.grip

  if @is_buried() { 220 + 20 * @notches } else { 400 }
}

// Takes one tick's change in the corkscrew's winding. The tip's hairs point backward, so a twist
// either way can only drive it down.
pub fn Drill.wind(edit self, turned: Int, footing: Footing) -> Outcome {
  // The tip goes down by one whole notch or stays where it is.
  claim @notches == old @notches + (if result == :notch { 1 } else { 0 })

  // It goes down just when a braced tail has stored enough twist, and there's soil to go into.
  claim (result == :notch)
    == (footing.brace is not none
      and footing.is_tip_in_soil
      and not old @is_springing
      and old @notches < full_depth
      and (old @stored + turned).abs() >= old @notch_cost())

  // A notch uses up the twist, and nothing else loses any or makes any.
  claim if result == :notch { @stored == 0 and @swung == old @swung }
  claim if result != :notch { @stored + @swung == old @stored + old @swung + turned }

  // A braced tail stores all of it, and springs loose just when that's more than its brace can
  // hold.
  claim if footing.brace is some(brace) and not old @is_springing and result != :notch {
    @swung == old @swung and @is_springing == (@stored.abs() > brace.grip + footing.wedge)
  }

  // Twist builds up only against a brace. A free tail can keep some of what it had, but no more.
  claim if footing.brace is none { @stored.abs() <= (old @stored).abs() }

  claim (result == :spring) == (@is_springing and not old @is_springing)

  @stored += turned
  brace = footing.brace else return @swing(turned)
  if @is_springing { return @swing(turned) }

  if footing.is_tip_in_soil and not @is_sown() and @stored.abs() >= @notch_cost() {
    @notches += 1
    @stored = 0
    return :notch
  }

  @is_springing = @stored.abs() > brace.grip + footing.wedge
  if @is_springing { :spring } else { :nothing }
}

// The tail always keeps up with the corkscrew, however fast that has just turned.
fn Drill.swing(edit self, turned: Int) -> Outcome {
  speed = max(if @is_springing { spring_speed } else { swing_speed }, turned.abs())
  angle = @stored.clamp(-speed, speed)
  @stored -= angle
  @swung += angle
  if @stored == 0 { @is_springing = false }
  :nothing
}

// Rolls a loose seed over, so that its tail faces another way. The tail is free meanwhile, so any
// stored twist is lost.
pub fn Drill.lose_twist_and_roll_to(edit self, swung: Int) {
  claim identical(self, Drill { notches: old @notches, swung })

  self = Drill { notches: @notches, swung }
}

// The player draws the tip back by a notch. Nothing else can.
pub fn Drill.pull(edit self) {
  claim identical(self, Drill { ..old self, notches: @notches })
  claim @notches == max(old @notches - 1, 0)

  if @is_buried() { @notches -= 1 }
}
