// One seed. Its bristle feeds its drill, and the two of them shape and pin its body.
import json { Json }
import random { Rng }
import ./body { Anchor, Body, Forces, Tether }
import ./bristle { Bristle, Moisture, Pace, screw_sections, section_count }
import ./drill { Brace, Drill, Footing, Outcome, Wedge, full_depth }
import ./pose { Pose, pose_like }
import ./shape { neck, rest_shape, tail_start, tip }
import ./terrain { Obstacles, Stick }
import ./vector { Vector }
import ./weather { Weather }

pub const notch_depth = 6.0

// A loose tip catches the soil only if the head dips this steeply. Drilling then stands the head
// up. Both are in radians.
const least_pitch = 0.25
const sown_pitch = 1.0

// A sown seed needs this many ticks of mist, and dew is this many times slower.
const ticks_to_sprout = 120
const dew_slowness = 4

// Where a tip went in. `side` is 1 if the bristle leans right and -1 if it leans left.
data Hole { x: F64 = 0.0, side: F64 = 1.0, pitch: F64 = 0.0 }
pub Hole is Json

pub type Seed {
  pub readonly id: Int,
  pub readonly bristle: Bristle,
  pub readonly drill: Drill,
  pub readonly body: Body,

  // What the tail was touching at the start of the latest tick.
  pub readonly brace: Brace? = none,
  hole: Hole = Hole {},

  // The ticks of mist, and of dew, that it has had since it was sown.
  mist_ticks: Int = 0,
  dew_ticks: Int = 0,
  wedge: Wedge = 0,
}
  // A buried tip lies straight below the mouth of its hole, by a fixed depth for each notch. This
  // compares bits, since `identical` couldn't be tested of a seed that's read from text.
  claim if @drill.notches > 0 {
    @body.points[tip].x.bits() == @hole.x.bits()
      and @body.points[tip].y.bits()
        == (terrain.ground_y(@hole.x) + F64(@drill.notches) * notch_depth).bits()
  }

// Kept gardens have the name from before there was dew.
pub Seed is Json { mist_ticks as "watered_ticks" }

pub fn Seed.new(id: Int, at: Vector, heading: Vector, moisture: Moisture, edit rng: Rng) -> Seed {
  claim result.id == id and not result.drill.is_buried()

  bristle = Bristle(moisture, List.filled_by(section_count, _ => Pace(rng.between(4, 10))))
  drill = Drill(swung: rng.below(360))
  Seed { id, bristle, drill, body: Body(rest_shape(bristle, drill.swung), at, heading) }
}

pub fn Seed.is_possible(self) -> Bool {
  @drill.is_possible()
    and @body.is_possible()
    and (not @drill.is_buried() or terrain.is_in_picture(@body.points[tip]))
    and @hole.side.abs() == 1.0
    and @hole.pitch.to_degrees().abs() < 91.0
    and 0 <= @mist_ticks < terrain.out_of_reach
    and 0 <= @dew_ticks < terrain.out_of_reach
    and (@mist_ticks + @dew_ticks == 0 or @drill.is_sown())
}

// The middle of each section of the bristle, which is where it feels the air.
pub fn Seed.section_middle(self, section: Int) -> Vector {
  @body.points[neck + section].toward(@body.points[neck + section + 1], 0.5)
}

pub fn Seed.tail(self) -> [Vector] { @body.points[tail_start..] }

// A sown seed sprouts once the ground above it has had two seconds of mist, eight of dew, or some
// of each.
pub fn Seed.is_ready_to_sprout(self) -> Bool {
  @drill.is_sown() and @mist_ticks >= ticks_to_sprout - @dew_ticks / dew_slowness
}

pub fn Seed.sticks(self) -> List<Stick> {
  points = @body.points
  List.filled_by(points.size - 1, i => Stick { owner: @id, from: points[i], to: points[i + 1] })
}

// How far a place is from the nearest part of the seed, anywhere from its tip to its tail's end.
pub fn Seed.distance_to(self, place: Vector) -> F64 {
  @sticks().map(stick => place.distance_to(place.nearest_between(stick.from, stick.to))).min()
    else panic("it has no sticks")
}

// Is this the same seed as `earlier`, still in any hole that it had, and at least as deep?
pub spec fn Seed.has_stayed_buried_since(self, earlier: Seed) -> Bool {
  @id == earlier.id
    and @drill.notches >= earlier.drill.notches
    and (not earlier.drill.is_buried() or identical(@hole, earlier.hole))
}

// Has each section had one tick of the air at its own place?
pub spec fn Seed.has_breathed_since(self, earlier: Seed, weather: Weather) -> Bool {
  every i in 0..section_count {
    air = weather.air_at(earlier.section_middle(i))
    @bristle.sections[i] == earlier.bristle.sections[i].after(air)
  }
}

// How far the corkscrew's sections have coiled between them. The tail's don't count.
spec fn Seed.screw_coil(self) -> Int {
  @bristle.sections[..screw_sections].sum(section => section.coil())
}

// Is the tip on the soil, with the head dipping steeply enough to catch?
spec fn Seed.is_poised(self) -> Bool {
  point = @body.points[tip]
  hole_under(@body).pitch >= least_pitch and terrain.ground_y(point.x) - point.y < 2.0
}

// Has the change in the corkscrew's coil gone into the drill? It gives one notch just when the tail
// is braced, the tip is in the soil and enough is stored. Otherwise the tip stays where it is,
// and a free tail stores no more than it had.
pub spec fn Seed.has_drilled_since(self, earlier: Seed, is_tethered: Bool) -> Bool {
  opaque

  was = earlier.drill
  twist = was.stored + @screw_coil() - earlier.screw_coil()
  is_straining = @brace is not none and not was.is_springing
  is_in_soil = was.is_buried() or (earlier.is_poised() and not is_tethered)
  if is_straining and is_in_soil and was.notches < full_depth and twist.abs() >= was.notch_cost() {
    @drill.notches == was.notches + 1 and @drill.stored == 0
  } else {
    @drill.notches == was.notches
      and @drill.stored + @drill.swung == twist + was.swung
      and (not is_straining or @drill.stored == twist)
      and (@brace is not none or @drill.stored.abs() <= was.stored.abs())
  }
}

pub fn Seed.tick(
  edit self,
  weather: Weather,
  obstacles: Obstacles,
  tether: Tether?,
  edit rng: Rng,
) -> Outcome {
  claim @has_breathed_since(old self, weather)
  claim @has_drilled_since(old self, tether is not none)

  // The tip goes down a whole notch at a time, and only while the tail is touching something.
  claim @drill.notches == old @drill.notches + (if result == :notch { 1 } else { 0 })
  claim if result == :notch { @brace is not none }
  claim @brace == obstacles.brace_for(old @tail(), @id)
  claim @has_stayed_buried_since(old self)

  // Drilling never moves a tip sideways, even at its first notch.
  claim if @drill.is_buried() { identical(@body.points[tip].x, old @body.points[tip].x) }

  @brace = obstacles.brace_for(@tail(), @id)
  winding = @bristle.winding()
  @bristle.breathe(List.filled_by(section_count, i => weather.air_at(@section_middle(i))))

  if not @drill.is_buried() { @hole = hole_under(@body) }
  is_tip_in_soil = @drill.is_buried() or (tether is none and @can_catch_soil())
  footing = Footing { brace: @brace, is_tip_in_soil, wedge: @wedge }
  outcome = @drill.wind(@bristle.winding() - winding, footing)
  if outcome != :nothing { @wedge = Wedge(rng.between(0, 300)) }
  if outcome == :spring { hop(edit @body, @hole.side, rng.float()) }

  if @drill.is_sown() {
    air = weather.air_at(terrain.on_ground(@hole.x))
    if air == :mist { @mist_ticks += 1 }
    if air == :dew { @dew_ticks += 1 }
  }

  surfaces = @body.points.map(point => obstacles.surfaces_near(point, @id))
  rest = rest_shape(@bristle, @drill.swung)
  @body.tick(Forces { rest, surfaces, anchor: anchor_in(@hole, @drill, @bristle), tether })
  outcome
}

// The hole that a loose seed would make as it lies.
fn hole_under(body: Body) -> Hole {
  head = body.points[neck] - body.points[tip]
  Hole { x: body.points[tip].x, side: (1.0).copysign(head.x), pitch: (-head.y).atan2(head.x.abs()) }
}

fn Seed.can_catch_soil(self) -> Bool {
  @hole.pitch >= least_pitch and terrain.ground_y(@hole.x) - @body.points[tip].y < 2.0
}

// A tail that springs loose throws its seed up and forward, tip first. `luck` is from 0 to 1.
fn hop(edit body: Body, side: F64, luck: F64) {
  push = Vector { x: -side * (260.0 * luck - 90.0), y: -180.0 - 170.0 * luck }
  body.fling(push, -side * 2.0 * luck)
}

// Is this seed just as `earlier` was, apart from how fast it's moving?
pub spec fn Seed.lies_as(self, earlier: Seed) -> Bool {
  identical(self, Seed { ..earlier, body: @body }) and identical(@body.points, earlier.body.points)
}

// How fast a seed is moving has no bearing on how it has drilled.
pub proof fn drilled_alike(flung: Seed, seed: Seed, earlier: Seed, is_tethered: Bool) {
  require flung.lies_as(seed) and seed.has_drilled_since(earlier, is_tethered)
  claim flung.has_drilled_since(earlier, is_tethered)
}

pub fn Seed.fling(edit self, velocity: Vector, spin: F64) {
  claim @lies_as(old self)

  @body.fling(velocity, spin)
}

// Is this the same seed as `earlier`, with the same bristle, twist and hole, and no deeper?
pub spec fn Seed.is_only_pulled_since(self, earlier: Seed) -> Bool {
  @id == earlier.id
    and identical(@bristle, earlier.bristle)
    and identical(@hole, earlier.hole)
    and @drill.stored == earlier.drill.stored
    and @drill.notches <= earlier.drill.notches
}

pub fn Seed.pull(edit self) {
  claim @is_only_pulled_since(old self)
  claim @drill.notches == max(old @drill.notches - 1, 0)

  @drill.pull()
  @mist_ticks = 0
  @dew_ticks = 0
  if anchor_in(@hole, @drill, @bristle) is some(anchor) { @body.pin(anchor) }
}

// A tip goes down only by drilling, and comes up only by a pull. So a seed can go back only if it
// was loose and still is, or if it's buried just as it was.
pub fn Seed.can_go_back_to(self, earlier: Seed) -> Bool {
  @drill.notches == earlier.drill.notches
    and (not @drill.is_buried() or @body.points[..=neck] == earlier.body.points[..=neck])
}

// Is this `earlier` with the same moisture, depth and watering? A buried one hasn't stirred, and
// has the same twist.
pub spec fn Seed.is_only_moved_since(self, earlier: Seed) -> Bool {
  identical(self, Seed { ..earlier, body: @body, drill: @drill })
    and @drill.notches == earlier.drill.notches
    and (not earlier.drill.is_buried() or @lies_as(earlier))
}

// Is it at rest, with both ends of its head where `earlier` had them? A loose one has no twist left
// to throw it.
pub spec fn Seed.is_back_at(self, earlier: Seed) -> Bool {
  is_in_place = if @drill.is_buried() {
    // Its head isn't moved, only found by `can_go_back_to` to be in place. Code can only test that
    // with `==`, which takes 0 and -0 to be the same.
    @body.points[..=neck] == earlier.body.points[..=neck]
  } else {
    // Its head is copied. That takes `identical` to say, since a NaN isn't `==` to its own copy.
    every end in tip..=neck { identical(@body.points[end], earlier.body.points[end]) }
  }

  is_slack = @drill.stored == 0 and not @drill.is_springing
  @body.is_at_rest() and is_in_place and (@drill.is_buried() or is_slack)
}

// A buried seed is in its place already, and its bristle springs back by itself.
pub fn Seed.go_back_to(edit self, earlier: Seed) {
  proved require @can_go_back_to(earlier)
  claim @is_only_moved_since(old self) and @is_back_at(earlier)

  if @drill.is_buried() {
    @body = Body.at_rest(@body.points)
    return
  }

  lay = Pose { points: earlier.body.points, swung: earlier.drill.swung }
  pose = pose_like(lay, earlier.bristle, @bristle)
  @drill.lose_twist_and_roll_to(pose.swung)
  @body = Body.laid_down(pose.points)
}

// Where the soil holds a buried head. Its depth comes from the notches and nothing else.
pub fn Seed.anchor(self) -> Anchor? { anchor_in(@hole, @drill, @bristle) }

fn anchor_in(hole: Hole, drill: Drill, bristle: Bristle) -> Anchor? {
  if not drill.is_buried() { return none }
  depth = F64(drill.notches) * notch_depth
  progress = F64(drill.notches - 1) / F64(full_depth - 1)
  pitch = hole.pitch + (sown_pitch - hole.pitch) * progress
  Anchor {
    tip: Vector { x: hole.x, y: terrain.ground_y(hole.x) + depth },
    lean: Vector { x: hole.side * pitch.cos(), y: -pitch.sin() },

    // A damp bristle is limp, and droops.
    firmness: 0.005 + 0.003 * bristle.sections[0].tightness(),
  }
}
