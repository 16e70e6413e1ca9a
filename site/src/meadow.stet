// The patch of ground outside the nest, with everything on it.
import json { Json }
import random { Rng }
import ./ant { Ant, Morsel }
import ./body { Tether }
import ./bristle { Moisture, soaked }
import ./drill { Brace, full_depth }
import ./grasp { Grasp, Pinch, grasp_at, rise_per_notch, slack }
import ./origin { Origin, origin_of }
import ./plant { Plant }
import ./seed { Seed, drilled_alike }
import ./shape
import ./terrain { Obstacles, Pebble }
import ./vector { Vector }
import ./weather { Weather }

// Any more would only make a tangle.
pub const most_seeds = 8

// Beyond this many plants, the oldest makes way.
pub const most_plants = 12

// A tail that springs loose kicks the seeds that are this close to it.
const kick_reach = 22.0

pub type Kind = notch | spring | taken | sprouted

// Something that has just happened to a seed, with the seed as it was then.
pub data Happening { kind: Kind, seed: Seed }

pub type Meadow {
  pub readonly seeds: Map<Int, Seed> = Map(),
  pub readonly pebbles: List<Pebble>,
  pub readonly grasp: Grasp = :nothing,
  pub readonly origin: Origin? = none,
  pub readonly ants: List<Ant>,
  pub readonly plants: List<Plant> = [],

  // Seeds are numbered from 1, so this is also the latest one's id.
  pub readonly scattered: Int = 0,
  pub readonly taken: Int = 0,
  pub readonly sprouted: Int = 0,
  rng: Rng,
}
  claim every id, seed in @seeds { seed.id == id and id <= @scattered }
  claim @seeds.size <= most_seeds and @plants.size <= most_plants
  // Every seed is accounted for.
  claim @scattered == @seeds.size + @taken + @sprouted
  // Nothing goes missing from the player's fingers.
  claim @grasp.is_among(@seeds, @pebbles)
  claim if @grasp is :seed(pinch) { pinch.has_slack() }

pub fn Meadow.new(pebbles: List<Pebble>, luck: Int) -> Meadow {
  // The ants stay in at first, to give the player a start.
  ants = [15, 30, 50].map(seconds => Ant { errand: :indoors(seconds * terrain.ticks_a_second) })
  Meadow { pebbles, ants, rng: random.new(luck) }
}

// All of a meadow but what the fingers hold, and where that lay. One that has been read from text
// could be anything.
pub type Snapshot {
  seeds: Map<Int, Seed>,
  pebbles: List<Pebble>,
  ants: List<Ant>,
  plants: List<Plant>,
  scattered: Int,
  taken: Int,
  sprouted: Int,

  // This is the generator's state, since an Rng itself isn't proved to read back.
  luck: (u64, u64, u64, u64),
}

pub Snapshot is Json

pub fn Meadow.snapshot(self) -> Snapshot {
  Meadow { seeds, pebbles, ants, plants, scattered, taken, sprouted, rng, .. } = self
  Snapshot { seeds, pebbles, ants, plants, scattered, taken, sprouted, luck: rng.stand_in() }
}

// Gives none if the seeds are misnumbered, there are too many, or the tally doesn't add up.
pub fn Snapshot.to_meadow(self) -> Meadow? {
  Snapshot { seeds, pebbles, ants, plants, scattered, taken, sprouted, luck } = self
  if seeds.any((id, seed) => seed.id != id or id > scattered) { return none }
  if seeds.size > most_seeds or plants.size > most_plants { return none }
  if i128(scattered) != i128(seeds.size) + taken + sprouted { return none }
  rng = try Rng.from_stand_in(luck)
  Meadow { seeds, pebbles, ants, plants, scattered, taken, sprouted, rng }
}

// Is this `earlier` in every detail, but with the fingers empty and nothing to put back?
pub spec fn Meadow.is_let_go_from(self, earlier: Meadow) -> Bool {
  identical(self, Meadow { ..earlier, grasp: :nothing, origin: none })
}

// Is every tip that was buried in `earlier` still in the same hole, and at least as deep?
pub spec fn Meadow.has_held_since(self, earlier: Meadow) -> Bool {
  every id, was in earlier.seeds {
    if was.drill.is_buried() { @seeds.get(id) is some(seed) and seed.has_held_since(was) }
  }
}

// Has nothing been undone since `earlier`? No count has fallen, and no seed that had gone is back.
// Each tip that was buried is in the same hole and at least as deep, unless it has sprouted or the
// player's fingers were on it.
pub spec fn Meadow.follows(self, earlier: Meadow) -> Bool {
  @scattered >= earlier.scattered
    and @taken >= earlier.taken
    and @sprouted >= earlier.sprouted
    and (every id, _ in @seeds { earlier.seeds.has(id) or id > earlier.scattered })
    and every id, was in earlier.seeds {
      if was.drill.is_buried() {
        match @seeds.get(id) {
          some(seed) => seed.has_held_since(was)
            or (earlier.grasp.holds_seed(id) and seed.is_only_pulled_since(was))
          none => was.drill.is_sown() and @sprouted > earlier.sprouted
        }
      }
    }
}

// Is every seed of `earlier` just as it was, and any other one new and loose?
spec fn Meadow.has_only_gained_seeds_since(self, earlier: Meadow) -> Bool {
  (every id, was in earlier.seeds { identical(@seeds.get(id), some(was)) })
    and (every id, seed in @seeds {
      earlier.seeds.has(id) or (id > earlier.scattered and seed.drill.notches == 0)
    })
    and @scattered >= earlier.scattered
    and (@taken, @sprouted) == (earlier.taken, earlier.sprouted)
    and identical(@grasp, earlier.grasp)
    and identical(@origin, earlier.origin)
}

pub fn Meadow.has_room(self) -> Bool { @seeds.size < most_seeds }

// Lets a dewy seed fall with its middle at this place, if there's room for one.
pub fn Meadow.drop_seed(edit self, at: Vector) {
  claim @has_only_gained_seeds_since(old self)
  claim @seeds.size == min(old @seeds.size + 1, most_seeds)
  claim identical(@plants, old @plants)

  side = if @rng.chance(0.5) { 1.0 } else { -1.0 }
  heading = Vector { x: side, y: -0.3 * @rng.float() }.unit()
  middle = Vector { x: at.x.clamp(130.0, terrain.width - 130.0), y: min(at.y, 220.0) }
  @add_seed(middle - heading * 115.0, heading, soaked, Vector {})
}

fn Meadow.add_seed(edit self, tip: Vector, heading: Vector, moisture: Moisture, velocity: Vector) {
  claim @has_only_gained_seeds_since(old self)

  if not @has_room() { return }
  @scattered += 1
  var seed = Seed(@scattered, tip, heading, moisture, edit @rng)
  seed.fling(velocity, velocity.x / 100.0)
  @seeds[@scattered] = seed
}

pub fn Meadow.take_hold(edit self, at: Vector) {
  claim identical(self, Meadow { ..old self, grasp: @grasp, origin: @origin })
  claim if @grasp is :seed(pinch) { identical(pinch.start, at) }

  // A press that's squarely on a seed takes a seed, and no press takes one while another is nearer.
  claim every _, seed in @seeds {
    if @grasp is :seed(pinch) {
      not (seed.distance_to(at) < @seeds[pinch.seed].distance_to(at))
    } else {
      not (seed.distance_to(at) <= 12.0)
    }
  }

  // It notes where the thing lay, and a press that takes hold of nothing leaves the last note.
  claim match @grasp {
    :nothing => identical(@origin, old @origin)
    :seed(pinch) => @origin is some(:seed(was)) and identical(was, @seeds[pinch.seed])
    :pebble(held, _) =>
      @origin is some(:pebble(i, was)) and i == held and identical(was, @pebbles[i])
  }

  @grasp = grasp_at(at, @seeds, @pebbles)
  if @grasp is not :nothing { @origin = origin_of(@grasp, @seeds, @pebbles) }
}

pub fn Meadow.let_go(edit self) {
  claim identical(self, Meadow { ..old self, grasp: :nothing })

  @grasp = :nothing
}

pub fn Meadow.forget_origin(edit self) {
  claim identical(self, Meadow { ..old self, origin: none })

  @origin = none
}

pub fn Meadow.can_put_back(self) -> Bool {
  claim if result { @grasp is :nothing and @origin is not none }

  // Empty fingers can always put back a pebble, or a seed that was loose and still is.
  claim if @grasp is :nothing and @origin is some(:pebble(_, _)) { result }
  claim if @grasp is :nothing and @origin is some(:seed(was)) and @seeds.get(was.id) is some(seed) {
    if was.drill.notches == 0 { result == (seed.drill.notches == 0) }
  }

  if @grasp is not :nothing { return false }
  match @origin {
    none => false
    some(:seed(was)) => @seeds.get(was.id) is some(seed) and seed.can_go_back_to(was)
    some(:pebble(_, _)) => true
  }
}

// Has nothing changed since `earlier` but where the thing that the fingers last held lies, and the
// errand of an ant that was hauling it?
pub spec fn Meadow.has_moved_one_thing_since(self, earlier: Meadow) -> Bool {
  (held_seed, held_pebble): (Int?, Int?) = match earlier.origin {
    some(:seed(was)) => (some(was.id), none)
    some(:pebble(index, _)) => (none, some(index))
    none => (none, none)
  }

  identical(self, Meadow {
    ..earlier,
    seeds: @seeds,
    pebbles: @pebbles,
    ants: @ants,
    origin: @origin,
  })
    and (@pebbles.size, @ants.size) == (earlier.pebbles.size, earlier.ants.size)
    and (every id, _ in @seeds { earlier.seeds.has(id) })
    and (every id, was in earlier.seeds {
      @seeds.get(id) is some(seed)
        and if held_seed == some(id) { seed.is_only_moved_since(was) } else { identical(seed, was) }
    })
    and (every i, was in earlier.pebbles { held_pebble == some(i) or identical(@pebbles[i], was) })
    and every i, was in earlier.ants {
      identical(@ants[i], was)
        or (was.load() is not none
          and was.load() == held_seed
          and identical(@ants[i], Ant { ..was, errand: :going_home }))
    }
}

// Returns the last thing that the fingers held to where it lay, if it can, and says which that was.
pub fn Meadow.put_back(edit self) -> Origin? {
  claim @has_moved_one_thing_since(old self)
  claim @follows(old self)

  // It works just when it's offered, and only once.
  claim if old @can_put_back() { identical(result, old @origin) } else { result is none }
  claim if result is none { identical(self, old self) } else { @origin is none }

  // The thing is where it lay, at rest, and in no ant's jaws.
  claim if result is some(:seed(was)) {
    @seeds.get(was.id) is some(seed) and seed.is_back_at(was) and not @is_tethered(was.id)
  }

  claim if result is some(:pebble(index, was)) {
    identical(@pebbles[index], Pebble { ..was, fall_speed: 0.0 })
  }

  if not @can_put_back() { return none }
  origin = try @origin.take()
  match origin {
    :seed(was) => {
      @seeds[was.id].go_back_to(was)
      for edit ant in @ants {
        if ant.load() == some(was.id) { ant.errand = :going_home }
      }
    }
    :pebble(index, was) => @pebbles[index] = Pebble { ..was, fall_speed: 0.0 }
  }

  origin
}

// This is the only way that a tip comes back up.
pub fn Meadow.move_hand(edit self, to: Vector) {
  claim never panics
  claim @seeds.size == old @seeds.size and identical(@plants, old @plants)
  claim identical(@origin, old @origin)

  // A seed that isn't held stays just as it was, and one that is can only come up.
  claim every id, was in old @seeds {
    @seeds.get(id) is some(seed)
      and if (old @grasp).holds_seed(id) {
        seed.is_only_pulled_since(was)
      } else {
        identical(seed, was)
      }
  }

  claim if old @grasp is :seed(pinch) {
    was = (old @seeds)[pinch.seed]
    gave = @seeds[pinch.seed].drill.notches < was.drill.notches

    // It gives just when the fingers rise far enough, which a sideways or downward drag never does.
    gave == (was.drill.is_buried() and to.y < pinch.gives_at)
      and (not gave or to.y < pinch.start.y - slack)
      and @grasp is :seed(moved)
      and moved.seed == pinch.seed
      and identical(moved.start, pinch.start)
  }

  // Fingers don't pick up a seed just by moving.
  claim (@grasp is :seed(_)) == (old @grasp is :seed(_))

  match copy @grasp {
    :nothing => {}
    :pebble(index, offset) => @pebbles[index] = @pebbles[index].held_at(to + offset)
    :seed(pinch) => @grasp = :seed(draw_out(edit @seeds[pinch.seed], pinch, to))
  }
}

fn draw_out(edit seed: Seed, pinch: Pinch, to: Vector) -> Pinch {
  claim (seed.drill.notches < old seed.drill.notches)
    == (old seed.drill.is_buried() and to.y < pinch.gives_at)

  var gives_at = pinch.gives_at
  while seed.drill.is_buried() and to.y < gives_at {
    invariant if seed.drill.notches == old seed.drill.notches {
      identical(gives_at, pinch.gives_at)
    } else {
      to.y < pinch.gives_at
    }

    seed.pull()
    gives_at -= rise_per_notch
  }

  Pinch { ..pinch, at: terrain.in_open_air(to), gives_at }
}

// The firmest thing that a seed's tail touches, of these pebbles, the other seeds and the soil.
spec fn brace_among(seed: Seed, seeds: Map<Int, Seed>, pebbles: [Pebble]) -> Brace? {
  opaque

  terrain.firmest_of(
    any point in seed.tail() {
      any pebble in pebbles { pebble.touches(point) }
    },
    any point in seed.tail() {
      any id, other in seeds {
        id != seed.id and any stick in other.sticks() { stick.touches(point) }
      }
    },
    any point in seed.tail() { terrain.touches_soil(point) },
  )
}

// Is this seed in the player's fingers or an ant's jaws?
spec fn Meadow.is_tethered(self, id: Int) -> Bool {
  @grasp.holds_seed(id) or any hauler in @ants { hauler.load() == some(id) }
}

// Has each seed had one tick since `earlier`, with none skipped and none added?
spec fn Meadow.has_ticked_since(self, earlier: Meadow, weather: Weather) -> Bool {
  every id, seed in @seeds {
    earlier.seeds.get(id) is some(was)
      and seed.has_breathed_since(was, weather)
      and seed.brace == brace_among(was, earlier.seeds, @pebbles)
      and seed.has_drilled_since(was, earlier.is_tethered(id))
  }
}

// Has no tip gone down by more than a notch, or at all unless its tail is braced?
spec fn Meadow.has_kept_to_notches_since(self, earlier: Meadow) -> Bool {
  every id, was in earlier.seeds {
    if @seeds.get(id) is some(seed) and seed.drill.notches != was.drill.notches {
      seed.drill.notches == was.drill.notches + 1 and seed.brace is not none
    }
  }
}

// Was every seed that has gone since `earlier` in an ant's jaws then?
spec fn Meadow.has_only_lost_to_ants_since(self, earlier: Meadow) -> Bool {
  every id, _ in earlier.seeds {
    @seeds.has(id) or any hauler in earlier.ants { hauler.load() == some(id) }
  }
}

// Has no ant left the nest or picked up a seed since `earlier`?
pub spec fn Meadow.has_kept_curfew_since(self, earlier: Meadow) -> Bool {
  @ants.size == earlier.ants.size
    and every i, was in earlier.ants { @ants[i].has_kept_curfew_since(was) }
}

pub fn Meadow.tick(edit self, weather: Weather) -> List<Happening> {
  claim @has_ticked_since(old self, weather)
  claim @has_kept_to_notches_since(old self)
  claim @has_held_since(old self)

  // The fingers keep their hold, and any seed that has gone is counted as lost to the ants.
  claim identical(@grasp, old @grasp) and identical(@origin, old @origin)
  claim @taken - old @taken == old @seeds.size - @seeds.size >= 0
  claim identical(@plants, old @plants)

  // No seed just vanishes. One goes only if an ant was already hauling it.
  claim @has_only_lost_to_ants_since(old self)
  claim if weather.light == :night { @has_kept_curfew_since(old self) }

  for i, edit pebble in @pebbles {
    if not @grasp.holds_pebble(i) { pebble.fall() }
  }

  var happenings = @tick_seeds(weather)
  spec ticked = @seeds
  @jostle(edit happenings, weather)

  // This isn't needed, but it makes the proof much quicker.
  prove every id, seed in @seeds {
    seed.has_drilled_since((old @seeds)[id], (old self).is_tethered(id))
  } by {
    drilled_alike(seed, ticked[id], (old @seeds)[id], (old self).is_tethered(id))
  }

  happenings
}

fn Meadow.tick_seeds(edit self, weather: Weather) -> List<Happening> {
  claim identical(self, Meadow { ..old self, seeds: @seeds, rng: @rng })
  claim every id, _ in old @seeds { @seeds.has(id) }
  claim @has_ticked_since(old self, weather)
  claim @has_kept_to_notches_since(old self)
  claim @has_held_since(old self)

  obstacles = Obstacles { pebbles: @pebbles, sticks: @sticks(), airborne: @airborne() }

  // The obstacles are the meadow as it was before any seed moved.
  prove every id, seed in @seeds {
    obstacles.brace_for(seed.tail(), id) == brace_among(seed, @seeds, @pebbles)
  }

  var happenings = List<Happening>()
  for _, edit seed in @seeds {
    // This isn't needed, but it makes the proof much quicker.
    invariant every id, now in @seeds {
      (old @seeds).get(id) is some(was)
        and if _rest.has(id) {
          identical(now, was)
        } else {
          now.has_breathed_since(was, weather)
            and now.brace == brace_among(was, old @seeds, @pebbles)
            and now.has_drilled_since(was, (old self).is_tethered(id))
        }
    }

    outcome = seed.tick(weather, obstacles, tether_for(seed, @grasp, @ants), edit @rng)
    if outcome == :notch { happenings.push(Happening { kind: :notch, seed }) }
    if outcome == :spring { happenings.push(Happening { kind: :spring, seed }) }
  }

  happenings
}

// Have the seeds only been jostled since `earlier`? Any may have been kicked, and a loose one may
// have been carried off.
spec fn Meadow.is_only_jostled_since(self, earlier: Meadow) -> Bool {
  (every id, seed in @seeds { earlier.seeds.get(id) is some(was) and seed.lies_as(was) })
    and (every id, was in earlier.seeds { @seeds.has(id) or not was.drill.is_buried() })
    and identical(@pebbles, earlier.pebbles)
    and @taken + @seeds.size == earlier.taken + earlier.seeds.size
}

// The tails that have sprung kick their neighbors, and then the ants move.
fn Meadow.jostle(edit self, edit happenings: List<Happening>, weather: Weather) {
  claim @is_only_jostled_since(old self)
  claim @has_only_lost_to_ants_since(old self)
  claim @taken >= old @taken
  claim if weather.light == :night { @has_kept_curfew_since(old self) }

  for it in happenings {
    // This isn't needed, but it keeps the proof steady.
    invariant @is_only_jostled_since(old self)

    if it.kind == :spring { @kick_neighbors(it.seed.id) }
  }

  for i in 0..@ants.size {
    if @move_ant(i, weather) is some(seed) { happenings.push(Happening { kind: :taken, seed }) }
  }
}

// Returns the seed that the ant has taken into the nest, if any.
fn Meadow.move_ant(edit self, index: Int, weather: Weather) -> Seed? {
  claim @is_only_jostled_since(old self)

  morsels = @morsels_for(index)
  delivered = try @ants[index].tick(morsels, @pebbles, weather, edit @rng)
  @taken += 1
  @seeds.swap_remove(delivered)
}

// The seeds that aren't buried, in the player's fingers or in another ant's jaws.
fn Meadow.morsels_for(self, index: Int) -> List<Morsel> {
  claim every morsel in result {
    @seeds.get(morsel.seed) is some(seed)
      and not seed.drill.is_buried()
      and not @grasp.holds_seed(morsel.seed)
  }

  @seeds.filter_map((id, seed) => {
    is_hauled = @ants[index].load() != some(id) and @ants.any(other => other.load() == some(id))
    if seed.drill.is_buried() or @grasp.holds_seed(id) or is_hauled { return none }
    Morsel { seed: id, at: seed.body.points[shape.tip] }
  })
}

// Fingers carry a loose seed, but only bend a buried one.
fn tether_for(seed: Seed, grasp: Grasp, ants: [Ant]) -> Tether? {
  claim (result is not none)
    == (grasp.holds_seed(seed.id) or any hauler in ants { hauler.load() == some(seed.id) })

  if grasp is :seed(pinch) and pinch.seed == seed.id {
    strength = if seed.drill.is_buried() { 0.1 } else { 5.0 }
    return Tether { index: pinch.point, to: pinch.at, strength }
  }

  hauler = try ants.first_where(it => it.load() == some(seed.id))
  Tether { index: shape.tip, to: hauler.jaws(), strength: 0.1 }
}

fn Meadow.sticks(self) -> List<terrain.Stick> {
  // These are all of the seeds' sticks and no others, each marked with its own seed.
  claim every stick in result {
    any id, seed in @seeds {
      stick.owner == id and any it in seed.sticks() { identical(it, stick) }
    }
  }

  claim every id, seed in @seeds {
    every stick in seed.sticks() {
      stick.owner == id and any it in result { identical(it, stick) }
    }
  }

  var sticks = List<terrain.Stick>()
  for _, seed in @seeds { sticks.append(seed.sticks()) }
  sticks
}

// The seeds that aren't held up by the soil, a pebble or the player's fingers.
fn Meadow.airborne(self) -> List<Int> {
  @seeds.filter_map((id, seed) => {
    is_grounded = seed.body.points.any(point => {
      terrain.touches_soil(point) or @pebbles.any(pebble => pebble.touches(point))
    })

    if is_grounded or @grasp.holds_seed(id) { none } else { id }
  })
}

fn Meadow.kick_neighbors(edit self, kicker: Int) {
  claim @is_only_jostled_since(old self)

  tail = @seeds[kicker].tail().list()
  for id, edit seed in @seeds {
    is_in_reach = seed.body.points.any(point => tail.any(it => it.distance_to(point) < kick_reach))
    if id == kicker or not is_in_reach { continue }
    away = (1.0).copysign(seed.body.center().x - tail[0].x)
    seed.fling(Vector { x: 130.0 * away, y: -200.0 }, 1.5 * away)
  }
}

// Turns a seed that's ready into a plant. One that's being held has to wait.
pub fn Meadow.sprout(edit self) -> Happening? {
  claim @follows(old self)

  // A seed stays as it was, unless it's at full depth and becomes a plant on the same spot.
  claim every id, was in old @seeds {
    identical(@seeds.get(id), some(was))
      or (was.drill.notches == full_depth
        and not @seeds.has(id)
        and @plants.last() is some(plant)
        and plant.id == id
        and identical(some(plant.husk), was.anchor()))
  }

  // No seed is added, and one sprouts whenever one is ready and isn't held.
  claim every id, _ in @seeds { (old @seeds).has(id) }
  claim (result is not none)
    == any id, was in old @seeds { was.is_ready_to_sprout() and not @grasp.holds_seed(id) }
  claim @sprouted == old @sprouted + (if result is none { 0 } else { 1 })
  claim @taken == old @taken and identical(@grasp, old @grasp)
  claim identical(@origin, old @origin)

  // Every plant stays, except that the oldest makes way for a thirteenth.
  claim if result is none {
    identical(@plants, old @plants)
  } else {
    spare = if old @plants.size == 12 { 1 } else { 0 }
    identical(@plants[..@plants.size - 1], old @plants[spare..])
  }

  for id in @seeds.keys() {
    husk = @seeds[id].anchor() else continue
    if not @seeds[id].is_ready_to_sprout() or @grasp.holds_seed(id) { continue }
    if @plants.size == most_plants { _ = @plants.remove(0) }
    @plants.push(Plant { id, husk })
    @sprouted += 1
    return @seeds.swap_remove(id).map(seed => Happening { kind: :sprouted, seed })
  }

  none
}

// A ripe plant flings a seed to either side.
pub fn Meadow.grow(edit self, weather: Weather) {
  claim @has_only_gained_seeds_since(old self)

  // Each plant stays where it is, and never shrinks.
  claim @plants.size == old @plants.size
  claim every i, was in old @plants {
    @plants[i].id == was.id
      and identical(@plants[i].husk, was.husk)
      and @plants[i].growth >= was.growth
  }

  for i in 0..@plants.size {
    if not @plants[i].grow(weather.air_at(@plants[i].heart()), @has_room()) { continue }
    beak = @plants[i].foot() - Vector { y: 150.0 }
    for side in [-1.0, 1.0] {
      velocity = Vector { x: side * (300.0 + 300.0 * @rng.float()), y: -250.0 }
      @add_seed(beak, Vector { x: -side * 0.3, y: -1.0 }.unit(), 5000, velocity)
    }
  }
}
