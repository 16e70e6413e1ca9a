// One tick, in which the pebbles fall, the seeds move and kick each other, and the ants walk.
part of meadow

// A tail that springs loose kicks the seeds that are this close to it.
const kick_reach = 22.0

pub fn Meadow.tick(edit self, weather: Weather) -> List<Happening> {
  // The brief's three rules hold.
  claim @has_breathed_since(old self, weather)
  claim @has_kept_to_notches_since(old self)
  claim @has_drilled_since(old self)
  claim @has_stayed_buried_since(old self)

  // The fingers keep their hold, and any seed that has gone is counted as lost to the ants.
  claim identical(@grasp, old @grasp) and identical(@origin, old @origin)
  claim @taken - old @taken == old @seeds.size - @seeds.size >= 0
  claim identical(@plants, old @plants)

  // No seed just vanishes. One goes only if an ant was already hauling it.
  claim @has_only_lost_to_ants_since(old self)
  claim if weather.light == :night { @has_kept_curfew_since(old self) }

  for i, edit pebble in @pebbles {
    if not @grasp.holds_pebble(i) { pebble.fall() }
  }

  var happenings = @tick_seeds(weather)
  spec ticked = @seeds
  @jostle(edit happenings, weather)

  // This isn't needed, but it makes the proof much quicker.
  prove every id, seed in @seeds {
    seed.has_drilled_since((old @seeds)[id], (old self).is_tethered(id))
  } by {
    drilled_alike(seed, ticked[id], (old @seeds)[id], (old self).is_tethered(id))
  }

  happenings
}

fn Meadow.tick_seeds(edit self, weather: Weather) -> List<Happening> {
  claim identical(self, Meadow { ..old self, seeds: @seeds, rng: @rng })
  claim every id, _ in old @seeds { @seeds.has(id) }
  claim @has_breathed_since(old self, weather)
  claim @has_kept_to_notches_since(old self)
  claim @has_drilled_since(old self)
  claim @has_stayed_buried_since(old self)

  obstacles = Obstacles { pebbles: @pebbles, sticks: @sticks(), airborne: @airborne() }

  // The obstacles are the meadow as it was before any seed moved.
  prove every id, seed in @seeds {
    obstacles.brace_for(seed.tail(), id) == brace_among(seed, @seeds, @pebbles)
  }

  var happenings = List<Happening>()
  for _, edit seed in @seeds {
    // This isn't needed, but it makes the proof much quicker.
    invariant every id, now in @seeds {
      (old @seeds).get(id) is some(was)
        and if _rest.has(id) {
          identical(now, was)
        } else {
          now.has_breathed_since(was, weather)
            and now.brace == brace_among(was, old @seeds, @pebbles)
            and now.has_drilled_since(was, (old self).is_tethered(id))
        }
    }

    outcome = seed.tick(weather, obstacles, tether_for(seed, @grasp, @ants), edit @rng)
    if outcome == :notch { happenings.push(Happening { kind: :notch, seed }) }
    if outcome == :spring { happenings.push(Happening { kind: :spring, seed }) }
  }

  happenings
}

// Fingers carry a loose seed, but only bend a buried one.
fn tether_for(seed: Seed, grasp: Grasp, ants: [Ant]) -> Tether? {
  claim (result is not none)
    == (grasp.holds_seed(seed.id) or any hauler in ants { hauler.load() == some(seed.id) })

  if grasp is :seed(pinch) and pinch.seed == seed.id {
    strength = if seed.drill.is_buried() { 0.1 } else { 5.0 }
    return Tether { index: pinch.point, to: pinch.at, strength }
  }

  hauler = try ants.first_where(it => it.load() == some(seed.id))
  Tether { index: shape.tip, to: hauler.jaws(), strength: 0.1 }
}

fn Meadow.sticks(self) -> List<terrain.Stick> {
  // These are all of the seeds' sticks and no others, each marked with its own seed.
  claim every stick in result {
    any id, seed in @seeds {
      stick.owner == id and any it in seed.sticks() { identical(it, stick) }
    }
  }

  claim every id, seed in @seeds {
    every stick in seed.sticks() {
      stick.owner == id and any it in result { identical(it, stick) }
    }
  }

  var sticks = List<terrain.Stick>()
  for _, seed in @seeds { sticks.append(seed.sticks()) }
  sticks
}

// The seeds that aren't held up by the soil, a pebble or the player's fingers.
fn Meadow.airborne(self) -> List<Int> {
  @seeds.filter_map((id, seed) => {
    is_grounded = seed.body.points.any(point => {
      terrain.touches_soil(point) or @pebbles.any(pebble => pebble.touches(point))
    })

    if is_grounded or @grasp.holds_seed(id) { none } else { id }
  })
}

// The tails that have sprung kick their neighbors, and then the ants move.
fn Meadow.jostle(edit self, edit happenings: List<Happening>, weather: Weather) {
  claim @is_only_jostled_since(old self)
  claim @has_only_lost_to_ants_since(old self)
  claim @taken >= old @taken
  claim if weather.light == :night { @has_kept_curfew_since(old self) }

  for it in happenings {
    // This isn't needed, but it keeps the proof steady.
    invariant @is_only_jostled_since(old self)

    if it.kind == :spring { @kick_neighbors(it.seed.id) }
  }

  for i in 0..@ants.size {
    if @move_ant(i, weather) is some(seed) { happenings.push(Happening { kind: :taken, seed }) }
  }
}

// Have the seeds only been jostled since `earlier`? Any may have been kicked, and a loose one may
// have been carried off.
spec fn Meadow.is_only_jostled_since(self, earlier: Meadow) -> Bool {
  (every id, seed in @seeds { earlier.seeds.get(id) is some(was) and seed.lies_as(was) })
    and (every id, was in earlier.seeds { @seeds.has(id) or not was.drill.is_buried() })
    and identical(@pebbles, earlier.pebbles)
    and @taken + @seeds.size == earlier.taken + earlier.seeds.size
}

fn Meadow.kick_neighbors(edit self, kicker: Int) {
  claim @is_only_jostled_since(old self)

  tail = @seeds[kicker].tail().list()
  for id, edit seed in @seeds {
    is_in_reach = seed.body.points.any(point => tail.any(it => it.distance_to(point) < kick_reach))
    if id == kicker or not is_in_reach { continue }
    away = (1.0).copysign(seed.body.center().x - tail[0].x)
    seed.fling(Vector { x: 130.0 * away, y: -200.0 }, 1.5 * away)
  }
}
