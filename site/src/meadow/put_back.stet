// Put back, which returns what the fingers last held to where it lay.
part of meadow

pub fn Meadow.can_put_back(self) -> Bool {
  claim if result { @grasp is :nothing and @origin is not none }

  // Empty fingers can always put back a pebble, or a seed that was loose and still is.
  claim if @grasp is :nothing and @origin is some(:pebble(_, _)) { result }
  claim if @grasp is :nothing and @origin is some(:seed(was)) and @seeds.get(was.id) is some(seed) {
    if was.drill.notches == 0 { result == (seed.drill.notches == 0) }
  }

  if @grasp is not :nothing { return false }
  match @origin {
    none => false
    some(:seed(was)) => @seeds.get(was.id) is some(seed) and seed.can_go_back_to(was)
    some(:pebble(_, _)) => true
  }
}

// Returns the last thing that the fingers held to where it lay, if it can, and says which that was.
pub fn Meadow.put_back(edit self) -> Origin? {
  claim @has_moved_one_thing_since(old self)
  claim @follows(old self)

  // It works just when it's offered, and only once.
  claim if old @can_put_back() { identical(result, old @origin) } else { result is none }
  claim if result is none { identical(self, old self) } else { @origin is none }

  // The thing is where it lay, at rest, and in no ant's jaws.
  claim if result is some(:seed(was)) {
    @seeds.get(was.id) is some(seed) and seed.is_back_at(was) and not @is_tethered(was.id)
  }

  claim if result is some(:pebble(index, was)) {
    identical(@pebbles[index], Pebble { ..was, fall_speed: 0.0 })
  }

  if not @can_put_back() { return none }
  origin = try @origin.take()
  match origin {
    :seed(was) => {
      @seeds[was.id].go_back_to(was)
      for edit ant in @ants {
        if ant.load() == some(was.id) { ant.errand = :going_home }
      }
    }
    :pebble(index, was) => @pebbles[index] = Pebble { ..was, fall_speed: 0.0 }
  }

  origin
}

// Has nothing changed since `earlier` but where the thing that the fingers last held lies, and the
// errand of an ant that was hauling it?
pub spec fn Meadow.has_moved_one_thing_since(self, earlier: Meadow) -> Bool {
  (held_seed, held_pebble): (Int?, Int?) = match earlier.origin {
    some(:seed(was)) => (some(was.id), none)
    some(:pebble(index, _)) => (none, some(index))
    none => (none, none)
  }

  identical(self, Meadow {
    ..earlier,
    seeds: @seeds,
    pebbles: @pebbles,
    ants: @ants,
    origin: @origin,
  })
    and (@pebbles.size, @ants.size) == (earlier.pebbles.size, earlier.ants.size)
    and (every id, _ in @seeds { earlier.seeds.has(id) })
    and (every id, was in earlier.seeds {
      @seeds.get(id) is some(seed)
        and if held_seed == some(id) { seed.is_only_moved_since(was) } else { identical(seed, was) }
    })
    and (every i, was in earlier.pebbles { held_pebble == some(i) or identical(@pebbles[i], was) })
    and every i, was in earlier.ants {
      identical(@ants[i], was)
        or (was.load() is not none
          and was.load() == held_seed
          and identical(@ants[i], Ant { ..was, errand: :going_home }))
    }
}

pub fn Meadow.forget_origin(edit self) {
  claim identical(self, Meadow { ..old self, origin: none })

  @origin = none
}
