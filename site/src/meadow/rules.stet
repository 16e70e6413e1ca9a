// The brief's three rules, as the meadow's claims put them. seed.stet says what each means for one
// seed.
part of meadow

// Rule 1. Each section coils by its own moisture. `Meadow.tick` claims this.

// Has each seed's every section had one tick of its own air since `earlier`, with none skipped and
// none added?
spec fn Meadow.has_breathed_since(self, earlier: Meadow, weather: Weather) -> Bool {
  every id, seed in @seeds {
    earlier.seeds.get(id) is some(was) and seed.has_breathed_since(was, weather)
  }
}

// Rule 2. A buried tip advances in whole notches, and only while its tail is braced.
//
// `Meadow.tick` claims this twice, on purpose. The first is the brief's own words, which a tip that
// never moved would meet. The second says just when a tip goes down. It implies the first, but it
// follows the code closely, so the first is there to catch a mistake that the two share.

// Has no tip gone down by more than a notch, or at all unless its tail is braced?
spec fn Meadow.has_kept_to_notches_since(self, earlier: Meadow) -> Bool {
  every id, was in earlier.seeds {
    if @seeds.get(id) is some(seed) and seed.drill.notches != was.drill.notches {
      seed.drill.notches == was.drill.notches + 1 and seed.brace is not none
    }
  }
}

// Is each tail braced by just what it touched in `earlier`, and has its drill had one tick of
// twist?
spec fn Meadow.has_drilled_since(self, earlier: Meadow) -> Bool {
  every id, seed in @seeds {
    earlier.seeds.get(id) is some(was)
      and seed.brace == brace_among(was, earlier.seeds, @pebbles)
      and seed.has_drilled_since(was, earlier.is_tethered(id))
  }
}

// The firmest thing that a seed's tail touches, of these pebbles, the other seeds and the soil.
spec fn brace_among(seed: Seed, seeds: Map<Int, Seed>, pebbles: [Pebble]) -> Brace? {
  opaque

  terrain.firmest_of(
    any point in seed.tail() {
      any pebble in pebbles { pebble.touches(point) }
    },
    any point in seed.tail() {
      any id, other in seeds {
        id != seed.id and any stick in other.sticks() { stick.touches(point) }
      }
    },
    any point in seed.tail() { terrain.touches_soil(point) },
  )
}

// Is this seed in the player's fingers or an ant's jaws?
spec fn Meadow.is_tethered(self, id: Int) -> Bool {
  @grasp.holds_seed(id) or any hauler in @ants { hauler.load() == some(id) }
}

// Rule 3. A tip never backs out unless the player pulls it.
//
// `Meadow.tick` claims the first of these. The second allows for pulling and sprouting, so every
// change to the page's meadow claims it. `Meadow.move_hand` says what a pull is.

// Is every tip that was buried in `earlier` still in the same hole, and at least as deep?
pub spec fn Meadow.has_stayed_buried_since(self, earlier: Meadow) -> Bool {
  every id, was in earlier.seeds {
    if was.drill.is_buried() {
      @seeds.get(id) is some(seed) and seed.has_stayed_buried_since(was)
    }
  }
}

// Has nothing been undone since `earlier`? No count has fallen, and no seed that had gone is back.
// Each tip that was buried is in the same hole and at least as deep, unless it has sprouted or the
// player's fingers were on it.
pub spec fn Meadow.follows(self, earlier: Meadow) -> Bool {
  @scattered >= earlier.scattered
    and @taken >= earlier.taken
    and @sprouted >= earlier.sprouted
    and (every id, _ in @seeds { earlier.seeds.has(id) or id > earlier.scattered })
    and every id, was in earlier.seeds {
      if was.drill.is_buried() {
        match @seeds.get(id) {
          some(seed) => seed.has_stayed_buried_since(was)
            or (earlier.grasp.holds_seed(id) and seed.is_only_pulled_since(was))
          none => was.drill.is_sown() and @sprouted > earlier.sprouted
        }
      }
    }
}
