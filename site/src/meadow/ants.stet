// What the ants do to the seeds. ant.stet has how one ant behaves.
part of meadow

// Returns the seed that the ant has taken into the nest, if any.
fn Meadow.move_ant(edit self, index: Int, weather: Weather) -> Seed? {
  claim @is_only_jostled_since(old self)

  morsels = @morsels_for(index)
  delivered = try @ants[index].tick(morsels, @pebbles, weather, edit @rng)
  @taken += 1
  @seeds.swap_remove(delivered)
}

// The seeds that aren't buried, in the player's fingers or in another ant's jaws.
fn Meadow.morsels_for(self, index: Int) -> List<Morsel> {
  claim every morsel in result {
    @seeds.get(morsel.seed) is some(seed)
      and not seed.drill.is_buried()
      and not @grasp.holds_seed(morsel.seed)
  }

  @seeds.filter_map((id, seed) => {
    is_hauled = @ants[index].load() != some(id) and @ants.any(other => other.load() == some(id))
    if seed.drill.is_buried() or @grasp.holds_seed(id) or is_hauled { return none }
    Morsel { seed: id, at: seed.body.points[shape.tip] }
  })
}

// Was every seed that has gone since `earlier` in an ant's jaws then?
spec fn Meadow.has_only_lost_to_ants_since(self, earlier: Meadow) -> Bool {
  every id, _ in earlier.seeds {
    @seeds.has(id) or any hauler in earlier.ants { hauler.load() == some(id) }
  }
}

// Has no ant left the nest or picked up a seed since `earlier`?
pub spec fn Meadow.has_kept_curfew_since(self, earlier: Meadow) -> Bool {
  @ants.size == earlier.ants.size
    and every i, was in earlier.ants { @ants[i].has_kept_curfew_since(was) }
}
