// New seeds, which the player drops or a plant flings.
part of meadow

pub fn Meadow.has_room(self) -> Bool { @seeds.size < most_seeds }

// Lets a dewy seed fall with its middle at this place, if there's room for one.
pub fn Meadow.drop_seed(edit self, at: Vector) {
  claim @has_only_gained_seeds_since(old self)
  claim @seeds.size == min(old @seeds.size + 1, most_seeds)
  claim identical(@plants, old @plants)

  side = if @rng.chance(0.5) { 1.0 } else { -1.0 }
  heading = Vector { x: side, y: -0.3 * @rng.float() }.unit()
  middle = Vector { x: at.x.clamp(130.0, terrain.width - 130.0), y: min(at.y, 220.0) }
  @add_seed(middle - heading * 115.0, heading, soaked, Vector {})
}

fn Meadow.add_seed(edit self, tip: Vector, heading: Vector, moisture: Moisture, velocity: Vector) {
  claim @has_only_gained_seeds_since(old self)

  if not @has_room() { return }
  @scattered += 1
  var seed = Seed(@scattered, tip, heading, moisture, edit @rng)
  seed.fling(velocity, velocity.x / 100.0)
  @seeds[@scattered] = seed
}

// Is every seed of `earlier` just as it was, and any other one new and loose?
spec fn Meadow.has_only_gained_seeds_since(self, earlier: Meadow) -> Bool {
  (every id, was in earlier.seeds { identical(@seeds.get(id), some(was)) })
    and (every id, seed in @seeds {
      earlier.seeds.has(id) or (id > earlier.scattered and seed.drill.notches == 0)
    })
    and @scattered >= earlier.scattered
    and (@taken, @sprouted) == (earlier.taken, earlier.sprouted)
    and identical(@grasp, earlier.grasp)
    and identical(@origin, earlier.origin)
}
