// Sown seeds that sprout, and plants that grow and fling.
part of meadow

// Turns a seed that's ready into a plant. One that's being held has to wait.
pub fn Meadow.sprout(edit self) -> Happening? {
  claim @follows(old self)

  // A seed stays as it was, unless it's at full depth and becomes a plant on the same spot.
  claim every id, was in old @seeds {
    identical(@seeds.get(id), some(was))
      or (was.drill.notches == full_depth
        and not @seeds.has(id)
        and @plants.last() is some(plant)
        and plant.id == id
        and identical(some(plant.husk), was.anchor()))
  }

  // No seed is added, and one sprouts whenever one is ready and isn't held.
  claim every id, _ in @seeds { (old @seeds).has(id) }
  claim (result is not none)
    == any id, was in old @seeds { was.is_ready_to_sprout() and not @grasp.holds_seed(id) }
  claim @sprouted == old @sprouted + (if result is none { 0 } else { 1 })
  claim @taken == old @taken and identical(@grasp, old @grasp)
  claim identical(@origin, old @origin)

  // Every plant stays, except that the oldest makes way for a thirteenth.
  claim if result is none {
    identical(@plants, old @plants)
  } else {
    spare = if old @plants.size == 12 { 1 } else { 0 }
    identical(@plants[..@plants.size - 1], old @plants[spare..])
  }

  for id in @seeds.keys() {
    husk = @seeds[id].anchor() else continue
    if not @seeds[id].is_ready_to_sprout() or @grasp.holds_seed(id) { continue }
    if @plants.size == most_plants { _ = @plants.remove(0) }
    @plants.push(Plant { id, husk })
    @sprouted += 1
    return @seeds.swap_remove(id).map(seed => Happening { kind: :sprouted, seed })
  }

  none
}

// A ripe plant flings a seed to either side.
pub fn Meadow.grow(edit self, weather: Weather) {
  claim @has_only_gained_seeds_since(old self)

  // Each plant stays where it is, and never shrinks.
  claim @plants.size == old @plants.size
  claim every i, was in old @plants {
    @plants[i].id == was.id
      and identical(@plants[i].husk, was.husk)
      and @plants[i].growth >= was.growth
  }

  for i in 0..@plants.size {
    if not @plants[i].grow(weather.air_at(@plants[i].heart()), @has_room()) { continue }
    beak = @plants[i].foot() - Vector { y: 150.0 }
    for side in [-1.0, 1.0] {
      velocity = Vector { x: side * (300.0 + 300.0 * @rng.float()), y: -250.0 }
      @add_seed(beak, Vector { x: -side * 0.3, y: -1.0 }.unit(), 5000, velocity)
    }
  }
}
