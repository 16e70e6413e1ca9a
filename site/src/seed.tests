// A seed at rest with this bristle, whose tail has swung this many degrees.
pub fn seed_with(bristle: Bristle, swung: Int) -> Seed {
  body = Body(rest_shape(bristle, swung), Vector {}, Vector { x: 1.0 })
  Seed { id: 1, bristle, drill: Drill(swung: swung), body }
}
