import ../helpers/airs { shade }
import ../helpers/measures { depth_of }

test "pulling upward gives one notch at a time, and then the seed comes free" {
  var meadow = drilled_to(3)
  neck = meadow.seeds[1].body.points[1]
  meadow.take_hold(neck)
  for (rise, notches) in [
    (-50.0, 3), (23.0, 3), (25.0, 2), (0.0, 2), (32.0, 2), (34.0, 1), (200.0, 0),
  ] {
    meadow.move_hand(neck - Vector { y: rise })
    expect meadow.seeds[1].drill.notches == notches
    if notches > 0 {
      expect depth_of(meadow.seeds[1]).is_near(6.0 * F64(notches), 1e-6)
    }
  }

  for _ in 0..60 { _ = meadow.tick(shade) }
  expect meadow.seeds[1].body.points[1].distance_to(neck - Vector { y: 200.0 }) < 3.0
}

test "fingers that drag a buried seed sideways or down, wherever they hold it, gain nothing" {
  var meadow = drilled_to(3)
  (tip, start) = (meadow.seeds[1].body.points[0], meadow.seeds[1].body.points[each(0, 1, 6, 11)])
  meadow.take_hold(start)
  expect meadow.grasp.holds_seed(1)
  for (x, y) in [(400.0, 0.0), (-400.0, -23.0), (0.0, 100.0), (300.0, -23.0)] {
    meadow.move_hand(start + Vector { x, y })
    for _ in 0..30 { _ = meadow.tick(shade) }
    expect meadow.seeds[1].body.points[0].x == tip.x and meadow.seeds[1].body.points[0].y >= tip.y
  }
}
