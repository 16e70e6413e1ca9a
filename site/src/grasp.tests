import ./helpers/airs { opening_weather }
import ./helpers/ticks { pass_ticks }
import ./opening { opening_meadow }
import ./seed { straight }

// This walks along the seed in short steps, and shares nothing with the code that measures it.
fn paced_distance(seed: Seed, at: Vector) -> F64 {
  var least = 10_000.0
  for i in 0..11 {
    for step in 0..=200 {
      along = seed.body.points[i].toward(seed.body.points[i + 1], F64(step) / 200.0)
      least = min(least, at.distance_to(along))
    }
  }

  least
}

// The steps can miss the nearest place by less than this.
const pacing_error = 0.15

// The press is somewhere along each stretch of each seed, and then up to 32 units off it.
test "wherever a meadow is pressed, the fingers and the lens go to what's nearest" (
  luck: u8,
  ticks: u8,
  along: u8,
  off: (i8, i8),
) {
  set_time_limit(3m)
  var meadow = opening_meadow(luck)
  pass_ticks(edit meadow, 60 + 2 * Int(ticks), opening_weather)
  for stick in meadow.seeds.values().flat_map(seed => seed.sticks()) {
    at = stick.from.toward(stick.to, F64(along) / 255.0)
      + Vector { x: F64(off.0), y: F64(off.1) } / 4.0
    gaps = Map.of(meadow.seeds.values(), seed => (seed.id, paced_distance(seed, at)))
    least = gaps.values().min() else panic("there are no seeds")
    is_on_pebble = meadow.pebbles.any(it => it.center.distance_to(at) <= it.radius + 4.0)
    watched = seed_to_watch(meadow.seeds, at) else panic("the lens didn't turn")
    expect gaps[watched] < least + pacing_error
    match grasp_at(at, meadow.seeds, meadow.pebbles) {
      :seed(pinch) => expect pinch.seed == watched
        and least < (if is_on_pebble { 12.0 } else { 26.0 }) + pacing_error
      :pebble(_, _) => expect is_on_pebble and least > 12.0
      :nothing => expect not is_on_pebble and least > 26.0
    }
  }
}

const alone = Map.of([straight], it => (1, it))

test "each reach is measured from the middle of a head, and includes its own limit" {
  pebbles: List<Pebble> = [Pebble { center: Vector { x: 22.0 }, radius: 20.0 }]
  expect grasp_at(Vector { x: 22.0, y: 12.0 }, alone, pebbles).holds_seed(1)
  expect grasp_at(Vector { x: 22.0, y: 12.1 }, alone, pebbles).holds_pebble(0)
  expect grasp_at(Vector { x: 22.0, y: 26.0 }, alone, pebbles).holds_seed(1)
  expect grasp_at(Vector { x: 22.0, y: 26.1 }, alone, pebbles) is :nothing
  expect seed_to_watch(alone, Vector { x: 22.0, y: 90.0 }) == some(1)
  expect seed_to_watch(alone, Vector { x: 22.0, y: 90.1 }) is none
}

test "fingers hold a seed by the joint that's nearest to the press" {
  (x, joint) = each((-5.0, 0), (21.0, 0), (23.0, 1), (60.0, 2), (250.0, 11))
  expect grasp_at(Vector { x }, alone, []) is :seed(pinch) and pinch.point == joint
}

test "a tie goes to the lower number, in whatever order the seeds are kept" {
  twins = Map.of(each([3, 7], [7, 3]), id => (id, straight))
  at = Vector { x: 22.0, y: 5.0 }
  expect grasp_at(at, twins, []).holds_seed(3) and seed_to_watch(twins, at) == some(3)
}
