// The meadows that tests start from. They're here because only this module can set a meadow's
// fields. The meadow's own tests are in meadow/.
import ./bristle { even_bristle }
import ./helpers/airs { daylight, dew, shade, tending }
import ./helpers/ticks { pass_ticks }
import ./opening { opening_meadow }
import ./seed { with_bristle }

// A seed is dropped at each of these places.
fn meadow_with(places: [F64], pebbles: List<Pebble>, luck: Int) -> Meadow {
  var meadow = Meadow(pebbles, luck)
  for x in places { meadow.drop_seed(Vector { x, y: 200.0 }) }
  meadow
}

fn three_seeds_among_pebbles(luck: Int) -> Meadow {
  pebbles: List<Pebble> = [Pebble.resting_at(350.0, 30.0), Pebble.resting_at(620.0, 36.0)]
  meadow_with([500.0, 400.0, 650.0], pebbles, luck)
}

// The first seed, tended until it's this many notches deep.
fn drilled_to(notches: Int) -> Meadow {
  var meadow = meadow_with([500.0], [], 1)
  for tick in 0..20_000 {
    if meadow.seeds[1].drill.notches == notches { return meadow }
    _ = meadow.tick(tending(meadow, tick))
  }

  panic("the seed never got that deep")
}

// A seed with this moisture and no stored twist, which has settled on bare soil with its tip at
// about `x`, to the left.
pub fn lone_seed(x: F64, moisture: Moisture, luck: Int) -> Meadow {
  var meadow = Meadow([], luck)
  meadow.add_seed(Vector { x, y: 220.0 }, Vector { x: 1.0 }, moisture, Vector {})
  pass_ticks(
    edit meadow,
    240,
    if moisture == 0 { daylight } else if moisture == soaked { dew } else { shade },
  )
  meadow
}

// The meadow with every section of every seed at this moisture.
pub fn with_moisture(take meadow: Meadow, moisture: Moisture) -> Meadow {
  for _, edit seed in meadow.seeds { seed = with_bristle(seed, even_bristle(moisture)) }
  meadow
}

// The meadow with the page's own pebbles, without which it couldn't be kept.
pub fn among_pebbles(meadow: Meadow) -> Meadow {
  Meadow { ..meadow, pebbles: opening_meadow(1).pebbles }
}

// A lone seed that has just gained this notch, among the page's pebbles.
pub fn drilled_among_pebbles(notches: Int) -> Meadow { among_pebbles(drilled_to(notches)) }

// The most that a meadow can hold. Seed 17 is three notches deep, and the first ant is out
// foraging.
pub fn full_meadow() -> Meadow {
  var meadow = opening_meadow(1)
  var buried = Meadow { ..Meadow([], 1), scattered: 16, taken: 16 }
  buried.drop_seed(Vector { x: 500.0, y: 200.0 })
  for tick in 0..3600 {
    if buried.seeds[17].drill.notches < 3 { _ = buried.tick(tending(buried, tick)) }
  }

  husk = buried.seeds[17].anchor() else panic("it isn't buried")
  plants = List.filled_by(12, i => {
    tip = terrain.on_ground(F64(60 + 65 * i)) + Vector { y: 48.0 }
    Plant { id: i + 2, husk: body.Anchor { ..husk, tip }, growth: 300 * (i + 1) }
  })

  meadow = Meadow { ..meadow, seeds: buried.seeds, plants, scattered: 17, taken: 3, sprouted: 13 }
  meadow.ants[0].errand = :indoors(0)
  for i in 0..7 { meadow.drop_seed(Vector { x: F64(130 + 100 * i), y: 200.0 }) }
  for _ in 0..10 { _ = meadow.tick(shade) }
  meadow
}

// The ants have had this many seeds, and there are none left.
pub fn all_lost(taken: Int) -> Meadow {
  Meadow { ..among_pebbles(Meadow([], 1)), scattered: taken, taken }
}

// This many seeds have been lost, and an ant is about to get another home.
pub fn about_to_lose_one(taken: Int, places: [F64]) -> Meadow {
  var meadow = all_lost(taken)
  for x in places { meadow.drop_seed(Vector { x, y: 200.0 }) }
  for _ in 0..60 * 120 {
    if meadow.ants.any(ant => ant.load() is not none and ant.at.x > 918.0) { return meadow }
    _ = meadow.tick(shade)
  }

  panic("no ant came near the nest with a seed")
}
