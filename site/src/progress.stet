// How things stand in the meadow: the counts, and the most useful thing to tell the player.
import ./drill
import ./meadow { Meadow }
import ./plant
import ./weather { Light }

pub data Tally { loose: Int, buried: Int, sprouted: Int, taken: Int }

pub fn tally_of(meadow: Meadow) -> Tally {
  // Each seed that was ever scattered is counted once.
  claim result.loose + result.buried + result.sprouted + result.taken == meadow.scattered
  claim result.buried == meadow.seeds.values().count(seed => seed.drill.notches > 0)
  claim result.sprouted == meadow.sprouted and result.taken == meadow.taken

  buried = meadow.seeds.count((_, seed) => seed.drill.is_buried())
  Tally {
    loose: meadow.seeds.size - buried,
    buried,
    sprouted: meadow.sprouted,
    taken: meadow.taken,
  }
}

// The tally, and each seed's notches. The garden is never to come back from before these changed.
pub fn milestones_of(meadow: Meadow) -> (Tally, List<(Int, Int)>) {
  (tally_of(meadow), meadow.seeds.map((id, seed) => (id, Int(seed.drill.notches))))
}

pub table Hint | words: Str {
  welcome      | "Sunlight winds a bristle up, and mist unwinds it. Press and hold on a seed to mist it."
  theft        | "An ant is making off with a seed. A puff of mist will send it home."
  sown         | "Sown! Mist the soil above that seed, and it will sprout."
  ripe         | "A plant's beak is ripe. Put it in the sunlight, and it will fling new seeds."
  growing      | "Mist or sunlight will hurry the young plant along."
  bare         | "No seeds are left. Choose Seeds, and tap to scatter some more."
  deep         | "Nearly there. If a tail swings free, use Fingers to hold a pebble against it."
  drilling     | "A tip has caught. Keep changing its air: damp, dry. If it stalls, hold a pebble against its tail."
  loose        | "A loose seed hops until its tip catches. Give it sunlight, then mist, then sunlight."
}

// The beam does nothing at night, and by day a plant has no need of it.
pub table words_for(hint: Hint, light: Light) -> Str {
  :welcome  | :night => "Dew unwinds a bristle, and mist is quicker. Press and hold on a seed to mist it."
  :sown     | :night => "Sown! The dew is watering that seed, and mist will sprout it sooner."
  :ripe     | :night => "A plant's beak is ripe. It will fling new seeds at dawn."
  :growing  | :night => "The young plant grows slowly at night. Mist will hurry it along."
  :growing  | :day   => "The daylight is hurrying the young plant along."
  :drilling | :night => "A tip has caught, and the dew is unwinding it. If it stalls, hold a pebble against its tail."
  :loose    | :night => "A loose seed hops until its tip catches. The dew unwinds it, ready for the morning."
  _         | _      => hint.words
}

// From about this deep, a tail has trouble reaching the ground.
const deep_notches = 5

pub fn hint_for(meadow: Meadow, has_begun: Bool) -> Hint {
  if not has_begun and not meadow.seeds.is_empty() { return :welcome }
  deepest = meadow.seeds.map((_, seed) => seed.drill.notches).max() else 0
  if meadow.ants.any(ant => ant.load() is not none) { return :theft }
  if deepest == drill.full_depth { return :sown }
  if meadow.has_room() and meadow.plants.any(it => it.growth == plant.ripe and not it.has_flung) {
    return :ripe
  }

  if deepest >= deep_notches { return :deep }
  if deepest > 0 { return :drilling }
  if meadow.plants.any(it => it.growth < plant.ripe) { return :growing }
  if meadow.seeds.is_empty() { :bare } else { :loose }
}
