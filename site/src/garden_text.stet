// The garden as the text that the browser keeps. That text may have been damaged or edited, so
// whatever is read is checked for anything that play couldn't lead to, or that the page couldn't
// bear.
import json { Json }
import ./garden { Garden, Setting }
import ./meadow { Meadow, Snapshot, most_plants }
import ./opening { first_meadow }
import ./terrain

data Saved { meadow: Snapshot, setting: Setting }
Saved is Json { is_saved = true }

pub fn write(meadow: Meadow, setting: Setting) -> Text {
  json.encode(Saved { meadow: meadow.snapshot(), setting })
}

// Gives none if the text can't be read, or is no garden that the rules allow.
pub fn read(text: Str) -> Garden? {
  Saved { meadow: snapshot, setting } = try json.try_decode<Saved>(text)
  meadow = try snapshot.to_meadow()
  is_allowed = has_possible_counts(meadow) and has_possible_parts(meadow) and suits(setting, meadow)
  if is_allowed { Garden { meadow, setting } } else { none }
}

// If a garden comes back at all, it's the same to the last detail, but with the fingers empty.
pub proof fn comes_back_as_it_was(meadow: Meadow, setting: Setting) {
  claim if read(write(meadow, setting)) is some(garden) {
    garden.meadow.is_let_go_from(meadow) and identical(garden.setting, setting)
  }

  proof maps_go_by_entries()

  spec saved = Saved { meadow: meadow.snapshot(), setting }
  prove identical(json.try_decode<Saved>(write(meadow, setting)), some(saved))
}

// Each seed and plant has a number of its own, and no plant has gone except to make way.
fn has_possible_counts(meadow: Meadow) -> Bool {
  ids = meadow.seeds.keys() + meadow.plants.map(plant => plant.id)
  ids.all(id => 1 <= id <= meadow.scattered)
    and Set.of(ids).size == ids.size
    and meadow.plants.size == min(meadow.sprouted, most_plants)
    and 0 <= meadow.taken <= meadow.scattered < terrain.out_of_reach
}

// Pebbles and ants never come or go.
fn has_possible_parts(meadow: Meadow) -> Bool {
  meadow.pebbles.map(it => it.radius) == first_meadow.pebbles.map(it => it.radius)
    and meadow.ants.size == first_meadow.ants.size
    and meadow.pebbles.all(pebble => pebble.is_possible())
    and meadow.ants.all(ant => ant.is_possible())
    and meadow.seeds.all((_, seed) => seed.is_possible())
    and meadow.plants.all(plant => plant.is_possible())
}

fn suits(setting: Setting, meadow: Meadow) -> Bool {
  0.0 <= setting.sun_x <= terrain.width
    and setting.sky.is_possible()
    and (meadow.seeds.is_empty() or meadow.seeds.has(setting.watched_id))
}
