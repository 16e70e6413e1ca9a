// The meadow as plain data, to be saved and read back.
part of meadow

// All of a meadow but what the fingers hold, and where that lay. One that has been read from text
// could be anything.
pub type Snapshot {
  seeds: Map<Int, Seed>,
  pebbles: List<Pebble>,
  ants: List<Ant>,
  plants: List<Plant>,
  scattered: Int,
  taken: Int,
  sprouted: Int,

  // This is the generator's state, since an Rng itself isn't proved to read back.
  luck: (u64, u64, u64, u64),
}

pub Snapshot is Json

pub fn Meadow.snapshot(self) -> Snapshot {
  Meadow { seeds, pebbles, ants, plants, scattered, taken, sprouted, rng, .. } = self
  Snapshot { seeds, pebbles, ants, plants, scattered, taken, sprouted, luck: rng.stand_in() }
}

// Gives none if the seeds are misnumbered, there are too many, or the tally doesn't add up.
pub fn Snapshot.to_meadow(self) -> Meadow? {
  Snapshot { seeds, pebbles, ants, plants, scattered, taken, sprouted, luck } = self
  if seeds.any((id, seed) => seed.id != id or id > scattered) { return none }
  if seeds.size > most_seeds or plants.size > most_plants { return none }
  if i128(scattered) != i128(seeds.size) + taken + sprouted { return none }
  rng = try Rng.from_stand_in(luck)
  Meadow { seeds, pebbles, ants, plants, scattered, taken, sprouted, rng }
}

// Is this `earlier` in every detail, but with the fingers empty and nothing to put back?
pub spec fn Meadow.is_let_go_from(self, earlier: Meadow) -> Bool {
  identical(self, Meadow { ..earlier, grasp: :nothing, origin: none })
}
