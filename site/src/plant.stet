// A sown seed that has sprouted. It grows leaves, then flowers, then the long beaks that give the
// stork's-bill its name.
import json { Json }
import ./body { Anchor }
import ./bristle { Air }
import ./terrain
import ./vector { Vector }

pub const in_flower = 3000
pub const ripe = 5000

pub type Growth = Int where 0 <= it <= ripe

// `husk` is where the seed's head still lies.
pub data Plant { id: Int, husk: Anchor, growth: Growth = 0, has_flung: Bool = false }
pub Plant is Json

table growth_in(air: Air) -> Int {
  :shade    => 1
  :mist     => 4
  :sunlight => 4
  :daylight => 4
  :dew      => 1
}

pub fn Plant.is_possible(self) -> Bool {
  terrain.is_in_picture(@husk.tip) and @husk.lean.is_unit() and (@growth == ripe or not @has_flung)
}

pub fn Plant.foot(self) -> Vector { terrain.on_ground(@husk.tip.x) }

// The middle of the plant, which is where it feels the air.
pub fn Plant.heart(self) -> Vector { @foot() - Vector { y: 40.0 } }

// Returns true at the one moment when its beak dries in the sun and flings its seeds.
pub fn Plant.grow(edit self, air: Air, has_room: Bool) -> Bool {
  claim @id == old @id and identical(@husk, old @husk)
  claim result
    == (@growth == ripe and air is :sunlight | :daylight and has_room and not old @has_flung)
  claim @has_flung == (old @has_flung or result)

  @growth = min(@growth + growth_in(air), ripe)
  is_flinging = @growth == ripe and air is :sunlight | :daylight and has_room and not @has_flung
  if is_flinging { @has_flung = true }
  is_flinging
}
