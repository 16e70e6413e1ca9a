// The player's fingers, which carry a seed or a pebble, and pull a buried seed up.
part of meadow

pub fn Meadow.take_hold(edit self, at: Vector) {
  claim identical(self, Meadow { ..old self, grasp: @grasp, origin: @origin })
  claim if @grasp is :seed(pinch) { identical(pinch.start, at) }

  // A press that's squarely on a seed takes a seed, and no press takes one while another is nearer.
  claim every _, seed in @seeds {
    if @grasp is :seed(pinch) {
      not (seed.distance_to(at) < @seeds[pinch.seed].distance_to(at))
    } else {
      not (seed.distance_to(at) <= 12.0)
    }
  }

  // It notes where the thing lay, and a press that takes hold of nothing leaves the last note.
  claim match @grasp {
    :nothing => identical(@origin, old @origin)
    :seed(pinch) => @origin is some(:seed(was)) and identical(was, @seeds[pinch.seed])
    :pebble(held, _) =>
      @origin is some(:pebble(i, was)) and i == held and identical(was, @pebbles[i])
  }

  @grasp = grasp_at(at, @seeds, @pebbles)
  if @grasp is not :nothing { @origin = origin_of(@grasp, @seeds, @pebbles) }
}

// This is the only way that a tip comes back up.
pub fn Meadow.move_hand(edit self, to: Vector) {
  claim never panics
  claim @seeds.size == old @seeds.size and identical(@plants, old @plants)
  claim identical(@origin, old @origin)

  // A seed that isn't held stays just as it was, and one that is can only come up.
  claim every id, was in old @seeds {
    @seeds.get(id) is some(seed)
      and if (old @grasp).holds_seed(id) {
        seed.is_only_pulled_since(was)
      } else {
        identical(seed, was)
      }
  }

  claim if old @grasp is :seed(pinch) {
    was = (old @seeds)[pinch.seed]
    gave = @seeds[pinch.seed].drill.notches < was.drill.notches

    // It gives just when the fingers rise far enough, which a sideways or downward drag never does.
    gave == (was.drill.is_buried() and to.y < pinch.gives_at)
      and (not gave or to.y < pinch.start.y - slack)
      and @grasp is :seed(moved)
      and moved.seed == pinch.seed
      and identical(moved.start, pinch.start)
  }

  // Fingers don't pick up a seed just by moving.
  claim (@grasp is :seed(_)) == (old @grasp is :seed(_))

  match copy @grasp {
    :nothing => {}
    :pebble(index, offset) => @pebbles[index] = @pebbles[index].held_at(to + offset)
    :seed(pinch) => @grasp = :seed(draw_out(edit @seeds[pinch.seed], pinch, to))
  }
}

fn draw_out(edit seed: Seed, pinch: Pinch, to: Vector) -> Pinch {
  claim (seed.drill.notches < old seed.drill.notches)
    == (old seed.drill.is_buried() and to.y < pinch.gives_at)

  var gives_at = pinch.gives_at
  while seed.drill.is_buried() and to.y < gives_at {
    invariant if seed.drill.notches == old seed.drill.notches {
      identical(gives_at, pinch.gives_at)
    } else {
      to.y < pinch.gives_at
    }

    seed.pull()
    gives_at -= rise_per_notch
  }

  Pinch { ..pinch, at: terrain.in_open_air(to), gives_at }
}

pub fn Meadow.let_go(edit self) {
  claim identical(self, Meadow { ..old self, grasp: :nothing })

  @grasp = :nothing
}
