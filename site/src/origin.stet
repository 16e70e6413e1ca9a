// Where the thing that the fingers last took hold of lay, so that it can be put back.
import ./grasp { Grasp }
import ./terrain { Pebble }

// `was` is the thing as it was when they took hold.
pub type Origin = pebble(index: Int, was: Pebble)

pub fn origin_of(grasp: Grasp, pebbles: [Pebble]) -> Origin? {
  match grasp {
    :nothing | :seed(_) => none
    :pebble(index, _) => :pebble(index, pebbles[index])
  }
}
