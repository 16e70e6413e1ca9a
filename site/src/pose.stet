// How a loose seed lies when it's put back. Its head goes just where it was, but its bristle may
// have coiled or straightened since, and a bristle that started in the soil would fire it into the
// air.
import ./bristle { Bristle }
import ./shape { neck, point_count, rest_shape, tip }
import ./terrain
import ./vector { Vector }

// Rolling a seed over by this many degrees is as easy as bending its neck by one.
const roll_step = 15
const half_turn = 180

// A seed that's lying still hardly ever sags further than this from its rest shape.
const most_sag = 8.0

// A seed's points, and how far round its tail has turned, in degrees.
pub data Pose { points: List<Vector>, swung: Int } where points.size == point_count

// The pose that's nearest to `earlier`, for a bristle that has changed from `was` to `now`. It's
// rolled over and bent at the neck no more than it takes to clear the soil.
pub fn pose_like(earlier: Pose, was: Bristle, now: Bristle) -> Pose {
  claim identical(result.points[tip], earlier.points[tip])
  claim identical(result.points[neck], earlier.points[neck])

  for effort in 0..=half_turn {
    most = min(effort, half_turn / roll_step)
    for rolls in -most..=most {
      rolled = reshaped(earlier, was, now, earlier.swung + rolls * roll_step)
      for side in [-1, 1] {
        pose = bent(rolled, side * (effort - rolls.abs()))
        if pose.points[neck + 1..].all(is_clear_of_soil) { return pose }
      }
    }
  }

  // Its head was under the soil too, so no way of lying would clear it.
  reshaped(earlier, was, now, earlier.swung)
}

fn is_clear_of_soil(point: Vector) -> Bool { point.y < terrain.ground_y(point.x) + 0.5 }

// It keeps any sag that it had, so one whose moisture hasn't changed lies just as it did. But one
// that was caught flexed arrives relaxed, or it would snap back against the soil.
fn reshaped(earlier: Pose, was: Bristle, now: Bristle, swung: Int) -> Pose {
  (from, to) = (rest_shape(was, earlier.swung), rest_shape(now, swung))
  start = earlier.points[tip]
  heading = (earlier.points[neck] - start).unit()
  sags = List.filled_by(point_count, i => earlier.points[i] - start - from[i].turned(heading))
  is_flexed = sags.any(sag => sag.length() > most_sag)
  points = List.filled_by(point_count, i => {
    point = earlier.points[i]
    if i <= neck { return point }
    if is_flexed {
      start + to[i].turned(heading)
    } else {
      point + (to[i] - from[i]).turned(heading)
    }
  })

  Pose { points, swung }
}

fn bent(pose: Pose, degrees: Int) -> Pose {
  (pivot, turn) = (pose.points[neck], Vector.heading(F64(degrees).to_radians()))
  points = List.filled_by(point_count, i => {
    point = pose.points[i]
    if i <= neck or degrees == 0 { point } else { pivot + (point - pivot).turned(turn) }
  })

  Pose { points, swung: pose.swung }
}
