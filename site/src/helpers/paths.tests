// Ways to read and measure what SVG's attributes say.
import ../picture/strand { on_axis }
import ../vector { Vector }

// The numbers in a text such as "1 2.5".
pub fn numbers_in(text: Str) -> List<F64> { text.split(' ').list().filter_map(it => it.to_float()) }

// The points of a path such as "M1 2L3 4".
pub fn points_of(path: Str) -> List<Vector> {
  path[1..].split('L').list().map(pair => {
    [x, y] = numbers_in(pair) else panic("it isn't a point")
    Vector { x, y }
  })
}

// How far a drawn section goes round its axis, over the `share` of it that could be measured.
pub data Turn { degrees: F64 = 0.0, share: F64 = 0.0 }

// A path is rounded, so this leaves out an end that's too near the axis to have a clear angle.
pub fn drawn_turn(path: Str, axis: [Vector], section: Int) -> Turn {
  points = points_of(path)
  steps = F64(points.size - 1)
  spokes = List.filled_by(points.size, step => {
    (middle, direction) = on_axis(axis, section + 1, F64(step) / steps)
    offset = points[step] - middle

    // The screw is seen a little from one end, and this is how it would look from straight on.
    Vector { x: direction.cross(offset), y: direction.dot(offset) / 0.3 }
  })

  first = spokes.find_where(it => it.length() >= 3.0) else return Turn {}
  last = spokes.find_last_where(it => it.length() >= 3.0) else first
  var degrees = 0.0
  for i in first..last {
    degrees += spokes[i].cross(spokes[i + 1]).atan2(spokes[i].dot(spokes[i + 1])).to_degrees()
  }

  Turn { degrees, share: F64(last - first) / steps }
}
