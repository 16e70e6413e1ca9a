// The shape that a seed would take if nothing were in its way.
import ./bristle { Bristle, Section, screw_sections, section_count }
import ./vector { Vector }

// A seed is a chain of points. The first two are the ends of its head, and each section of the
// bristle adds one more.
pub const tip = 0
pub const neck = 1
pub const tail_start = neck + screw_sections
pub const point_count = section_count + 2

pub const head_length = 44.0
const straight_length = 18.0
const coiled_length = 11.0
const tail_length = 23.0

// How sharply each section of a dry tail bends, in radians.
const tail_bends = [1.05, 0.35, 0.3, 0.25]

// The tail swings round the screw, out of the picture and back. It's seen a little from one end, so
// it traces an ellipse that's this much narrower than a circle.
const swing_tilt = 0.25

// The points, with the tip at the origin and the head lying along the x axis. `swung` is how far
// round the tail has turned, in degrees.
pub fn rest_shape(bristle: Bristle, swung: Int) -> List<Vector> {
  var points: List<Vector> = [Vector {}, Vector { x: head_length }]
  swing = F64(swung).to_radians()
  axis = add_screw(edit points, bristle.sections[..screw_sections], swing, bristle.winding())
  add_tail(edit points, bristle.sections[screw_sections..], swing, axis)
  points
}

// Each section shortens as it coils, and leans whichever way it has been wound to face. Returns the
// direction that the screw ends in.
fn add_screw(edit points: List<Vector>, sections: [Section], swing: F64, winding: Int) -> Vector {
  var angle = 0.0, facing = swing - F64(winding).to_radians()
  for section in sections {
    facing += F64(section.coil()).to_radians()
    angle += section.tightness() * (0.13 * facing.cos() + 0.06 * swing.cos())
    length = straight_length + (coiled_length - straight_length) * section.tightness()
    points.push(points[points.size - 1] + Vector.heading(angle) * length)
  }

  Vector.heading(angle)
}

fn add_tail(edit points: List<Vector>, sections: [Section], swing: F64, axis: Vector) {
  outward = Vector { x: swing_tilt * swing.sin(), y: swing.cos() }.turned(axis)
  var bend = 0.0
  for i, section in sections {
    bend += tail_bends[i] * section.tightness()
    points.push(points[points.size - 1] + (axis * bend.cos() + outward * bend.sin()) * tail_length)
  }
}
