// The line that each section of a bristle is drawn along.
import ../bristle { Section, screw_sections }
import ../seed { Seed }
import ../shape { neck }
import ../vector { Vector }
import ./path { xy }

const coil_radius = 8.5

// `whole` is all of the section, and `front` is the parts of it that are on the viewer's side.
pub data Strand { whole: Text, front: Text }

// A section of the screw goes round its axis by exactly its own coil.
pub fn strand_of(seed: Seed, section: Int) -> Strand {
  is_screw = section < screw_sections
  steps = if is_screw { 12 } else { 3 }
  (start, coil) = (start_angle(seed, section), F64(seed.bristle.sections[section].coil()))
  (first_radius, last_radius) = (radius_before(seed, section), radius_before(seed, section + 1))
  var whole = "", front = "", was_in_front = false
  for step in 0..=steps {
    along = F64(step) / F64(steps)
    (middle, direction) = on_axis(seed.body.points, neck + section, along)
    angle = (start + coil * along).to_radians()
    radius = first_radius + (last_radius - first_radius) * along
    point = xy(middle + Vector { x: 0.3 * angle.sin(), y: angle.cos() }.turned(direction) * radius)
    whole.add(if step == 0 { "M{point}" } else { "L{point}" })

    is_in_front = angle.sin() >= 0.0 or radius < 2.0
    if is_in_front or was_in_front {
      front.add(if was_in_front { "L{point}" } else { "M{point}" })
    }

    was_in_front = is_in_front
  }

  Strand { whole, front }
}

// The screw is counted back from the tail, so that it ends facing the way that the tail has swung.
fn start_angle(seed: Seed, section: Int) -> F64 {
  ahead = seed.bristle.sections[min(section, screw_sections)..screw_sections]
  F64(seed.drill.swung - ahead.sum(it => it.coil()))
}

// Where two sections of the screw meet, they share a radius. It closes up at either end.
fn radius_before(seed: Seed, section: Int) -> F64 {
  if section == 0 or section >= screw_sections { return 0.0 }
  sections = seed.bristle.sections
  coil_radius * (sections[section - 1].tightness() + sections[section].tightness()) / 2.0
}

// A place on a smooth curve through the points, between `index` and the next, and its direction.
pub fn on_axis(points: [Vector], index: Int, along: F64) -> (Vector, Vector) {
  (from, to) = (points[index], points[index + 1])
  reach = from.distance_to(to) / 3.0
  leaving = from + (to - points[index - 1]).unit() * reach
  arriving = to - (points[min(index + 2, points.size - 1)] - from).unit() * reach
  between = leaving.toward(arriving, along)
  early = from.toward(leaving, along).toward(between, along)
  late = between.toward(arriving.toward(to, along), along)
  (early.toward(late, along), (late - early).unit())
}

// A section is straw gold when it's dry, and water blue when it's soaked.
pub data Tint { red: Int, green: Int, blue: Int }

pub fn tint_of(section: Section) -> Tint {
  wet = section.moisture * 100 / bristle.soaked
  Tint { red: 255 - 150 * wet / 100, green: 200, blue: 95 + 140 * wet / 100 }
}
