// A seed: its barbed head, its corkscrew and its feathery tail.
import ../bristle { screw_sections, section_count }
import ../seed { Seed }
import ../shape { neck, tail_start, tip }
import ../vector { Vector }
import ./path { line_through, placed, xy }
import ./strand { on_axis, strand_of, tint_of }

pub view SeedPicture(seed: Seed, is_watched: Bool = false) {
  live points = seed.body.points
  live strain = F64(min(seed.drill.stored.abs(), 500)) / 500.0
  live strands = List.filled_by(section_count, i => strand_of(seed, i))

  <g>
    // A bright rim and a dark casing set the bristle apart from whatever it crosses.
    if is_watched {
      whole = @strands.map(strand => strand.whole).join("")
      <path class="rim" d={whole}/>
      <path class="casing" d={whole}/>
    }
    // The screw glows as twist builds up in it.
    <path
      class="strain"
      d={line_through(@points[neck..=tail_start])}
      stroke-width={7.0 + F64(seed.bristle.winding() / 150)}
      opacity={(0.45 * @strain * @strain).round_to(2)}
    />
    <path class="plume" d={plume(@points)}/>
    for i, section in seed.bristle.sections key i {
      tint = tint_of(section)
      <g
        class="section"
        stroke="rgb({tint.red} {tint.green} {tint.blue})"
        stroke-width={3.6 - 0.22 * F64(i)}
      >
        <path class="back" d={@strands[i].whole}/>
        <path d={@strands[i].front}/>
      </g>
    }
    <g class="head" transform={placed(@points[tip], @points[neck] - @points[tip])}><Head/></g>
  </g>
}

// The tip is at the origin, and the hairs all point away from it.
pub view Head() {
  <path
    class="barbs"
    d="M5 -1l7 -5M10 -2l8 -6M16 -4l9 -6M23 -5l9 -6M30 -5l9 -5M5 1l7 5M10 2l8 6M16 4l9 6M23 5l9 6M30 5l9 5"
  />
  <path class="husk" d="M0 0C10 -2 20 -6.5 31 -6S42 -2 45 -1.6V1.6C42 2 41 5.6 31 6S10 2 0 0Z"/>
  <path class="sheen" d="M12 -0.8C20 -3 28 -3.8 37 -2.4"/>
}

// Fine hairs along both sides of the tail.
fn plume(points: [Vector]) -> Text {
  var hairs = ""
  for section in screw_sections..section_count {
    for hair in 0..4 {
      (root, direction) = on_axis(points, neck + section, F64(hair) / 4.0)
      side = if hair % 2 == 0 { 1.0 } else { -1.0 }
      reach = Vector { x: 8.0, y: side * F64(section_count + 3 - section) }
      hairs.add("M{xy(root)}l{xy(reach.turned(direction))}")
    }
  }

  hairs
}
