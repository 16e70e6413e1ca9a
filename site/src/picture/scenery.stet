// The parts of the picture that never move: blurred grass behind, and the soil in cross-section.
import random
import ../terrain { height, nest_x, on_ground, width }
import ../vector { Vector }
import ./path { line_through, xy }

const skyline = line_through(List.filled_by(101, i => on_ground(F64(i) * 10.0)))
const soil = "{skyline}V{height}H0Z"

pub view Scenery() {
  <defs>
    <linearGradient id="sky" x2="0" y2="1">
      <stop offset="0" stop-color="#0f2426"/>
      <stop offset="0.45" stop-color="#1d3d38"/>
      <stop offset="0.72" stop-color="#39563d"/>
    </linearGradient>
    <linearGradient id="earth" x2="0" y2="1">
      <stop offset="0.1" stop-color="#63432b"/>
      <stop offset="0.5" stop-color="#442c1d"/>
      <stop offset="1" stop-color="#251811"/>
    </linearGradient>
    <clipPath id="open-air"><path d="{skyline}V0H0Z"/></clipPath>
    <filter id="far-blur"><feGaussianBlur stdDeviation="7"/></filter>
    <filter id="near-blur"><feGaussianBlur stdDeviation="2.5"/></filter>
  </defs>
  <rect width={width} height={height} fill="url(#sky)"/>
  <g filter="url(#far-blur)">
    <path class="far-grass" d={grass(1, 40, 340.0)}/>
  </g>
  <g filter="url(#near-blur)">
    <path class="glints" d={specks(2, 22, 20.0, 250.0, 17.0)}/>
    <path class="near-grass" d={grass(5, 18, 210.0)}/>
  </g>
  <path d={soil} fill="url(#earth)"/>
  <path class="dark-grit" d={specks(3, 300, 333.0, height, 3.0)}/>
  <path class="pale-grit" d={specks(4, 380, 329.0, height, 1.5)}/>
  <path class="buried-stones" d={specks(9, 14, 395.0, height, 11.0)}/>
  <path class="crust" d={skyline}/>
  <path class="crumbs" d={skyline}/>
  <Nest/>
}

view Nest() {
  <g class="nest" transform="translate({nest_x} 0)">
    <path d="M0 288c-4 24 12 34 7 54s-28 26-23 46s-8 30-50 34M6 344c14 6 18 20 34 24M-15 390c16 16 38 20 44 80"/>
    <ellipse cx="-118" cy="420" rx="70" ry="22"/>
    <ellipse cx="42" cy="370" rx="24" ry="11"/>
  </g>
}

// Blades that rise from behind the ground. The same `pattern` always gives the same blades.
fn grass(pattern: Int, count: Int, tallest: F64) -> Text {
  var rng = random.new(pattern), blades = ""
  for i in 0..count {
    root = Vector { x: (F64(i) + rng.float()) * width / F64(count), y: 345.0 }
    top = root + Vector { x: 220.0 * rng.float() - 110.0, y: -tallest * (0.4 + 0.6 * rng.float()) }
    knee = Vector { x: root.x, y: top.y + 70.0 }
    thickness = Vector { x: 9.0 + 12.0 * rng.float() }
    blades.add("M{xy(root)}Q{xy(knee)} {xy(top)}Q{xy(knee + thickness)} {xy(root + thickness)}Z")
  }

  blades
}

// Discs strewn between two heights, as one path.
pub fn specks(pattern: Int, count: Int, top: F64, bottom: F64, largest: F64) -> Text {
  var rng = random.new(pattern), discs = ""
  for _ in 0..count {
    at = Vector { x: width * rng.float(), y: top + (bottom - top) * rng.float() }
    radius = (largest * (0.35 + 0.65 * rng.float())).to_fixed(1)
    discs.add("M{xy(at)}a{radius} {radius} 0 1 0 .1 0Z")
  }

  discs
}
