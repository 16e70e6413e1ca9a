import ../terrain { Pebble }
import ./path { xy }

pub view PebbleShading() {
  <radialGradient id="stone" cx="0.35" cy="0.2" r="0.85">
    <stop offset="0" stop-color="#c3bcae"/>
    <stop offset="0.55" stop-color="#85817a"/>
    <stop offset="1" stop-color="#45433f"/>
  </radialGradient>
}

// The top is as round as the circle that seeds feel, and the underside is worn flat.
pub view PebblePicture(pebble: Pebble) {
  <g class="pebble" transform="translate({xy(pebble.center)}) scale({pebble.radius / 100.0})">
    <path
      fill="url(#stone)"
      d="M-101 2C-99 -48 -66 -94 -12 -100C44 -104 92 -62 100 -8C105 36 74 56 10 58C-62 60 -102 44 -101 2Z"
    />
    <path class="vein" d="M-78 -56C-40 -44 20 -8 56 52M-56 -78C-30 -68 -6 -54 14 -38"/>
    <path class="pits" d="M36 -62h1M58 -30h1M-52 6h1M-20 24h1M70 2h1M-70 -18h1"/>
  </g>
}
