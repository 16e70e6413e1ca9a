// The patch of sunlight, and the sprayer with its cloud.
import ../terrain { ground_level }
import ../vector { Vector }
import ../weather { mist_radius, sun_half_width, sun_slant }
import ./path { xy }

const beam_slant = sun_slant.atan().to_degrees()

pub view WeatherShading() {
  <linearGradient id="beam">
    <stop offset="0" stop-color="#ffe08a" stop-opacity="0"/>
    <stop offset="0.12" stop-color="#ffd56e" stop-opacity="0.2"/>
    <stop offset="0.3" stop-color="#ffd56e" stop-opacity="0.3"/>
    <stop offset="0.42" stop-color="#ffd56e" stop-opacity="0.23"/>
    <stop offset="0.62" stop-color="#ffd56e" stop-opacity="0.32"/>
    <stop offset="0.88" stop-color="#ffd56e" stop-opacity="0.2"/>
    <stop offset="1" stop-color="#ffe08a" stop-opacity="0"/>
  </linearGradient>
  <radialGradient id="warmth">
    <stop offset="0" stop-color="#ffb84d" stop-opacity="0.45"/>
    <stop offset="1" stop-color="#ffb84d" stop-opacity="0"/>
  </radialGradient>
  <radialGradient id="cloud">
    <stop offset="0" stop-color="#d5f1ff" stop-opacity="0.36"/>
    <stop offset="0.75" stop-color="#b3e3fb" stop-opacity="0.2"/>
    <stop offset="1" stop-color="#b3e3fb" stop-opacity="0"/>
  </radialGradient>
}

// As its `strength` falls from 1 to 0, the beam gives way to its outline.
pub view Sunbeam(x: F64, strength: F64) {
  live half = sun_half_width + 12.0

  <g clip-path="url(#open-air)">
    <g class="sunbeam" transform="translate({x.round()} {ground_level}) skewX({beam_slant})">
      <g class="light" opacity={strength}>
        <rect
          x={-@half}
          y={-ground_level}
          width={2.0 * @half}
          height={ground_level + 10.0}
          fill="url(#beam)"
        />
        for i in 0..9 {
          <circle
            class="mote"
            cx={i * 83 % 220 - 110}
            cy={-40 - i * 29}
            r="1.3"
            style.animation-delay="{-i * 1300}ms"
          />
        }
      </g>
      // This stops short of the hint.
      <path
        class="outline"
        d="M{-sun_half_width} 10V-210H{sun_half_width}V10"
        opacity={(1.0 - strength).round_to(2)}
      />
    </g>
  </g>
  <ellipse
    cx={x}
    cy={terrain.ground_y(x)}
    rx={@half + 20.0}
    ry="42"
    fill="url(#warmth)"
    opacity={strength}
  />
}

// The droplets fan out from the nozzle, which is up and to the left of the cloud.
pub view Cloud(at: Vector) {
  <g class="cloud" transform="translate({xy(at)})">
    <circle r={mist_radius + 14.0} fill="url(#cloud)"/>
    for i in 0..15 {
      <path
        class="droplets"
        d="M0 0h225"
        transform="translate(-96 -78) rotate({6 + i * 9 / 2})"
        style.animation-delay="{-(i * 137 % 500)}ms"
      />
    }
  </g>
}

pub view Sprayer(at: Vector, is_squeezed: Bool) {
  <g class="sprayer" class.squeezed={is_squeezed} transform="translate({xy(at)})">
    <circle class="reach" r={mist_radius}/>
    <g transform="translate(-96 -78) rotate(24)">
      <path class="glass" d="M-40 16c0 9-14 13-14 30v24q0 7 7 7h28q7 0 7-7v-24c0-17-14-21-14-30Z"/>
      <path class="water" d="M-51 56l36-14v27q0 5-5 5h-26q-5 0-5-5Z"/>
      <path class="trigger" d="M-19 4q0 13 9 20"/>
      <path class="brass" d="M-3 -4h-8v-3h-27q-11 1-13 13h9v11h18v-11h13v-2h8Z"/>
    </g>
  </g>
}
