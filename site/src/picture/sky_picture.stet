// What days and nights add to the scenery. It all lies behind the seeds and the words, so it tints
// none of them, and each part is a layer that fades without being painted again.
import random
import ../sky { Sky }
import ../terrain { height, on_ground, width }
import ../vector { Vector }
import ./path { xy }
import ./scenery { specks }

const stars = specks(11, 60, 60.0, 220.0, 1.1)

// Each of these sets of drops glistens in its turn.
const dewdrops = [dewdrops_for(12), dewdrops_for(13), dewdrops_for(14)]

// The view shows `across` units, from `left`.
pub view SkyPicture(sky: Sky, left: F64, across: F64) {
  live view_box = "{left} 0 {across} {height}"
  live brightness = sky.brightness().round_to(2)
  live darkness = (1.0 - @brightness).round_to(2)
  live twilight = (4.0 * @brightness * @darkness).round_to(2)

  <div class="sky" class.on={sky.is_on} aria-hidden="true">
    <svg class="daylight" viewBox={@view_box} style.opacity="{@brightness}">
      <SkyShading/>
      <rect width={width} height={height} fill="url(#day-sky)" clip-path="url(#open-air)"/>
    </svg>
    <div class="darkness" style.opacity="{@darkness}">
      <svg viewBox={@view_box}>
        <rect width={width} height={height} fill="url(#night-sky)" clip-path="url(#open-air)"/>
        <path class="stars" d={stars}/>
      </svg>
      for i, drops in dewdrops key i {
        <svg class="dew" viewBox={@view_box} style.animation-delay="{-2 * i}s">
          <path class="shine" d={drops}/>
          <path class="drops" d={drops}/>
        </svg>
      }
    </div>
    <div class="twilight" style.opacity="{@twilight}"></div>
    <Orb sky={sky} across={across}/>
  </div>
}

// Even noon is dim enough for gold and blue bristles, and pale words, to show against it.
view SkyShading() {
  <defs>
    <linearGradient id="day-sky" x2="0" y2="1">
      <stop offset="0" stop-color="#1c4c7c" stop-opacity="0.95"/>
      <stop offset="0.35" stop-color="#33739b" stop-opacity="0.7"/>
      <stop offset="0.7" stop-color="#4f8050" stop-opacity="0.3"/>
    </linearGradient>
    <linearGradient id="night-sky" x2="0" y2="1">
      <stop offset="0" stop-color="#050a1f" stop-opacity="0.75"/>
      <stop offset="0.7" stop-color="#0c1840" stop-opacity="0.55"/>
    </linearGradient>
    <radialGradient id="sunshine">
      <stop offset="0.3" stop-color="#ffe08a" stop-opacity="0.35"/>
      <stop offset="1" stop-color="#ffe08a" stop-opacity="0"/>
    </radialGradient>
    <radialGradient id="moonshine">
      <stop offset="0.2" stop-color="#cfe0ff" stop-opacity="0.16"/>
      <stop offset="1" stop-color="#cfe0ff" stop-opacity="0"/>
    </radialGradient>
  </defs>
}

// The sun or the moon, which is so far off that it crosses the view wherever that's panned. It
// keeps below the hint, which takes more lines in a narrow view, and above the pebbles.
view Orb(sky: Sky, across: F64) {
  live share = sky.share_gone()
  live peak = if across < width { 135.0 } else { 115.0 }
  live rise = 4.0 * @share * (1.0 - @share)
  live at = Vector { x: @share * (across + 100.0) - 50.0, y: 185.0 + (@peak - 185.0) * @rise }

  <svg viewBox="0 0 {across} {height}">
    if sky.is_after_dusk() {
      <g class="moon" transform="translate({xy(@at)})">
        <circle r="46" fill="url(#moonshine)"/>
        <path class="disc" d="M3 -16A16 16 0 1 1 -14 8A15 15 0 0 0 3 -16Z"/>
      </g>
    } else {
      <g class="sun" transform="translate({xy(@at)})">
        <circle r="50" fill="url(#sunshine)"/>
        <circle class="disc" r="16"/>
      </g>
    }
  </svg>
}

// Dots that lie along the ground, and hang in the grass just above it.
fn dewdrops_for(pattern: Int) -> Text {
  var rng = random.new(pattern), dots = ""
  for i in 0..36 {
    lift = if i % 2 == 0 { 1.0 } else { 90.0 * rng.float() * rng.float() }
    dots.add("M{xy(on_ground((F64(i) + rng.float()) * width / 36.0) - Vector { y: lift })}h0")
  }

  dots
}
