// A brief flourish for something that has just happened. Its motion is all in the style sheet.
import ../meadow { Happening }
import ../seed { notch_depth }
import ../shape { tip }
import ../terrain
import ./path { xy }
import ./seed_picture { SeedPicture }

// A notch's number is written this far below the tip.
const number_drop = 28.0

pub view EffectPicture(happening: Happening) {
  live seed = happening.seed

  match happening.kind {
    :notch => {
      <g class="notch" transform="translate({xy(terrain.on_ground(@seed.body.points[tip].x))})">
        <path class="burst crumbs" d="M-16 -8h0M-9 -19h0M3 -23h0M12 -16h0M19 -6h0"/>
        <text y={F64(@seed.drill.notches) * notch_depth + number_drop}>
          if @seed.drill.is_sown() { "Sown!" } else { "{@seed.drill.notches}" }
        </text>
      </g>
    }
    :spring => {
      <g transform="translate({xy(@seed.tail()[2])})">
        <path
          class="burst twang"
          d="M-14 -6l-13 -6M-7 -14l-6 -13M5 -15l4 -14M14 -7l13 -7M15 5l12 4"
        />
      </g>
    }
    :taken | :sprouted => <g class="fading"><SeedPicture seed={@seed}/></g>
  }
}
