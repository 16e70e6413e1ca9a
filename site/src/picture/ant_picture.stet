// The ants, and the seeds that they've stored.
import ../ant { Ant }
import ../terrain { nest_x }
import ./path { placed }
import ./seed_picture { Head }

// The chamber shows this many seeds at most.
const granary_size = 12

pub view AntPicture(ant: Ant) {
  live facing = if ant.load() is none { ant.heading } else { -ant.heading }

  // An ant that faces left is flipped over, to keep its feet on the ground.
  <g class="ant" transform="{placed(ant.at, @facing)} scale(1.15 {(1.15).copysign(@facing.x)})">
    <path class="limbs far" d={legs(ant.walked + 7.0)}/>
    <ellipse cx="-11.5" cy="-8" rx="7" ry="4.8" transform="rotate(-10 -11 -8)"/>
    <ellipse cx="-3.6" cy="-8.4" rx="2" ry="1.8"/>
    <ellipse cx="2" cy="-9" rx="5" ry="2.8"/>
    <ellipse cx="10.5" cy="-10" rx="4.6" ry="3.9"/>
    <path class="limbs" d="{legs(ant.walked)}M12 -13l1 -6l7 1M11 -13l-1 -7l7 -2M14 -8l4 1l-2 2"/>
    <circle class="eye" cx="11.8" cy="-11" r="0.9"/>
  </g>
}

// The three legs on one side. The middle one steps while the other two push.
fn legs(walked: F64) -> Text {
  step = (3.2 * (walked * 0.45).sin()).round_to(1)
  "M4 -8L9 -6L{11.0 + step} 0M2 -8L0 -5L{1.0 - step} 0M0 -8L-7 -6L{step - 10.0} 0"
}

pub view Granary(seeds: Int) {
  for i in 0..min(seeds, granary_size) {
    x = nest_x - 172.0 + F64(i % 4 * 22 + i / 4 * 7)
    <g
      class="stored"
      transform="translate({x} {432 - i / 4 * 9}) rotate({i * 37 % 30 - 15}) scale(0.7)"
    >
      <Head/>
    </g>
  }
}
