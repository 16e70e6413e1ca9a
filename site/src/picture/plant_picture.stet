// A stork's-bill at any stage of its growth. It's drawn with its foot at the origin.
import ../plant { Plant, in_flower, ripe }
import ./path { placed, xy }
import ./seed_picture { Head }

// How far the plant is through a stage of its growth, from 0 to 1, easing off at the end.
fn progress(plant: Plant, from: Int, to: Int) -> F64 {
  left = 1.0 - (F64(plant.growth - from) / F64(to - from)).clamp(0.0, 1.0)
  (1.0 - left * left).round_to(2)
}

pub view PlantPicture(plant: Plant) {
  // No two neighbors are quite alike.
  live mirror = if plant.id % 2 == 0 { 1.0 } else { -1.0 }
  live size = 0.85 + 0.07 * F64(plant.id * 3 % 5)

  <g class="plant">
    <g class="husk" transform={placed(plant.husk.tip, plant.husk.lean)}><Head/></g>
    <g transform="translate({xy(plant.foot())}) scale({@mirror * @size} {@size})">
      <path
        class="roots"
        transform="scale({progress(plant, 0, 2000)})"
        d="M0 0q-3 30 1 52t-2 56M0 30q-14 6-22 24M1 46q16 6 24 26M2 68q-12 6-16 22M1 82q8 6 10 18"
      />
      for i, angle in [-8, 22, -42, 52, -68, 74] key i {
        <Leaf angle={angle} size={progress(plant, i * 220, 900 + i * 260)}/>
      }
      <Stalk plant={plant} angle={-13} height={1.0} delay={0}/>
      <Stalk plant={plant} angle={16} height={0.74} delay={300}/>
    </g>
  </g>
}

// A ferny leaf, with pairs of leaflets along a midrib.
view Leaf(angle: Int, size: F64) {
  <g class="leaf" transform="rotate({angle}) scale({size})">
    <path class="stem" d="M0 0V-66"/>
    for pair in 0..6 {
      for side in [-1, 1] {
        <path
          transform="translate(0 {-20 - pair * 9}) rotate({side * (68 - pair * 9)}) scale({1.0 - 0.08 * F64(pair)})"
          d="M0 0l-4-4l2-1l-3-4l3 0l-1-4l3-3l3 3l-1 4l3 0l-3 4l2 1Z"
        />
      }
    }
  </g>
}

view Stalk(plant: Plant, angle: Int, height: F64, delay: Int) {
  live grown = progress(plant, 1000 + delay, 2400 + delay) * height
  live bloom = progress(plant, 2200 + delay, in_flower + delay)
  live beak = progress(plant, in_flower + delay, ripe)

  <g transform="rotate({angle}) scale({@grown})">
    <path class="stem" d="M0 0Q10 -70 0 -130M0 -130q-10 -8 -24 -12M0 -130q8 -6 12 -18"/>
    <g transform="translate(12 -148) rotate(18) scale({@beak})">
      <path
        class="beak"
        class.spent={plant.has_flung}
        d="M0 0q-6 -6 -2.5 -15L0 -66L2.5 -15Q6 -6 0 0Z"
      />
    </g>
    <g class="flower" transform="translate(-24 -142) scale({@bloom})">
      for petal in 0..5 {
        <g transform="rotate({petal * 72 + 10})">
          <ellipse class="petal" cy="-10" rx="6" ry="10"/>
          <path class="vein" d="M0 -3v-9"/>
        </g>
      }
      <circle class="stamens" r="3"/>
    </g>
  </g>
}
