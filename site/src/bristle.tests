pub fn bristle_with(moistures: [Moisture]) -> Bristle {
  Bristle { sections: moistures.map(moisture => Section { moisture, pace: 6 }) }
}

pub fn even_bristle(moisture: Moisture) -> Bristle {
  Bristle(moisture, List.filled_by(section_count, _ => Pace(6)))
}

expect even_bristle(soaked).winding() == 0
expect even_bristle(5000).winding() == 900
expect even_bristle(0).winding() == 5 * 360

test "mist on one section straightens that one alone" {
  var bristle = even_bristle(0)
  airs = List.filled_by(section_count, i => if i == 2 { Air.mist } else { Air.sunlight })
  for _ in 0..300 { bristle.breathe(airs) }
  expect bristle.sections.map(it => it.coil()) == [300, 300, 0, 300, 300, 300, 300, 300, 300, 300]
}

test "in the same air, each section dries at its own pace" {
  var bristle = Bristle(soaked, [4, 10, 6, 8, 4, 4, 4, 4, 4, 4])
  for _ in 0..100 { bristle.breathe(List.filled(section_count, Air.sunlight)) }
  expect bristle.sections[..4].map(it => Int(it.moisture)) == [8200, 5500, 7300, 6400]
}

test "in the shade, a section settles a little damp" (section: Section) {
  var settled = section
  for _ in 0..3000 { settled = settled.after(:shade) }
  expect settled.moisture == 6000
}

// What two seconds of this air leave the slowest section and the quickest at.
fn after_two_seconds(moisture: Moisture, air: Air) -> List<Int> {
  var bristle = Bristle(moisture, [4, 10, 4, 4, 4, 4, 4, 4, 4, 4])
  for _ in 0..120 { bristle.breathe(List.filled(section_count, air)) }
  bristle.sections[..2].map(it => Int(it.moisture))
}

test "daylight dries at two thirds of the beam's rate, and dew wets at half of the mist's" {
  expect after_two_seconds(soaked, :daylight) == [8560, 6400]
  expect after_two_seconds(soaked, :sunlight) == [7840, 4600]
  expect after_two_seconds(0, :dew) == [1920, 4800]
  expect after_two_seconds(0, :mist) == [3840, 9600]
}
