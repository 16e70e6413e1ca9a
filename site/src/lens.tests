import test_tabs { BrowserTab, becomes_true, css, open_tab, wait }
import ./clock { Speed }
import ./garden { Setting }
import ./garden_text
import ./helpers/airs { opening_weather, sky_at }
import ./helpers/gestures { aim_at, click_at, mist_until_sprouted, press_at }
import ./helpers/paths { drawn_turn, points_of }
import ./helpers/readings {
  Frame, drawn_notches, frame_of, hint, hour, kept_text, lens_heading, path_of, position_of,
  screw_of, strand_path, tally,
}
import ./helpers/tabs { open_kept, open_on }
import ./helpers/ticks { pass_tick, pass_ticks }
import ./meadow { all_lost, drilled_among_pebbles, with_moisture }
import ./opening { first_meadow, opening_setting }

with test_tabs

// Which seed it's on

test "the lens goes round the seeds, and to the one that's pressed" {
  tab = open_tab("/")
  tab.set_frame_rate(10)
  wait(2s)
  for id in [2, 3, 4, 1] {
    expect lens_heading(tab) == "Seed {id}"
    tab.click("Next seed")
  }

  head = position_of(tab, "#seed-4 .head")
  click_at(tab, head.x + 20.0, head.y)
  expect lens_heading(tab) == "Seed 4"
  click_at(tab, 300.0, 20.0)
  expect lens_heading(tab) == "Seed 4"
  expect position_of(tab, ".watched").distance_to(position_of(tab, "#seed-4 .head")) < 25.0
}

test "the lens stays on its seed when a plant flings new ones" {
  set_time_limit(5m)
  tab = open_tab("/")
  tab.set_frame_rate(10)
  mist_until_sprouted(tab)

  // The plant waits in the shade, while the newest seed is watched until the ants have taken it.
  tab.click("Sunlight")
  click_at(tab, 990.0, 10.0)
  tab.click("Seeds")
  click_at(tab, 760.0, 200.0)
  expect lens_heading(tab) == "Seed 5"
  expect becomes_true(90s, () => tab.count(css("#seed-5")) == 0)
  expect lens_heading(tab) == "Seed 1"

  tab.click("Sunlight")
  click_at(tab, 460.0, 10.0)
  expect becomes_true(30s, () => tab.count(css("#seed-6")) == 1)
  expect lens_heading(tab) == "Seed 1"
}

test "with no seeds left the lens says so, and it turns to the next that's scattered" {
  tab = open_kept(garden_text.write(all_lost(15), opening_setting))
  expect tab.texts(css(".lens")) == ["There's no seed to put under the lens."]
  expect hint(tab).starts_with("No seeds are left") and tab.count(css(".stored")) == 12
  before = (tab.screen(), kept_text(tab))
  tab.press("n")
  expect (tab.screen(), kept_text(tab)) == before
  tab.click("Seeds")
  click_at(tab, 300.0, 100.0)
  expect tally(tab) == ["1", "0", "0", "15"] and lens_heading(tab) == "Seed 16"
  expect tab.is_disabled("Next seed")
}

test "the watched seed alone has a rim, and is drawn over the others" {
  tab = open_tab("/")
  for id in [2, 3, 4, 1] {
    expect tab.count(css(".meadow .rim")) == 1 and tab.count(css("#seed-{id} .rim")) == 1
    expect tab.attribute(css(".seed:nth-last-child(1 of .seed)"), "id") == "seed-{id}"
    tab.press("n")
  }
}

// The glass and the gauges

test "the glass shows the head and the whole corkscrew, as a seed hops, winds up and straightens" {
  set_time_limit(2m)
  tab = open_tab("/")
  tab.set_frame_rate(10)
  tab.press("d")
  tab.click("4×")
  for _ in 0..30 {
    Frame { left, top, width: field } = frame_of(tab, picture: ".lens .glass")
    var drawn: List<Vector> = [position_of(tab, ".glass .head")]
    for i in 1..=6 {
      drawn.extend(path_of(tab, ".glass .section:nth-of-type({i}) .back"))
    }

    // They're all inside the round glass, and fill most of it.
    middle = Vector { x: left + field / 2.0, y: top + field / 2.0 }
    furthest = drawn.map(point => point.distance_to(middle)).max() else panic("nothing is drawn")
    expect 0.35 * field < furthest < field / 2.0 - 2.0
    wait(250ms)
  }
}

fn wetness(tab: BrowserTab, section: Int) -> Int {
  label = tab.attribute(css(".moistures span:nth-child({section})"), "aria-label") else ""
  label["Section {section}: ".size..label.size - 1].to_int() else panic("there's no percentage")
}

fn screw_wetness(tab: BrowserTab) -> Int {
  [1, 2, 3, 4, 5, 6].sum(section => wetness(tab, section))
}

fn twist(tab: BrowserTab) -> Int {
  tab.texts(css(".twist"))[0].cut_text("°").0.to_int() else panic("there's no twist")
}

test "a falling seed reads as soaked, slack and loose" {
  tab = open_tab("/")
  expect tab.count(css(".moistures [aria-label$=': 100%']")) == 10
  expect tab.texts(css(".tail, .twist, .depth"))
    == ["Tail swinging free", "0° of 400°", "0 of 8 notches"]
}

test "each moisture bar agrees with the color of its section" {
  tab = open_tab("/")
  tab.set_frame_rate(10)
  wait(3s)
  var percents = Set<Int>()
  for i in 1..=10 {
    percent = wetness(tab, i)
    stroke = tab.attribute(css("#seed-2 .section:nth-of-type({i})"), "stroke")
    expect stroke == "rgb({255 - percent * 3 / 2} 200 {95 + percent * 7 / 5})"
    style = tab.attribute(css(".moistures span:nth-child({i})"), "style") else ""
    expect style.contains("height: {12 + percent * 88 / 100}%")
    percents.add(percent)
  }

  expect percents.size > 3
}

test "the page draws each section with the coil that its own moisture bar calls for" {
  set_time_limit(2m)
  tab = open_tab("/")
  tab.set_frame_rate(10)
  wait(6s)

  // The edge of the cloud crosses the screw, so some sections are soaked while others dry.
  screw = screw_of(tab, 2)
  cloud = screw[3] + (screw[0] - screw[3]).unit() * 100.0
  press_at(tab, cloud.x, cloud.y)
  wait(2s)
  expect lens_heading(tab) == "Seed 2"

  var axis = [position_of(tab, "#seed-2 .head")].list(), measured = List<Int>()
  axis.extend(screw_of(tab, 2))
  axis.push(points_of(strand_path(tab, 2, 7))[0])
  for section in 0..6 {
    (turn, percent) =
      (drawn_turn(strand_path(tab, 2, section), axis, section), wetness(tab, section + 1))
    expect turn.degrees.is_near(3.0 * F64(100 - percent) * turn.share, 20.0)
    if turn.share > 0.4 { measured.push(percent) }
  }

  expect (measured.max() else 0) - (measured.min() else 0) >= 40
}

test "the depth agrees with the picture as a seed drills, and as it's pulled out" {
  set_time_limit(2m)
  tab = open_tab("/")
  tab.set_frame_rate(10)
  expect becomes_true(10s, () => tab.texts(css(".depth")) == ["2 of 8 notches"])
  expect drawn_notches(tab, 2) == 2 and tab.count(css(".pips .reached")) == 2
  expect tab.texts(css(".twist"))[0].ends_with("° of 260°")

  tab.click("Fingers")
  head = position_of(tab, "#seed-2 .head")
  press_at(tab, head.x, head.y)
  aim_at(tab, head.x, head.y - 28.0)
  wait(100ms)
  expect tab.texts(css(".depth")) == ["1 of 8 notches"] and drawn_notches(tab, 2) == 1
  aim_at(tab, head.x, 40.0)
  wait(1s)
  expect tab.texts(css(".depth")) == ["0 of 8 notches"]
  expect position_of(tab, "#seed-2 .head").y < 50.0
}

test "a seed that lies in the shade reads as braced, and its twist is what its screw has wound" {
  tab = open_tab("/")
  tab.set_frame_rate(10)
  for _ in 0..2 { tab.click("Next seed") }
  wait(2s)
  (earlier_twist, earlier_wetness) = (twist(tab), screw_wetness(tab))
  wait(3s)
  expect tab.texts(css(".tail")) == ["Tail braced on the soil"]

  // A section winds three degrees for each percent that it dries, and the percents are rounded.
  wound = 3 * (earlier_wetness - screw_wetness(tab))
  expect wound > 60 and (twist(tab) - earlier_twist - wound).abs() <= 18
  expect tab.attribute(css(".track span"), "style") == "width: {twist(tab) / 4}%;"
}

// The advice

fn rhythm(tab: BrowserTab) -> Text { tab.texts(css(".rhythm")).join("") }

test "doing as the lens says sows a seed and sprouts it" {
  set_time_limit(3m)
  tab = open_on(drilled_among_pebbles(3))
  tab.set_frame_rate(10)
  tab.click("4×")
  screw = screw_of(tab, 1)[2]
  aim_at(tab, screw.x, screw.y)
  var readings = List<Text>(), is_misting = false
  for _ in 0..200 {
    if tab.count(css(".plant")) > 0 { break }
    reading = rhythm(tab)
    if readings.last() != some(reading) { readings.push(reading) }
    if (reading.contains("wet it") or reading.contains("water it")) and not is_misting {
      tab.pointer_down()
      is_misting = true
    } else if reading.contains("dry it") and is_misting {
      tab.pointer_up()
      is_misting = false
    }

    wait(100ms)
  }

  expect tab.count(css(".plant")) == 1 and readings.last() == some("Sown: water it")
  expect readings.join(", ")
    .contains("Wound up: wet it now, Unwinding: wait, Unwound: dry it now, Winding: wait")
}

test "the lens follows a seed in the shade until it rests, and then through a day and a night" {
  set_time_limit(2m)
  tab = open_tab("/")
  tab.set_frame_rate(10)
  tab.click("4×")
  for _ in 0..3 { tab.press("n") }
  expect lens_heading(tab) == "Seed 1" and rhythm(tab) == "Unwound: dry it now"
  wait(9s)
  expect rhythm(tab) == "Resting"
  tab.press("d")
  expect rhythm(tab) == "Winding: wait"
  wait(4.4s)
  expect rhythm(tab) == "Wound up: wet it now"
  wait(1s)
  expect rhythm(tab) == "Unwinding: wait"
}

fn is_day(tab: BrowserTab) -> Bool { hour(tab).starts_with("Day") }

test "at night an unwound seed waits for dawn, in words that fit a phone" {
  tab = open_on(with_moisture(drilled_among_pebbles(3), 9600), sky: sky_at(28))
  tab.set_frame_rate(10)
  tab.resize(390, 800)
  expect rhythm(tab) == "Unwound: wait for dawn"
  expect not tab.overflows_horizontally(css(".rhythm"))
  if each(true, false) { tab.press("d") } else { expect becomes_true(3s, () => is_day(tab)) }
  expect rhythm(tab) == "Unwound: dry it now"
}

// The words for the tail

expect describe(:pebble) == "Tail braced on a pebble"
expect describe(:neighbor) == "Tail braced on a neighbor"

fn tail_words(tab: BrowserTab) -> Text { tab.texts(css(".tail")).join("") }

// The words now, and after each of this many frames, at twenty to a second.
fn watch_tail(tab: BrowserTab, frames: Int, before_frame: fn(Int)) -> List<Text> {
  var shown: List<Text> = [tail_words(tab)]
  for frame in 1..=frames {
    before_frame(frame)
    wait(50ms)
    shown.push(tail_words(tab))
  }

  shown
}

// The frames in which the words changed.
fn changes_in(shown: [Text]) -> List<Int> {
  List.filled_by(shown.size - 1, i => i + 1).filter(frame => shown[frame] != shown[frame - 1])
}

fn has_at_most_two_a_second(changes: [Int]) -> Bool {
  changes.all(frame => changes.count(it => frame - 20 < it <= frame) <= 2)
}

test "in a first visit at 1×, the words for the tail change at most twice in any second" {
  set_time_limit(3m)
  tab = open_tab("/")
  tab.set_frame_rate(20)
  shown = watch_tail(tab, 12 * 20, _ => {})
  expect has_at_most_two_a_second(changes_in(shown))
  expect shown.last() == "Tail braced on the soil"
  expect tab.texts(css(".depth")) == ["2 of 8 notches"]
  tab.press("n")
  var meadow = first_meadow
  pass_ticks(edit meadow, 12 * 60, opening_weather)
  expect lens_heading(tab) == "Seed 3" and tail_words(tab) == describe(meadow.seeds[3].brace)
}

test "at 4×, the words for the tail change only on the half second" {
  set_time_limit(2m)
  tab = open_tab("/")
  tab.set_frame_rate(20)
  tab.click("4×")
  changes = changes_in(watch_tail(tab, 40, _ => {}))
  expect changes.size > 0 and changes.all(frame => frame % 10 == 0)
}

// The right words for seed 2's tail, after each tick of a first visit.
fn true_words(ticks: Int) -> List<Text> {
  var meadow = first_meadow, words: List<Text> = [describe(none)]
  for _ in 0..ticks {
    pass_tick(edit meadow, opening_weather)
    words.push(describe(meadow.seeds[2].brace))
  }

  words
}

// The last run changes the speed five times a second.
test "at any speed, the words for the tail are steady, and were true within the last half second" {
  set_time_limit(5m)
  truth = true_words(17 * 60)
  speeds: List<Speed> = each([:slow], [:normal], [:fast], [:fast, :normal, :slow, :normal])
  tab = open_tab("/")
  tab.set_frame_rate(20)
  var ticks: List<F64> = [0.0]
  shown = watch_tail(tab, 80, frame => {
    speed = speeds[frame / 4 % speeds.size]
    if frame == 1 or frame % 4 == 0 { tab.click(speed.label) }
    ticks.push(ticks[frame - 1] + 3.0 * speed.factor)
  })

  changes = changes_in(shown)
  expect changes.size > 0 and has_at_most_two_a_second(changes)
  for frame in 1..=80 {
    from = ticks[max(frame - 10, 0)].floor().to_int_clamped(0, truth.size)
    expect truth[from..=ticks[frame].ceil().to_int_clamped(0, truth.size)].has(shown[frame])
  }
}

type Turning = by_key | by_press | by_scattering | by_starting_over

// A kept garden and a fresh one each have a seed 2 of their own.
test "however the lens turns to another seed, the words for its tail are right at once" {
  set_time_limit(3m)
  var meadow = first_meadow
  pass_ticks(edit meadow, 12 * 60, opening_weather)
  meadow.drop_seed(Vector { x: 200.0, y: 30.0 })
  meadow.drop_seed(Vector { x: 800.0, y: 30.0 })
  turning = each(Turning.all)
  watched_id = if turning == :by_key { 4 } else { 2 }
  tab = open_kept(garden_text.write(meadow, Setting { ..opening_setting, watched_id }))

  expect tail_words(tab).starts_with("Tail braced")
  match turning {
    :by_key => tab.press("n")
    :by_press => click_at(tab, 800.0, 30.0)
    :by_scattering => {
      tab.click("Seeds")
      click_at(tab, 500.0, 30.0)
    }
    :by_starting_over => {
      tab.click("Start over")
      tab.click("Clear the ground")
    }
  }

  expect lens_heading(tab) == "Seed {[5, 6, 7, 2][Int(turning)]}"
  expect tail_words(tab) == "Tail swinging free"
}
