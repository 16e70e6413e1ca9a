// Whole games, played by someone who looks at the picture.
import test_tabs { BrowserTab, becomes_true, css, open_tab, wait }
import ./helpers/gestures { aim_at, mist_until_sprouted, press_at }
import ./helpers/paths { points_of }
import ./helpers/readings {
  chosen_tool, drawn_notches, hint, lens_heading, position_of, screw_of, strand_path, tally,
}
import ./terrain

with test_tabs

// A buried tip, as it was last seen.
data Tip { x: F64, notches: Int }

fn is_showing(tab: BrowserTab, seed: Int) -> Bool { tab.count(css("#seed-{seed}")) > 0 }

// Reads back every seed's tip, and checks it against the last look and the tally.
fn look(tab: BrowserTab, edit tips: Map<Int, Tip>) {
  var buried = 0
  for id in 1..=4 {
    if not is_showing(tab, id) { continue }
    at = position_of(tab, "#seed-{id} .head")
    depth = at.y - terrain.ground_y(at.x)
    notches = (depth / 6.0).round().to_int_clamped(0, 99)
    if tips.get(id) is some(last) { expect at.x == last.x and notches >= last.notches }
    if lens_heading(tab) == "Seed {id}" {
      expect tab.texts(css(".depth")) == ["{notches} of 8 notches"]
    }

    if notches == 0 { continue }
    expect depth.is_near(6.0 * F64(notches), 0.1)
    tips[id] = Tip { x: at.x, notches }
    buried += 1
  }

  expect tally(tab)[1] == "{buried}"
}

// The deepest seed, or else the first that the ants haven't taken.
fn favorite(tab: BrowserTab, tips: Map<Int, Tip>) -> Int {
  left = [1, 2, 3, 4].filter(id => is_showing(tab, id))
  left.min_by(id => -(tips.get(id)?.notches else 0)) else panic("the ants took every seed")
}

// Presses a tool on the middle of a seed's corkscrew, and leaves it held down.
fn press_screw(tab: BrowserTab, tool: Str, seed: Int) {
  screw = screw_of(tab, seed)[3]
  tab.click(tool)
  press_at(tab, screw.x.clamp(1.0, 999.0), screw.y)
}

// Six seconds of sun and then six of mist. A stalled seed has a pebble held to its tail as it
// dries.
fn tend(tab: BrowserTab, seed: Int, is_stalled: Bool, edit tips: Map<Int, Tip>) {
  press_screw(tab, "Sunlight", seed)
  if is_stalled {
    tab.pointer_up()
    tab.click("Fingers")
    pebble = position_of(tab, "#pebble-0 .pebble")
    press_at(tab, pebble.x, pebble.y + 12.0)
  }

  for _ in 0..3 {
    if is_stalled {
      tail = points_of(strand_path(tab, seed, 7))[0]
      aim_at(tab, tail.x.clamp(1.0, 999.0), tail.y + 24.0)
    }

    wait(2s)
    look(tab, edit tips)
  }

  tab.pointer_up()
  if not is_showing(tab, seed) { return }
  press_screw(tab, "Mist", seed)
  for _ in 0..3 {
    wait(2s)
    look(tab, edit tips)
  }

  tab.pointer_up()
}

test "in a fresh meadow, a tended seed drills notch by notch and sprouts where its tip went in" {
  set_time_limit(5m)
  tab = open_tab("/")
  tab.set_frame_rate(10)
  for _ in 0..each(1..=4) {
    tab.click("Start over")
    tab.click("Clear the ground")
  }

  wait(1s)
  var tips = Map<Int, Tip>(), last_notches = 0
  for _ in 0..15 {
    if tab.count(css(".plant")) > 0 { break }
    seed = favorite(tab, tips)
    notches = tips.get(seed)?.notches else 0
    tend(tab, seed, 0 < notches < 8 and notches == last_notches, edit tips)
    last_notches = notches
  }

  expect tab.count(css(".plant")) == 1 and tally(tab)[2] == "1"
  husk = position_of(tab, ".plant > .husk")
  expect (husk.y - terrain.ground_y(husk.x)).is_near(48.0, 0.1)

  // A buried seed can leave the picture only as that plant.
  gone = tips.filter_map((id, tip) => if is_showing(tab, id) { none } else { tip.x })
  expect gone == [husk.x]
}

test "misting a sunlit seed again and again sows it, and then it sprouts" {
  set_time_limit(2m)
  tab = open_tab("/")
  tab.set_frame_rate(10)
  expect hint(tab).starts_with("Sunlight winds a bristle up")
  mist_until_sprouted(tab)
  expect tab.count(css(".plant")) == 1 and tally(tab)[2] == "1"
  expect not hint(tab).starts_with("Sunlight winds a bristle up")
}

// Waits for the lens to give this advice, unless the seed is sown first. Says whether it was given.
fn is_advised(tab: BrowserTab, advice: Str) -> Bool {
  expect becomes_true(15s, () => tab.is_visible(advice) or tab.is_visible("Sown: water it"))
  tab.is_visible(advice)
}

test "README.md's steps sow and sprout a first seed, at once or after a slow start" {
  set_time_limit(3m)
  tab = open_tab("/")
  tab.set_frame_rate(10)
  wait(each(0s, 20s))
  expect lens_heading(tab) == "Seed 2" and chosen_tool(tab) == ["Mist"]
  for _ in 0..4 {
    if not is_advised(tab, "Wound up: wet it now") { break }
    press_screw(tab, "Mist", 2)
    if not is_advised(tab, "Unwound: dry it now") { break }
    tab.pointer_up()
  }

  expect tab.is_visible("Sown: water it") and drawn_notches(tab, 2) == 8
  tab.pointer_up()
  press_screw(tab, "Mist", 2)
  wait(2.1s)
  expect tab.count(css(".plant")) == 1 and tally(tab)[2] == "1"
}
