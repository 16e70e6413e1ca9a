import test_tabs { BrowserTab, becomes_true, css, open_blank_tab, open_tab, wait }
import ./helpers/airs { sky_at }
import ./helpers/gestures { aim_at, click_at, press_at, switch_sky }
import ./helpers/older_garden { older_garden }
import ./helpers/paths { points_of }
import ./helpers/readings {
  chosen_tool, drawn_notches, hint, hour, kept_text, lens_heading, position_of, strand_path, tally,
}
import ./helpers/tabs { open_kept, open_on, text_to_keep }
import ./meadow { drilled_among_pebbles, full_meadow }
import ./vector { Vector }

with test_tabs

fn lens(tab: BrowserTab) -> List<Text> {
  moistures = List.filled_by(10, i => tab.name_of(css(".moistures span:nth-child({i + 1})")))
  tab.texts(css(".lens h2, .lens .twist, .lens .depth")) + moistures
}

// Where each of these is drawn, such as "#seed-2 .head".
fn places(tab: BrowserTab, selectors: [Str]) -> List<Text?> {
  selectors.map(selector => tab.attribute(css(selector), "transform"))
}

// The line that each section of a seed's bristle is drawn along.
fn strands(tab: BrowserTab, seed: Int) -> List<Text> {
  List.filled_by(10, section => strand_path(tab, seed, section))
}

// Leaves a seed in the sun for six seconds, and then holds the mist on it for four.
fn sun_then_mist(tab: BrowserTab, seed: Int) {
  head = position_of(tab, "#seed-{seed} .head")
  tab.click("Sunlight")
  click_at(tab, head.x, 300.0)
  wait(6s)
  tab.click("Mist")
  press_at(tab, head.x, 290.0)
  wait(4s)
  tab.pointer_up()
}

// What comes back

test "a reload brings back the tally, the plants, a pebble and the beam, and the numbers go on" {
  set_time_limit(3m)
  tab = open_tab("/")
  tab.set_frame_rate(10)
  for _ in 0..20 {
    if tally(tab)[2] == "2" { break }
    sun_then_mist(
      tab,
      [2, 3, 1].first_where(it => tab.count(css("#seed-{it}")) == 1) else panic("none left"),
    )
  }

  tab.click("Fingers")
  press_at(tab, 62.0, 310.0)
  aim_at(tab, 140.0, 400.0)
  tab.pointer_up()
  tab.click("Sunlight")
  click_at(tab, 800.0, 320.0)
  drawn = [
    ".plant:nth-child(1 of .plant) > .husk",
    ".plant:nth-child(2 of .plant) > .husk",
    "#pebble-0 .pebble",
    ".sunbeam",
  ]
  (counts, before) = (tally(tab), places(tab, drawn))
  expect counts[2..] == ["2", "1"]
  tab.reload()
  expect tally(tab) == counts and places(tab, drawn) == before
  expect position_of(tab, "#pebble-0 .pebble").x.is_near(140.0, 2.0)
  expect position_of(tab, ".sunbeam").x.is_near(800.0, 2.0)
  tab.click("Seeds")
  click_at(tab, 300.0, 100.0)
  expect lens_heading(tab) == "Seed {counts.sum(it => it.to_int() else 0) + 1}"
}

test "an hour after the page was closed, each section has its own moisture and coil" {
  set_time_limit(2m)
  tab = open_tab("/")
  tab.set_frame_rate(10)
  wait(17s)
  tail = points_of(strand_path(tab, 2, 9))[3]
  head = position_of(tab, "#seed-2 .head")
  cloud = tail + (tail - head).unit() * 50.0
  press_at(tab, cloud.x, cloud.y)
  wait(700ms)
  tab.pointer_up()
  tab.click("Field notes")
  (readings, coils, ant) = (lens(tab), strands(tab, 2), places(tab, [".ant"]))
  expect readings[0] == "Seed 2" and readings[3] == "Section 1: 0%"
  expect readings[12] != "Section 10: 0%"
  wait(2s)
  tab.close()
  wait(1h)
  later = open_blank_tab()
  later.hide()
  later.visit("/")
  expect lens(later) == readings and strands(later, 2) == coils and places(later, [".ant"]) == ant
}

test "a reload in the instant after a notch finds the seed in the same hole, at that notch" {
  set_time_limit(2m)
  tab = open_on(drilled_among_pebbles(3))
  head = position_of(tab, "#seed-1 .head")
  press_at(tab, head.x, 290.0)
  expect becomes_true(10s, () => drawn_notches(tab, 1) == 4)
  tab.reload()
  expect drawn_notches(tab, 1) == 4 and position_of(tab, "#seed-1 .head").x == head.x
  expect tab.count(css(".cloud")) == 0
}

test "a reload in the middle of a pull keeps what was pulled, and leaves the fingers empty" {
  set_time_limit(2m)
  tab = open_on(drilled_among_pebbles(5))
  tab.click("Sound")
  tab.click("Fingers")
  head = position_of(tab, "#seed-1 .head")
  press_at(tab, head.x, head.y)
  aim_at(tab, head.x, head.y - 37.0)
  expect drawn_notches(tab, 1) == 3
  tab.reload()
  expect drawn_notches(tab, 1) == 3
  expect chosen_tool(tab) == ["Mist"]
  expect tab.attribute("Sound", "aria-pressed") == some("false")
  aim_at(tab, head.x, 100.0)
  tab.press("4")
  aim_at(tab, head.x, 40.0)
  expect drawn_notches(tab, 1) == 3
}

test "a pebble that was being carried comes back within a second of where it was, and falls" {
  tab = open_tab("/")
  tab.click("Fingers")
  press_at(tab, 62.0, 310.0)
  aim_at(tab, 408.0, 60.0)
  wait(1s)
  tab.reload()
  expect position_of(tab, "#pebble-0 .pebble").distance_to(Vector { x: 408.0, y: 62.0 }) < 5.0
  wait(1s)
  expect position_of(tab, "#pebble-0 .pebble").distance_to(Vector { x: 408.0, y: 309.2 }) < 2.0
}

test "the welcome comes back until it has been dismissed, and the lens stays where it was put" {
  tab = open_tab("/")
  tab.reload()
  expect hint(tab).starts_with("Sunlight winds a bristle up")
  tab.click("Fingers")
  tab.reload()
  expect hint(tab).starts_with("A loose seed hops")
  tab.click("Next seed")
  tab.reload()
  expect lens_heading(tab) == "Seed 3"
}

test "flipping the switch is kept at once, and no time passes while the page is closed" {
  tab = open_on(drilled_among_pebbles(3), sky: sky_at(53))
  tab.press("d")
  tab.reload()
  expect not tab.is_checked("Days and nights")
  tab.press("d")
  tab.close()
  wait(1h)
  expect hour(open_tab("/")) == "Night 2, 7 s left"
}

test "switched off five seconds into Night 2, the sky waits through a minute's play and a reload" {
  set_time_limit(3m)
  tab = open_on(drilled_among_pebbles(3), sky: sky_at(52))
  tab.set_frame_rate(10)
  expect becomes_true(2s, () => hour(tab) == "Night 2, 7 s left")
  before = (lens(tab), places(tab, [".sunbeam", "#seed-1 .head"]))
  switch_sky(tab)
  expect (lens(tab), places(tab, [".sunbeam", "#seed-1 .head"])) == before
  wait(1m)
  tab.reload()
  switch_sky(tab)
  expect hour(tab) == "Night 2, 7 s left"
}

test "at 4×, a reload goes back by less than one of the meadow's seconds" {
  tab = open_on(drilled_among_pebbles(8), sky: sky_at(0))
  tab.click("4×")
  wait(1.9s / 4)
  tab.reload()
  expect hour(tab) == "Day 1, 17 s left"
}

test "a sown seed's dew is kept, and adds up with what it gets after a reload" {
  set_time_limit(2m)
  tab = open_on(drilled_among_pebbles(8), sky: sky_at(18))
  tab.set_frame_rate(10)
  wait(6s)
  tab.reload()
  wait(1.5s)
  expect tally(tab)[2] == "0"
  wait(1.5s)
  expect tally(tab)[2] == "1"
}

test "the page reads back every digit of what it kept" {
  text = text_to_keep(full_meadow())
  tab = open_blank_tab()
  tab.store(:local, key, text)
  tab.hide()
  tab.visit("/")
  tab.store(:local, key, none)
  wait(1s)
  expect kept_text(tab) == some(text)
}

// Starting over

test "declining to start over keeps the garden, and agreeing replaces it at once" {
  set_time_limit(2m)
  tab = open_on(full_meadow())
  tab.click("Start over")
  tab.click("Cancel")
  tab.reload()
  expect tally(tab) == ["7", "1", "13", "3"] and tab.count(css(".plant")) == 12
  tab.click("Start over")
  tab.click("Clear the ground")
  tab.reload()
  expect tally(tab) == ["4", "0", "0", "0"] and tab.count(css(".plant")) == 0
}

test "starting over is kept at once even if the tally reads the same" {
  tab = open_tab("/")
  tab.click("Sunlight")
  click_at(tab, 800.0, 320.0)
  tab.click("Start over")
  tab.click("Clear the ground")
  tab.reload()
  expect position_of(tab, ".sunbeam").x == 460.0
}

// Damaged and older gardens

test "a damaged garden opens as on a first visit, says so once, and plays on" {
  set_time_limit(2m)
  text = text_to_keep(drilled_among_pebbles(3))
  (before_joints, some(joints)) = text.cut_text(`"points":[`) else panic("it has no joints")
  tab = open_blank_tab()
  tab.store(
    :local,
    key,
    each(
      "{text[..text.size / 2]}",
      text.replace(`"notches":3`, `"notches":9`),
      before_joints + `"points":[` + (joints.cut_text("},").1 else ""),
      "",
    ),
  )
  tab.visit("/")
  notice = "The old garden couldn't be restored, so this is a new one."
  expect tab.is_visible(notice) and tally(tab) == ["4", "0", "0", "0"]
  expect hint(tab).starts_with("Sunlight winds a bristle up")
  tab.set_frame_rate(10)
  wait(9s)
  expect tally(tab) == ["3", "1", "0", "0"]
  tab.reload()
  expect not tab.is_visible(notice) and tally(tab) == ["3", "1", "0", "0"]
}

test "a garden from before days and nights opens whole, with the switch off, at dawn of day 1" {
  tab = open_kept(older_garden)
  expect tab.count(css(".toast")) == 0 and tally(tab) == ["0", "2", "1", "0"]
  expect [2, 3].map(seed => drawn_notches(tab, seed)) == [8, 5]
  holes = ["#seed-2 .head", "#seed-3 .head", ".plant > .husk"].map(it => position_of(tab, it).x)
  expect holes == [373.5, 98.6, 859.1] and not tab.is_checked("Days and nights")
  press_at(tab, 373.5, 300.0)
  wait(900ms)
  expect tally(tab)[2] == "1"
  wait(200ms)
  expect tally(tab)[2] == "2"
  tab.press("d")
  expect hour(tab) == "Day 1, 18 s left"
}

// Saves that come late, from another tab

// Tabs hear of each other a few milliseconds late, so the old one can save after the new one has
// read.
test "a notch that the old tab saved just as the new one opened isn't lost" {
  tab = open_on(drilled_among_pebbles(3))
  wait(50ms)
  tab.store(:local, key, text_to_keep(drilled_among_pebbles(4)))
  expect drawn_notches(tab, 1) == 4
  tab.reload()
  expect drawn_notches(tab, 1) == 4
}

test "a notch that an older page saved just as this one opened isn't lost" {
  tab = open_kept(older_garden)
  wait(50ms)
  tab.store(:local, key, text_to_keep(drilled_among_pebbles(4)))
  expect tally(tab) == ["0", "1", "0", "0"] and drawn_notches(tab, 1) == 4
}

test "a late save wins over an older page's garden even if the browser has refused to save that" {
  tab = open_blank_tab()
  tab.store(:local, key, older_garden)
  tab.set_storage_full(true)
  tab.hide()
  tab.visit("/")
  wait(2s)
  expect kept_text(tab) == some(older_garden)
  tab.set_storage_full(false)
  tab.store(:local, key, text_to_keep(drilled_among_pebbles(4)))
  expect tally(tab) == ["0", "1", "0", "0"] and drawn_notches(tab, 1) == 4
}

test "a garden that's in play isn't replaced by an older or a damaged one that turns up in storage" {
  tab = open_on(drilled_among_pebbles(3))
  if each(true, false) {
    wait(1s)
    tab.store(:local, key, text_to_keep(drilled_among_pebbles(2)))
  } else {
    tab.store(:local, key, "damaged")
  }

  expect drawn_notches(tab, 1) >= 3
  wait(1s)
  tab.reload()
  expect drawn_notches(tab, 1) >= 3
}

// Saves that the browser refuses

const not_kept = "The garden isn't being kept: saving failed."

test "while the browser won't save, play goes on and the page says so" {
  set_time_limit(2m)
  tab = open_blank_tab()
  tab.set_storage_full(true)
  tab.visit("/")
  tab.set_frame_rate(10)
  expect tab.is_visible(not_kept)
  wait(9s)
  expect tab.is_visible(not_kept) and tally(tab) == ["3", "1", "0", "0"]
  tab.set_storage_full(false)
  wait(1s)
  expect not tab.is_visible(not_kept)
  tab.reload()
  expect not tab.is_visible(not_kept) and tally(tab) == ["3", "1", "0", "0"]
  tab.set_storage_full(true)
  wait(1s)
  expect tab.is_visible(not_kept)
}
