// Put back, as the player meets it on the page.
import test_tabs { BrowserTab, becomes_true, css, open_blank_tab, open_tab, wait }
import ./helpers/airs { sky_at }
import ./helpers/gestures { aim_at, click_at, press_at }
import ./helpers/readings {
  chosen_tool, drawn_notches, dry_sections, frame_of, hint, hour, lens_heading, position_of,
  screw_of, tally,
}
import ./helpers/tabs { open_on }
import ./meadow { among_pebbles, drilled_among_pebbles, lone_seed }
import ./opening { first_meadow }
import ./vector { Vector }

with test_tabs

fn is_dimmed(tab: BrowserTab) -> Bool { tab.is_disabled("Put back") }
fn pebble(tab: BrowserTab, index: Int) -> Vector { position_of(tab, "#pebble-{index} .pebble") }

// All that's drawn of the seeds, the pebbles and the hint, and the words on the page.
fn picture(tab: BrowserTab) -> (List<Vector>, Text) {
  heads = [1, 2, 3, 4].map(id => position_of(tab, "#seed-{id} .head"))
  (heads + [0, 1, 2, 3].map(index => pebble(tab, index)), tab.screen())
}

fn expect_nothing_to_put_back(tab: BrowserTab) {
  before = picture(tab)
  expect is_dimmed(tab)
  tab.press("z")
  expect picture(tab) == before
}

// It's taken low down, clear of any seed that lies on it.
fn move_pebble(tab: BrowserTab, index: Int, x: F64, y: F64) {
  tab.click("Fingers")
  from = pebble(tab, index)
  press_at(tab, from.x, from.y + 18.0)
  aim_at(tab, x, y)
  tab.pointer_up()
  expect pebble(tab, index).x.is_near(x, 2.0)
}

// The button and the key

test "Put back is dimmed on a first visit, after a press on the sky, and while a pebble is held" {
  tab = open_tab("/")
  expect_nothing_to_put_back(tab)
  tab.click("Fingers")
  click_at(tab, 900.0, 30.0)
  expect_nothing_to_put_back(tab)
  press_at(tab, 62.0, 310.0)
  aim_at(tab, 200.0, 60.0)
  expect_nothing_to_put_back(tab)
  tab.pointer_up()
  expect not is_dimmed(tab)
}

test "the button fits a phone either way up, and covers none of the picture" {
  tab = open_tab("/")
  (width, height) = each((390, 800), (800, 390))
  tab.resize(width, height)
  (button, stage) = (tab.bounding_box("Put back"), tab.bounding_box(css(".stage")))
  expect not button.overlaps(stage) and min(button.width, button.height) >= 44.0
  expect button.x + button.width <= F64(width) and button.y + button.height <= F64(height)
  expect not tab.overflows_horizontally(css("html, .toolbox, .toolbox button"))
}

// Pebbles, and the step

test "Z returns a pebble to just where it began, once, and leaves the tool chosen" {
  set_time_limit(2m)
  tab = open_tab("/")
  start = pebble(tab, 0)
  move_pebble(tab, 0, 460.0, 200.0)
  wait(200ms)
  tool = each("Mist", "Sunlight", "Seeds", "Fingers")
  tab.click(tool)
  tab.press("z")
  expect pebble(tab, 0) == start and chosen_tool(tab) == [tool]
  expect_nothing_to_put_back(tab)
  wait(200ms)
  expect pebble(tab, 0) == start
}

test "it goes back one step, and a press on the sky isn't one" {
  tab = open_tab("/")
  tab.set_frame_rate(10)
  move_pebble(tab, 0, 150.0, 400.0)
  move_pebble(tab, 3, 460.0, 250.0)
  wait(1s)
  (leftmost, smallest) = (pebble(tab, 0), pebble(tab, 3))
  move_pebble(tab, 3, 840.0, 400.0)
  click_at(tab, 900.0, 30.0)
  tab.click("Put back")
  expect pebble(tab, 3) == smallest and pebble(tab, 0) == leftmost
  expect_nothing_to_put_back(tab)
}

test "Z doesn't interrupt the mist, and the keys work after the button has dimmed under the focus" {
  tab = open_tab("/")
  start = pebble(tab, 0)
  move_pebble(tab, 0, 150.0, 400.0)
  tab.press_in("Put back", "enter")
  wait(100ms)
  tab.press("2")
  expect chosen_tool(tab) == ["Sunlight"]
  move_pebble(tab, 0, 150.0, 400.0)
  tab.press("1")
  press_at(tab, 700.0, 100.0)
  tab.press("z")
  wait(1s)
  expect pebble(tab, 0) == start and tab.count(css(".cloud")) == 1
}

test "putting back turns back no time, and is kept at once" {
  set_time_limit(3m)
  tab = open_on(first_meadow, sky: sky_at(17))
  tab.set_frame_rate(10)
  start = pebble(tab, 0)
  move_pebble(tab, 0, 150.0, 400.0)
  tab.click("4×")
  wait(8.5s)
  tab.click("1×")
  expect becomes_true(3s, () => hour(tab) == "Night 2, 7 s left")
  words = tab.screen()
  tab.press("z")
  expect tab.screen() == words.replace("[Put back]", "[Put back, disabled]")
  tab.reload()
  expect pebble(tab, 0) == start and hour(tab) == "Night 2, 7 s left"
}

test "the step is forgotten on a reload, and the pebble stays where it was moved" {
  tab = open_tab("/")
  tab.set_frame_rate(10)
  move_pebble(tab, 0, 150.0, 400.0)
  wait(2s)
  expect not is_dimmed(tab)
  tab.reload()
  expect_nothing_to_put_back(tab)
  expect pebble(tab, 0).x.is_near(150.0, 2.0)
}

test "the step is forgotten on starting over, but not on declining to" {
  tab = open_tab("/")
  move_pebble(tab, 0, 150.0, 400.0)
  tab.click("Start over")
  tab.click("Cancel")
  expect not is_dimmed(tab)
  tab.click("Start over")
  tab.click("Clear the ground")
  expect_nothing_to_put_back(tab)
}

test "the step is forgotten when the tab stops, whether or not the other tab saves anything" {
  set_time_limit(2m)
  tab = open_tab("/")
  move_pebble(tab, 0, 150.0, 400.0)
  if each(true, false) {
    other = open_tab("/")
    expect_nothing_to_put_back(other)
    wait(600ms)
  } else {
    tab.store(:local, "turn", "another tab's mark")
  }

  tab.press("z")
  tab.click("Play here")
  expect_nothing_to_put_back(tab)
  expect pebble(tab, 0).x.is_near(150.0, 2.0)
}

test "a phone pans to show the pebble that's put back" {
  tab = open_blank_tab()
  tab.add_touch_screen()
  tab.resize(390, 800)
  tab.visit("/")
  start = pebble(tab, 0)
  tab.type("Look along the ground", "0")
  move_pebble(tab, 0, 110.0, 400.0)
  tab.type("Look along the ground", "500")
  tab.tap("Put back")
  expect pebble(tab, 0) == start and frame_of(tab).left < start.x - 36.0
}

// Seeds

fn tip(tab: BrowserTab) -> Vector { position_of(tab, "#seed-1 .head") }

// This says both where the tip is and which way the head points.
fn head(tab: BrowserTab) -> Text? { tab.attribute(css("#seed-1 .head"), "transform") }

fn screw_length(tab: BrowserTab) -> F64 {
  joints = screw_of(tab, 1)
  List.filled_by(joints.size - 1, i => joints[i].distance_to(joints[i + 1])).sum()
}

// Seed 1 has settled at 60% at the far left, with its tip to the left.
fn far_left() -> meadow.Meadow { among_pebbles(lone_seed(100.0, 6000, 1)) }

// Returns how its head lay as the fingers took hold.
fn lift_seed(tab: BrowserTab, x: F64, y: F64) -> Text? {
  tab.click("Fingers")
  lay = head(tab)
  press_at(tab, tip(tab).x + 1.0, tip(tab).y)
  aim_at(tab, x, y)
  lay
}

test "a seed that was dried in the beam goes back as it lay, fully coiled, and under the lens" {
  set_time_limit(2m)
  var start = far_left()
  start.drop_seed(Vector { x: 800.0, y: 200.0 })
  tab = open_on(start)
  tab.set_frame_rate(10)
  tab.click("Sunlight")
  click_at(tab, 520.0, 320.0)
  expect screw_length(tab).is_near(6.0 * 15.2, 1.0)
  lay = lift_seed(tab, 450.0, 40.0)
  expect becomes_true(15s, () => tab.count(css(".moistures [aria-label$=': 0%']")) == 10)
  wait(200ms)
  tab.pointer_up()
  tab.press("n")
  expect lens_heading(tab) == "Seed 2" and head(tab) != lay
  tab.press("z")
  expect head(tab) == lay and lens_heading(tab) == "Seed 1"
  expect dry_sections(tab, 1) == 10 and screw_length(tab).is_near(6.0 * 11.0, 1.0)
}

test "a seed is rescued from the ant that's hauling it, which walks home empty" {
  set_time_limit(2m)
  tab = open_on(far_left())
  tab.set_frame_rate(10)
  tab.click("Sunlight")
  click_at(tab, 990.0, 10.0)
  lay = lift_seed(tab, 700.0, 300.0)
  wait(1s)
  tab.pointer_up()
  expect becomes_true(30s, () => hint(tab).starts_with("An ant is making off"))
  wait(500ms)
  tab.click("Put back")
  expect head(tab) == lay and not hint(tab).starts_with("An ant is making off")
  expect tab.count(css(".ant")) == 1
  expect becomes_true(10s, () => tab.count(css(".ant")) == 0)
  expect tally(tab) == ["1", "0", "0", "0"] and tip(tab).x < 150.0
}

test "Put back is dimmed for a tip that the fingers have pulled up, and Z doesn't sink it" {
  tab = open_on(drilled_among_pebbles(3))
  _ = lift_seed(tab, tip(tab).x, tip(tab).y - 28.0)
  tab.pointer_up()
  expect is_dimmed(tab)
  tab.press("z")
  expect drawn_notches(tab, 1) == 2
}

test "a phone pans to show the whole of a seed that's put back, from either side" {
  set_time_limit(2m)
  (x, near, far) = each((100.0, "0", "500"), (680.0, "500", "0"))
  tab = open_on(among_pebbles(lone_seed(x, 10_000, 1)))
  tab.set_frame_rate(10)
  tab.resize(390, 800)
  tab.type("Look along the ground", near)
  lay = lift_seed(tab, x + 50.0, 60.0)
  wait(300ms)
  tab.pointer_up()
  tab.type("Look along the ground", far)
  tab.click("Put back")
  expect head(tab) == lay and frame_of(tab).left < tip(tab).x < frame_of(tab).left + 500.0 - 244.0
}

test "a seed that's put back around the moment that its tail springs stays about where it lay" {
  set_time_limit(5m)
  tab = open_tab("/")
  tab.set_frame_rate(10)
  tab.click("Fingers")
  wait(15s)
  neck = screw_of(tab, 1)[0]
  press_at(tab, neck.x, neck.y)
  aim_at(tab, 400.0, 120.0)
  wait(1.5s)
  tab.pointer_up()
  wait(each(2.6s, 2.8s, 2.9s, 3s, 3.1s))
  tab.press("z")
  lay = Vector { x: 31.0, y: 261.0 }
  expect tip(tab).distance_to(lay) < 1.0
  for _ in 0..15 {
    wait(100ms)
    expect tip(tab).distance_to(lay) < 40.0
  }
}
