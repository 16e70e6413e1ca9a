import test_tabs { BrowserTab, css, open_blank_tab, open_tab, wait }
import ./helpers { aim_at, click_at, position_of, press_at }
import ./vector { Vector }

with test_tabs

fn is_dimmed(tab: BrowserTab) -> Bool { tab.is_disabled("Put back") }
fn pebble(tab: BrowserTab, index: Int) -> Vector { position_of(tab, "#pebble-{index} .pebble") }
fn chosen_tool(tab: BrowserTab) -> List<Text> { tab.texts(css(".tool[aria-pressed=true] strong")) }

// All that's drawn of the seeds, the pebbles and the hint, and the words on the page.
fn picture(tab: BrowserTab) -> (List<Vector>, Text) {
  heads = [1, 2, 3, 4].map(id => position_of(tab, "#seed-{id} .head"))
  (heads + [0, 1, 2, 3].map(index => pebble(tab, index)), tab.screen())
}

fn expect_nothing_to_put_back(tab: BrowserTab) {
  before = picture(tab)
  expect is_dimmed(tab)
  tab.press("z")
  expect picture(tab) == before
}

// It's taken low down, clear of any seed that lies on it.
fn move_pebble(tab: BrowserTab, index: Int, x: F64, y: F64) {
  tab.click("Fingers")
  from = pebble(tab, index)
  press_at(tab, from.x, from.y + 18.0)
  aim_at(tab, x, y)
  tab.pointer_up()
  expect pebble(tab, index).x.is_near(x, 2.0)
}

test "Put back is dimmed on a first visit, after a press on the sky, and while a pebble is held" {
  tab = open_tab("/")
  expect_nothing_to_put_back(tab)
  tab.click("Fingers")
  click_at(tab, 900.0, 30.0)
  expect_nothing_to_put_back(tab)
  press_at(tab, 62.0, 310.0)
  aim_at(tab, 200.0, 60.0)
  expect_nothing_to_put_back(tab)
  tab.pointer_up()
  expect not is_dimmed(tab)
}

test "Z returns a pebble to just where it began, once, and leaves the tool chosen" {
  set_time_limit(2m)
  tab = open_tab("/")
  start = pebble(tab, 0)
  move_pebble(tab, 0, 460.0, 200.0)
  wait(200ms)
  tool = each("Mist", "Sunlight", "Seeds", "Fingers")
  tab.click(tool)
  tab.press("z")
  expect pebble(tab, 0) == start and chosen_tool(tab) == [tool]
  expect_nothing_to_put_back(tab)
  wait(200ms)
  expect pebble(tab, 0) == start
}

test "it goes back one step, and a press on the sky isn't one" {
  tab = open_tab("/")
  tab.set_frame_rate(10)
  move_pebble(tab, 0, 150.0, 400.0)
  move_pebble(tab, 3, 460.0, 250.0)
  wait(1s)
  (leftmost, smallest) = (pebble(tab, 0), pebble(tab, 3))
  move_pebble(tab, 3, 840.0, 400.0)
  click_at(tab, 900.0, 30.0)
  tab.click("Put back")
  expect pebble(tab, 3) == smallest and pebble(tab, 0) == leftmost
  expect_nothing_to_put_back(tab)
}

test "Z doesn't interrupt the mist, and the keys work after the button has dimmed under the focus" {
  tab = open_tab("/")
  start = pebble(tab, 0)
  move_pebble(tab, 0, 150.0, 400.0)
  tab.press_in("Put back", "enter")
  wait(100ms)
  tab.press("2")
  expect chosen_tool(tab) == ["Sunlight"]
  move_pebble(tab, 0, 150.0, 400.0)
  tab.press("1")
  press_at(tab, 700.0, 100.0)
  tab.press("z")
  wait(1s)
  expect pebble(tab, 0) == start and tab.count(css(".cloud")) == 1
}

fn left_edge(tab: BrowserTab) -> F64 {
  box = tab.attribute(css(".meadow"), "viewBox") else ""
  box.cut(' ').0.to_float() else panic("the view has no left edge")
}

test "a phone pans to show the pebble that's put back" {
  tab = open_blank_tab()
  tab.add_touch_screen()
  tab.resize(390, 800)
  tab.visit("/")
  start = pebble(tab, 0)
  tab.type("Look along the ground", "0")
  move_pebble(tab, 0, 110.0, 400.0)
  tab.type("Look along the ground", "500")
  tab.tap("Put back")
  expect pebble(tab, 0) == start and left_edge(tab) < start.x - 36.0
}

test "the button fits a phone either way up, and covers none of the picture" {
  tab = open_tab("/")
  (width, height) = each((390, 800), (800, 390))
  tab.resize(width, height)
  (button, stage) = (tab.bounding_box("Put back"), tab.bounding_box(css(".stage")))
  expect not button.overlaps(stage) and min(button.width, button.height) >= 44.0
  expect button.x + button.width <= F64(width) and button.y + button.height <= F64(height)
  expect not tab.overflows_horizontally(css("html, .toolbox, .toolbox button"))
}
