import test_tabs { css, open_blank_tab, open_tab, wait }
import ./helpers { aim_at, click_at, position_of, press_at, soaked_sections }

with test_tabs

test "mist soaks the sections that are under it, and leaves the others" {
  tab = open_tab("/")
  wait(3s)
  expect soaked_sections(tab, 4) == 0
  head = position_of(tab, "#seed-4 .head")
  press_at(tab, head.x, head.y)
  wait(1s)
  expect 0 < soaked_sections(tab, 4) < 10
  expect soaked_sections(tab, 1) == 0
}

test "the cloud follows the pointer, and clears just after it's let go" {
  tab = open_tab("/")
  aim_at(tab, 200.0, 100.0)
  expect tab.count(css(".sprayer")) == 1 and tab.count(css(".cloud")) == 0
  tab.pointer_down()
  aim_at(tab, 700.0, 250.0)
  expect position_of(tab, ".cloud").distance_to(Vector { x: 700.0, y: 250.0 }) < 2.0
  tab.pointer_up()
  wait(300ms)
  expect tab.count(css(".cloud")) == 1
  wait(200ms)
  expect tab.count(css(".cloud")) == 0
}

test "a second squeeze isn't cut short by the first one clearing" {
  tab = open_tab("/")
  click_at(tab, 200.0, 100.0)
  tab.pointer_down()
  wait(1s)
  expect tab.count(css(".cloud")) == 1
}

test "the sunbeam passes through the pointer, and stays where it's left" {
  tab = open_tab("/")
  tab.click("Sunlight")
  click_at(tab, 700.0, 220.0)
  aim_at(tab, 100.0, 100.0)
  expect position_of(tab, ".sunbeam").x.is_near(730.0, 2.0)
  expect tab.count(css(".cloud")) == 0
}

test "a second finger can't steal the sprayer, and a canceled touch stops it" {
  tab = open_blank_tab()
  tab.add_touch_screen()
  tab.visit("/")
  tab.finger_down(css(".meadow"), 100.0, 100.0)
  cloud = position_of(tab, ".cloud")
  tab.finger_down(css(".meadow"), 400.0, 100.0, finger: 2)
  tab.finger_up(finger: 2)
  wait(1s)
  expect position_of(tab, ".cloud") == cloud
  tab.cancel_touch()
  wait(1s)
  expect tab.count(css(".cloud")) == 0
}

test "leaving the window stops the sprayer" {
  tab = open_tab("/")
  press_at(tab, 200.0, 100.0)
  tab.hide()
  tab.show()
  wait(1s)
  expect tab.count(css(".cloud")) == 0
}
