import test_tabs { BrowserTab, becomes_true, css, open_tab, wait }
import ./helpers/gestures { aim_at, click_at, press_at }
import ./helpers/readings {
  drawn_notches, lens_heading, position_of, sights_of, soaked_sections, tally,
}
import ./helpers/tabs { open_with_touch_screen }

with test_tabs

// Mist

test "mist soaks the sections that are under it, and leaves the others" {
  tab = open_tab("/")
  tab.set_frame_rate(10)
  wait(3s)
  expect soaked_sections(tab, 4) == 0
  head = position_of(tab, "#seed-4 .head")
  press_at(tab, head.x, head.y)
  wait(1s)
  expect 0 < soaked_sections(tab, 4) < 10
  expect soaked_sections(tab, 1) == 0
}

test "the cloud follows the pointer, and clears just after it's let go" {
  tab = open_tab("/")
  aim_at(tab, 200.0, 100.0)
  expect tab.count(css(".sprayer")) == 1 and tab.count(css(".cloud")) == 0
  tab.pointer_down()
  aim_at(tab, 700.0, 250.0)
  expect position_of(tab, ".cloud").distance_to(Vector { x: 700.0, y: 250.0 }) < 2.0
  tab.pointer_up()
  wait(300ms)
  expect tab.count(css(".cloud")) == 1
  wait(200ms)
  expect tab.count(css(".cloud")) == 0
}

test "a second squeeze isn't cut short by the first one clearing" {
  tab = open_tab("/")
  click_at(tab, 200.0, 100.0)
  tab.pointer_down()
  wait(1s)
  expect tab.count(css(".cloud")) == 1
}

test "a finger that slides keeps the sprayer going" {
  tab = open_with_touch_screen()
  tab.finger_down(css(".meadow"), 100.0, 100.0)
  tab.finger_move(css(".meadow"), 400.0, 200.0)
  wait(1s)
  expect position_of(tab, ".cloud").distance_to(Vector { x: 400.0, y: 200.0 }) < 2.0
}

// Sunlight and Seeds

test "the sunbeam passes through the pointer, and stays where it's left" {
  tab = open_tab("/")
  tab.click("Sunlight")
  click_at(tab, 700.0, 220.0)
  aim_at(tab, 100.0, 100.0)
  expect position_of(tab, ".sunbeam").x.is_near(730.0, 2.0)
  expect tab.count(css(".cloud")) == 0
}

test "each tap scatters one seed, until there's no room" {
  tab = open_tab("/")
  tab.click("Seeds")
  press_at(tab, 300.0, 100.0)
  aim_at(tab, 400.0, 100.0)
  tab.pointer_up()
  expect tab.count(css(".seed")) == 5
  for _ in 0..3 { click_at(tab, 600.0, 100.0) }
  expect not tab.is_visible("There's no room for another seed yet.")
  click_at(tab, 600.0, 100.0)
  expect tab.count(css(".seed")) == 8 and tab.is_visible("There's no room for another seed yet.")
}

// Fingers

test "fingers carry a seed, and it falls when they let go" {
  set_time_limit(2m)
  tab = open_tab("/")
  tab.set_frame_rate(10)
  wait(2s)
  tab.click("Fingers")
  head = position_of(tab, "#seed-4 .head")
  press_at(tab, head.x, head.y)
  aim_at(tab, 750.0, 60.0)
  wait(1s)
  expect position_of(tab, "#seed-4 .head").distance_to(Vector { x: 750.0, y: 60.0 }) < 4.0
  tab.pointer_up()

  // It lands on the end of its tail, and takes a moment to topple.
  wait(4s)
  expect position_of(tab, "#seed-4 .head").y > 240.0
}

test "fingers move a pebble, which can't be pushed into the soil" {
  tab = open_tab("/")
  tab.click("Fingers")
  press_at(tab, 62.0, 310.0)
  aim_at(tab, 408.0, 450.0)
  expect position_of(tab, "#pebble-0 .pebble").distance_to(Vector { x: 408.0, y: 309.2 }) < 2.0
}

test "of two pebbles under the pointer, fingers carry the one that's drawn in front" {
  tab = open_tab("/")
  tab.click("Fingers")
  press_at(tab, 62.0, 310.0)
  aim_at(tab, 318.0, 400.0)
  tab.pointer_up()
  behind = position_of(tab, "#pebble-0 .pebble")
  press_at(tab, 318.0, 320.0)
  aim_at(tab, 200.0, 100.0)
  expect position_of(tab, "#pebble-1 .pebble").distance_to(Vector { x: 200.0, y: 96.0 }) < 2.0
  expect position_of(tab, "#pebble-0 .pebble") == behind and behind.x.is_near(318.0, 0.5)
  expect tab.count(css("#pebble-0 ~ #pebble-1")) == 1
}

test "a touch that brings a seed to the front goes on to carry it" {
  tab = open_with_touch_screen()
  tab.set_frame_rate(10)
  wait(2s)
  tab.click("Fingers")
  head = position_of(tab, "#seed-1 .head")
  tab.finger_down(css(".meadow"), head.x + 10.0, head.y)
  tab.finger_move(css(".meadow"), 200.0, 60.0)
  wait(1s)
  expect position_of(tab, "#seed-1 .head").distance_to(Vector { x: 200.0, y: 60.0 }) < 4.0
}

test "no other tool, button or key lifts a buried tip, and nor do fingers that drag sideways" {
  set_time_limit(2m)
  tab = open_tab("/")
  tab.set_frame_rate(10)
  expect becomes_true(10s, () => drawn_notches(tab, 2) == 2)
  head = position_of(tab, "#seed-2 .head")
  always(
    () => {
      now = position_of(tab, "#seed-2 .head")
      now.x == head.x and now.y >= head.y
    },
    () => {
      for (tool, x, y) in [
        ("Fingers", 900.0, head.y),
        ("Mist", head.x, 40.0),
        ("Sunlight", head.x, 40.0),
        ("Seeds", head.x, 40.0),
      ] {
        tab.click(tool)
        press_at(tab, head.x, head.y)
        aim_at(tab, x, y)
        wait(300ms)
        tab.pointer_up()
      }

      // Fingers that have let go pull nothing.
      tab.click("Fingers")
      click_at(tab, head.x, head.y)
      aim_at(tab, head.x, 40.0)
      for button in [
        "Next seed", "Sound", "Field notes", "Back to the seeds", "Start over", "Cancel",
      ] {
        tab.click(button)
      }

      for key in ["1", "2", "3", "4", "n"] { tab.press(key) }
      tab.hide()
      tab.show()
      tab.resize(390, 800)
      wait(300ms)
    },
  )
}

fn first_visit_with_fingers(after: Duration) -> BrowserTab {
  tab = open_tab("/")
  tab.set_frame_rate(10)
  tab.click("Fingers")
  wait(after)
  tab
}

fn drag(tab: BrowserTab, from: Vector, to: Vector) {
  press_at(tab, from.x, from.y)
  aim_at(tab, to.x, to.y)
  wait(500ms)
}

// Fingers that press on a head hold one end of it, and it's 44 long.
fn is_carried_at(tab: BrowserTab, seed: Int, place: Vector) -> Bool {
  position_of(tab, "#seed-{seed} .head").distance_to(place) < 48.0
    and lens_heading(tab) == "Seed {seed}"
}

test "a press on the middle of a loose seed's head lifts it, and not the buried one beside it" {
  set_time_limit(2m)
  tab = first_visit_with_fingers(45s)
  above = Vector { x: 511.0, y: 200.0 }
  drag(tab, Vector { x: 511.0, y: 307.0 }, above)
  expect is_carried_at(tab, 3, above)
  expect position_of(tab, "#seed-2 .head").distance_to(Vector { x: 513.0, y: 328.0 }) < 1.0
  expect drawn_notches(tab, 2) == 2 and tally(tab)[1] == "1"
  tab.pointer_up()
  expect tab.is_enabled("Put back")
}

test "a press on the middle of a buried seed's head pulls it, though another's tip is near" {
  set_time_limit(2m)
  tab = first_visit_with_fingers(45s)
  above = Vector { x: 492.0, y: 220.0 }
  drag(tab, Vector { x: 492.0, y: 320.0 }, above)
  expect is_carried_at(tab, 2, above) and tally(tab)[1] == "0"
}

test "a press on a head that lies in front of a pebble takes the seed, and on bare pebble takes that" {
  set_time_limit(2m)
  tab = first_visit_with_fingers(3s)
  (pebble, above) = (position_of(tab, "#pebble-0 .pebble"), Vector { x: 200.0, y: 120.0 })
  if each(true, false) {
    drag(tab, Vector { x: 70.0, y: 285.0 }, above)
    expect is_carried_at(tab, 1, above) and position_of(tab, "#pebble-0 .pebble") == pebble
  } else {
    drag(tab, Vector { x: 50.0, y: 312.0 }, above)
    expect position_of(tab, "#pebble-0 .pebble").distance_to(above) < 15.0
  }
}

// The keyboard

test "the keyboard can aim and hold the sprayer, and moving the focus lets go" {
  tab = open_tab("/")
  tab.focus(css(".meadow"))
  tab.press("right")
  tab.key_down("space")
  tab.press("up")
  wait(1s)
  expect position_of(tab, ".cloud") == Vector { x: 515.0, y: 275.0 }
  tab.focus("Fingers")
  wait(1s)
  expect tab.count(css(".cloud")) == 0
}

test "an arrow key moves the sights, but not with Ctrl or Alt" {
  tab = open_tab("/")
  for _ in 0..4 { tab.press("tab") }
  expect tab.is_focused(css(".meadow")) and sights_of(tab) == Vector { x: 500.0, y: 290.0 }
  for (keys, x) in [("ctrl+right", 500.0), ("alt+up", 500.0), ("right", 515.0)] {
    tab.press(keys)
    expect sights_of(tab) == Vector { x, y: 290.0 }
  }
}

test "a held Space scatters only one seed" {
  tab = open_tab("/")
  tab.focus(css(".meadow"))
  tab.press("3")
  tab.key_down("space")
  tab.key_repeat("space")
  tab.key_up("space")
  expect tab.count(css(".seed")) == 5
  tab.press("space")
  expect tab.count(css(".seed")) == 6
}

// How a press ends

test "a second finger can't steal the sprayer, and a canceled touch stops it" {
  tab = open_with_touch_screen()
  tab.finger_down(css(".meadow"), 100.0, 100.0)
  cloud = position_of(tab, ".cloud")
  tab.finger_down(css(".meadow"), 400.0, 100.0, finger: 2)
  tab.finger_up(finger: 2)
  wait(1s)
  expect position_of(tab, ".cloud") == cloud
  tab.cancel_touch()
  wait(1s)
  expect tab.count(css(".cloud")) == 0
}

test "leaving the window stops the sprayer" {
  tab = open_tab("/")
  press_at(tab, 200.0, 100.0)
  tab.hide()
  tab.show()
  wait(1s)
  expect tab.count(css(".cloud")) == 0
}

test "changing tools in the middle of a drag drops what was held" {
  tab = open_tab("/")
  tab.press("4")
  press_at(tab, 62.0, 310.0)
  aim_at(tab, 408.0, 60.0)
  tab.press("2")
  aim_at(tab, 800.0, 60.0)
  wait(1s)
  expect position_of(tab, "#pebble-0 .pebble").distance_to(Vector { x: 408.0, y: 309.2 }) < 2.0
  expect position_of(tab, ".sunbeam").x == 460.0
}

// The browser's menu swallows the release of a button. All that the page hears is the next move,
// with no button down. This one is to the middle of the picture.
fn hover_without_release(tab: BrowserTab) { tab.fire_event(css(".meadow"), "pointermove") }

test "a mouse that has let go pulls nothing, even if its release was never reported" {
  set_time_limit(2m)
  tab = open_tab("/")
  tab.set_frame_rate(10)
  expect becomes_true(10s, () => drawn_notches(tab, 2) == 2)
  tab.click("Fingers")
  head = position_of(tab, "#seed-2 .head")
  press_at(tab, head.x, head.y)
  hover_without_release(tab)
  wait(100ms)
  expect position_of(tab, "#seed-2 .head") == head
}

type Ending = released | canceled | window_left | never_reported

fn end_press(tab: BrowserTab, ending: Ending) {
  match ending {
    :released => tab.pointer_up()
    :canceled => tab.fire_event(css(".meadow"), "pointercancel")
    :window_left => {
      tab.hide()
      tab.show()
    }
    :never_reported => {}
  }
}

test "however a press ends, no tool goes on working once the button is up" {
  set_time_limit(2m)
  tab = open_tab("/")
  tab.set_frame_rate(10)
  tab.click(each("Mist", "Sunlight", "Fingers"))
  press_at(tab, 62.0, 310.0)
  beam = position_of(tab, ".sunbeam")
  end_press(tab, each(Ending.all))
  hover_without_release(tab)
  wait(500ms)
  expect tab.count(css(".cloud")) == 0
  expect position_of(tab, ".sunbeam") == beam
  expect position_of(tab, "#pebble-0 .pebble").x.is_near(62.0, 0.5)
}
