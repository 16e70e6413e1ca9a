// The flourishes that mark what happens.
import test_tabs { becomes_true, css, open_tab, wait }
import ./helpers/gestures { aim_at }
import ./helpers/readings { drawn_notches, lens_heading }

with test_tabs

test "a notch is marked with its number for a moment, with the sound on" {
  set_time_limit(2m)
  tab = open_tab("/")
  tab.set_frame_rate(10)
  tab.click("Sound")
  expect tab.attribute("Sound", "aria-pressed") == some("true")
  expect becomes_true(10s, () => tab.count(css(".notch")) > 0)
  expect tab.texts(css(".notch text")) == ["1"]
  wait(1300ms)
  expect tab.count(css(".notch text", text: "1")) == 0
}

test "at 4× no spring or notch bursts" {
  set_time_limit(2m)
  tab = open_tab("/")
  tab.set_frame_rate(20)
  tab.click("4×")
  for _ in 0..40 {
    wait(50ms)
    expect tab.count(css(".burst")) == 0
  }

  // At 1×, these notches would have burst.
  expect tab.texts(css(".depth")) == ["2 of 8 notches"]
}

test "at 4× no notch is marked with its number, but the eighth says that it's sown" {
  set_time_limit(3m)
  tab = open_tab("/")
  tab.set_frame_rate(10)
  tab.click("4×")
  aim_at(tab, 500.0, 290.0)
  var marks = Set<Text>()

  // The meadow has six seconds of sun and then four of mist, and a mark lasts for over a step.
  for step in 0..80 {
    if tab.count(css(".plant")) > 0 { break }
    if step % 10 == 6 { tab.pointer_down() }
    wait(250ms)
    if step % 10 == 9 { tab.pointer_up() }
    for mark in tab.texts(css(".notch text")) { marks.add(mark) }
    if lens_heading(tab) == "Seed 2" { expect marks.has("Sown!") == (drawn_notches(tab, 2) == 8) }
  }

  expect tab.count(css(".plant")) == 1 and marks == Set.of(["Sown!"])
}
