// The flourishes that mark what happens.
import test_tabs { becomes_true, css, open_tab, wait }

with test_tabs

test "a notch is marked with its number for a moment, with the sound on" {
  set_time_limit(2m)
  tab = open_tab("/")
  tab.set_frame_rate(10)
  tab.click("Sound")
  expect tab.attribute("Sound", "aria-pressed") == some("true")
  expect becomes_true(10s, () => tab.count(css(".notch")) > 0)
  expect tab.texts(css(".notch text")) == ["1"]
  wait(1300ms)
  expect tab.count(css(".notch text", text: "1")) == 0
}

test "at 4× no spring or notch bursts" {
  set_time_limit(2m)
  tab = open_tab("/")
  tab.set_frame_rate(20)
  tab.click("4×")
  for _ in 0..40 {
    wait(50ms)
    expect tab.count(css(".burst")) == 0
  }

  // At 1×, these notches would have burst.
  expect tab.texts(css(".depth")) == ["2 of 8 notches"]
}
