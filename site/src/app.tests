import test_tabs { becomes_true, css, open_tab, wait }
import ./helpers { dry_sections, soaked_sections }

with test_tabs

test "the page opens with four seeds among four pebbles, and the sunlit ones dry" {
  tab = open_tab("/")
  expect tab.count(css(".seed")) == 4 and tab.count(css(".pebble")) == 4
  expect soaked_sections(tab, 2) == 10
  wait(10s)
  expect dry_sections(tab, 2) > 0 and dry_sections(tab, 4) == 0
}

test "a notch is marked with its number for a moment, with the sound on" {
  tab = open_tab("/")
  tab.click("Sound")
  expect tab.attribute("Sound", "aria-pressed") == some("true")
  expect becomes_true(10s, () => tab.count(css(".notch")) > 0)
  expect tab.texts(css(".notch text")) == ["1"]
  wait(1300ms)
  expect tab.count(css(".notch text", text: "1")) == 0
}
