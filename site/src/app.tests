import test_tabs { becomes_true, css, open_tab, wait }
import ./helpers/gestures { click_at }
import ./helpers/readings { drawn_notches, dry_sections, lens_heading, soaked_sections, tally }

with test_tabs

test "the page opens with four seeds among four pebbles, and the sunlit ones dry" {
  set_time_limit(2m)
  tab = open_tab("/")
  expect tab.count(css(".seed")) == 4 and tab.count(css(".meadow .pebble")) == 4
  expect soaked_sections(tab, 2) == 10
  tab.set_frame_rate(10)
  wait(10s)
  expect dry_sections(tab, 2) > 0 and dry_sections(tab, 4) == 0
}

test "the tally counts the seeds that the picture shows loose, buried and in the nest" {
  set_time_limit(2m)
  tab = open_tab("/")
  tab.set_frame_rate(10)
  expect tab.texts(css(".tally dt")) == ["Loose", "Buried", "Sprouted", "Lost to ants"]
  expect tally(tab) == ["4", "0", "0", "0"]
  wait(10s)
  expect [1, 2, 3, 4].count(seed => drawn_notches(tab, seed) > 0) == 1
  expect tally(tab) == ["3", "1", "0", "0"]
  expect becomes_true(60s, () => tab.count(css(".stored")) == 1)
  expect tally(tab) == ["2", "1", "0", "1"] and tab.count(css(".seed")) == 3
}

test "starting over asks first, and then scatters a fresh handful" {
  tab = open_tab("/")
  tab.click("Seeds")
  click_at(tab, 300.0, 100.0)
  tab.click("Start over")
  tab.click("Cancel")
  expect tab.count(css(".seed")) == 5
  tab.click("Start over")
  tab.click("Clear the ground")
  expect tally(tab) == ["4", "0", "0", "0"] and lens_heading(tab) == "Seed 2"
}

test "random clicks and keys break nothing" {
  set_time_limit(3m)
  open_tab("/").run_random_steps(40)
}
