import test_tabs { becomes_true, css, open_tab, wait }
import ./helpers/gestures { click_at, mist_until_sprouted }
import ./helpers/readings {
  chosen_tool, drawn_notches, dry_sections, hint, lens_heading, position_of, soaked_sections, tally,
}

with test_tabs

test "the page opens with four seeds among four pebbles, and the sunlit ones dry" {
  set_time_limit(2m)
  tab = open_tab("/")
  expect tab.count(css(".seed")) == 4 and tab.count(css(".meadow .pebble")) == 4
  expect soaked_sections(tab, 2) == 10
  tab.set_frame_rate(10)
  wait(10s)
  expect dry_sections(tab, 2) > 0 and dry_sections(tab, 4) == 0
}

test "a notch is marked with its number for a moment, with the sound on" {
  set_time_limit(2m)
  tab = open_tab("/")
  tab.set_frame_rate(10)
  tab.click("Sound")
  expect tab.attribute("Sound", "aria-pressed") == some("true")
  expect becomes_true(10s, () => tab.count(css(".notch")) > 0)
  expect tab.texts(css(".notch text")) == ["1"]
  wait(1300ms)
  expect tab.count(css(".notch text", text: "1")) == 0
}

test "the tally counts the seeds that the picture shows loose, buried and in the nest" {
  set_time_limit(2m)
  tab = open_tab("/")
  tab.set_frame_rate(10)
  expect tab.texts(css(".tally dt")) == ["Loose", "Buried", "Sprouted", "Lost to ants"]
  expect tally(tab) == ["4", "0", "0", "0"]
  wait(10s)
  expect [1, 2, 3, 4].count(seed => drawn_notches(tab, seed) > 0) == 1
  expect tally(tab) == ["3", "1", "0", "0"]
  expect becomes_true(60s, () => tab.count(css(".stored")) == 1)
  expect tally(tab) == ["2", "1", "0", "1"] and tab.count(css(".seed")) == 3
}

test "misting a sunlit seed again and again sows it, and then it sprouts" {
  set_time_limit(2m)
  tab = open_tab("/")
  tab.set_frame_rate(10)
  expect hint(tab).starts_with("Sunlight winds a bristle up")
  mist_until_sprouted(tab)
  expect tab.count(css(".plant")) == 1 and tally(tab)[2] == "1"
  expect not hint(tab).starts_with("Sunlight winds a bristle up")
}

test "a puff of mist makes an ant let go, as the hint says" {
  set_time_limit(2m)
  tab = open_tab("/")
  tab.set_frame_rate(10)
  click_at(tab, 100.0, 100.0)
  expect becomes_true(40s, () => hint(tab).starts_with("An ant is making off"))
  ant = position_of(tab, ".ant")
  click_at(tab, ant.x, ant.y)
  wait(200ms)
  expect not hint(tab).starts_with("An ant is making off")
  expect becomes_true(5s, () => tab.count(css(".ant")) == 0)
  expect tally(tab)[3] == "0"
}

test "starting over asks first, and then scatters a fresh handful" {
  tab = open_tab("/")
  tab.click("Seeds")
  click_at(tab, 300.0, 100.0)
  tab.click("Start over")
  tab.click("Cancel")
  expect tab.count(css(".seed")) == 5
  tab.click("Start over")
  tab.click("Clear the ground")
  expect tally(tab) == ["4", "0", "0", "0"] and lens_heading(tab) == "Seed 2"
}

test "the field notes pause the meadow, and the keys that they list work" {
  tab = open_tab("/")
  tab.click("Field notes")
  expect tab.texts(css(".shortcuts dt"))
    == ["Mist", "Sunlight", "Seeds", "Fingers", "Put back", "Next seed", "Days and nights"]
  expect tab.texts(css(".guide h3"))
    == ["The rhythm", "Putting back", "Days and nights", "Speed", "Keys"]
  wait(10s)
  expect soaked_sections(tab, 2) == 10
  tab.click("Back to the seeds")
  wait(1s)
  expect soaked_sections(tab, 2) == 0
  for (key, tool) in [("4", "Fingers"), ("3", "Seeds"), ("2", "Sunlight"), ("1", "Mist")] {
    tab.press(key)
    expect chosen_tool(tab) == [tool]
  }

  tab.press("n")
  expect lens_heading(tab) == "Seed 3"
}

test "the field notes open at their top, and the keyboard can close them" {
  tab = open_tab("/")
  tab.resize(390, 800)
  tab.click("Field notes")
  expect tab.bounding_box(css(".guide h2")).y > 0.0
  for key in ["d", "tab", "enter"] { tab.press(key) }
  expect tab.count(css(".guide")) == 0 and not tab.is_checked("Days and nights")
}

test "random clicks and keys break nothing" {
  set_time_limit(3m)
  open_tab("/").run_random_steps(40)
}

test "the welcome is about the sprayer, so it goes when another tool is chosen" {
  tab = open_tab("/")
  tab.click("Mist")
  expect hint(tab).ends_with("Press and hold on a seed to mist it.")
  tab.click("Fingers")
  expect hint(tab).starts_with("A loose seed hops")
}
