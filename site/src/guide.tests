// The field notes.
import test_tabs { css, open_tab, wait }
import ./helpers/readings { chosen_tool, lens_heading, soaked_sections }

with test_tabs

test "the field notes pause the meadow, and the keys that they list work" {
  tab = open_tab("/")
  tab.click("Field notes")
  expect tab.texts(css(".shortcuts dt"))
    == ["Mist", "Sunlight", "Seeds", "Fingers", "Put back", "Next seed", "Days and nights"]
  expect tab.texts(css(".guide h3"))
    == ["The rhythm", "Putting back", "Days and nights", "Speed", "Keys"]
  wait(10s)
  expect soaked_sections(tab, 2) == 10
  tab.click("Back to the seeds")
  wait(1s)
  expect soaked_sections(tab, 2) == 0
  for (key, tool) in [("4", "Fingers"), ("3", "Seeds"), ("2", "Sunlight"), ("1", "Mist")] {
    tab.press(key)
    expect chosen_tool(tab) == [tool]
  }

  tab.press("n")
  expect lens_heading(tab) == "Seed 3"
}

test "the field notes open at their top, and the keyboard can close them" {
  tab = open_tab("/")
  tab.resize(390, 800)
  tab.click("Field notes")
  expect tab.bounding_box(css(".guide h2")).y > 0.0
  for key in ["d", "tab", "enter"] { tab.press(key) }
  expect tab.count(css(".guide")) == 0 and not tab.is_checked("Days and nights")
}
