import test_tabs { BrowserTab, becomes_true, css, open_tab, wait }
import ./helpers { aim_at, click_at, drawn_notches, position_of, press_at }

with test_tabs

fn heading(tab: BrowserTab) -> Text { tab.texts(css(".lens h2")).join("") }

test "the lens goes round the seeds, and to the one that's pressed" {
  tab = open_tab("/")
  tab.set_frame_rate(10)
  wait(2s)
  for id in [2, 3, 4, 1] {
    expect heading(tab) == "Seed {id}"
    tab.click("Next seed")
  }

  head = position_of(tab, "#seed-4 .head")
  click_at(tab, head.x + 20.0, head.y)
  expect heading(tab) == "Seed 4"
  click_at(tab, 300.0, 20.0)
  expect heading(tab) == "Seed 4"
  expect position_of(tab, ".watched").distance_to(position_of(tab, "#seed-4 .head")) < 25.0
}

test "a falling seed reads as soaked, slack and loose" {
  tab = open_tab("/")
  expect tab.count(css(".moistures [aria-label$=': 100%']")) == 10
  expect tab.texts(css(".tail, .twist, .depth"))
    == ["Tail swinging free", "0° of 400°", "0 of 8 notches"]
}

test "each moisture bar agrees with the color of its section" {
  tab = open_tab("/")
  tab.set_frame_rate(10)
  wait(3s)
  var percents = Set<Int>()
  for i in 1..=10 {
    label = tab.attribute(css(".moistures span:nth-child({i})"), "aria-label") else ""
    percent = label["Section {i}: ".size..label.size - 1].to_int() else panic("no percentage")
    stroke = tab.attribute(css("#seed-2 .section:nth-of-type({i})"), "stroke")
    expect stroke == "rgb({255 - percent * 3 / 2} 200 {95 + percent * 7 / 5})"
    percents.add(percent)
  }

  expect percents.size > 3
}

test "the depth agrees with the picture as a seed drills, and as it's pulled out" {
  set_time_limit(2m)
  tab = open_tab("/")
  tab.set_frame_rate(10)
  expect becomes_true(10s, () => tab.texts(css(".depth")) == ["2 of 8 notches"])
  expect drawn_notches(tab, 2) == 2 and tab.count(css(".pips .reached")) == 2
  expect tab.texts(css(".twist"))[0].ends_with("° of 260°")

  tab.click("Fingers")
  head = position_of(tab, "#seed-2 .head")
  press_at(tab, head.x, head.y)
  aim_at(tab, head.x, head.y - 28.0)
  wait(100ms)
  expect tab.texts(css(".depth")) == ["1 of 8 notches"] and drawn_notches(tab, 2) == 1
  aim_at(tab, head.x, 40.0)
  wait(1s)
  expect tab.texts(css(".depth")) == ["0 of 8 notches"]
  expect position_of(tab, "#seed-2 .head").y < 50.0
}
