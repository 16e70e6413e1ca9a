import test_tabs { css, open_tab, wait }

with test_tabs

test "the page opens with four seeds among four pebbles, and the sunlit ones dry" {
  tab = open_tab("/")
  expect tab.count(css(".seed")) == 4 and tab.count(css(".pebble")) == 4
  expect tab.count(css("#seed-2 .section[stroke='rgb(105 200 235)']")) == 10
  wait(10s)
  expect tab.count(css("#seed-2 .section[stroke='rgb(255 200 95)']")) > 0
  expect tab.count(css("#seed-4 .section[stroke='rgb(255 200 95)']")) == 0
}
