import test_tabs { css, open_tab, wait }
import ./helpers { dry_sections, soaked_sections }

with test_tabs

test "the page opens with four seeds among four pebbles, and the sunlit ones dry" {
  tab = open_tab("/")
  expect tab.count(css(".seed")) == 4 and tab.count(css(".pebble")) == 4
  expect soaked_sections(tab, 2) == 10
  wait(10s)
  expect dry_sections(tab, 2) > 0 and dry_sections(tab, 4) == 0
}
