import test_tabs { css }
import ./playing { swept }

with test_tabs

test "the page says what streak would have been unusual, if any" {
  // Of 252 orders, 36 have four in a row, and 6 have five.
  tab = swept("WLWLWLWLWL")
  expect tab.is_visible("With 5 wins and 5 losses, it takes a streak of 5 or more.")
  tab.type(css(".threshold select"), "1% (1 in 100)")
  expect tab.is_visible("With 5 wins and 5 losses, no streak is that rare.")
}
