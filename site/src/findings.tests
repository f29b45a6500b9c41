import test_tabs { css }
import ./playing { all_toast, swept }

with test_tabs

test "the page says what streak would have been unusual, if any" {
  // Of 252 orders, 36 have four in a row, and 6 have five.
  tab = swept("WLWLWLWLWL")
  expect tab.is_visible("With 5 wins and 5 losses, it takes a streak of 5 or more.")
  tab.type(css(".threshold select"), "1% (1 in 100)")
  expect tab.is_visible("With 5 wins and 5 losses, no streak is that rare.")
}

test "the tally counts every copy so far, and never the player's own table" {
  tab = swept("WWWWLWLLLWLWWLLW")
  var as_bad = 0
  for copies in [11, 22, 33] {
    as_bad += all_toast(tab).count(letters => letters.contains("LLL")) - 1
    expect tab.texts(css(".tally strong")) == ["{as_bad} of {copies}"]
    tab.click("Shuffle again")
  }
}
