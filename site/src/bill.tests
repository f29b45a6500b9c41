import test_tabs { css }
import ./playing { swept }

with test_tabs

test "the bill adds up" {
  // Three wins leave four gaps. Four orders have every loss in one gap, and 12 have three in one.
  tab = swept("WLLLWLW")
  expect tab.texts(css(".bill dl > div")) == [
    "Toast, butter up 3", "Toast, butter down 4", "Worst streak 3",
    "a win 6", "a loss +16", "one loss too many −3", "Luckier than yours 19",
    "All possible orders 35", "Luckier than yours −19", "As bad, or worse 16",
    "Your odds 45.7%", "Threshold 5% (1 in 20)",
  ]
}

test "the stamp follows the threshold" {
  tab = swept("LWLW" + "L".repeat(8) + "W".repeat(8))
  expect tab.texts(css(".bill dd"))[7..] == ["184,756", "−184,030", "726", "0.3%", "5% (1 in 20)"]
  expect tab.texts(css(".stamp")) == ["Unusual"]
  tab.type(css(".threshold select"), "0.1% (1 in 1,000)")
  expect tab.texts(css(".stamp")) == ["Ordinary"]
    and tab.has_text(css(".bill"), "0.1% (1 in 1,000)")
}

test "a record with only one order has no recurrence to show" {
  tab = swept(each("WW", "LL"))
  expect tab.texts(css(".bill dd"))[3..] == ["1", "−0", "1", "100%", "5% (1 in 20)"]
}
