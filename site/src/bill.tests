import test_tabs { css }
import ./playing { choose, open_at, pick_threshold }

with test_tabs

test "the bill adds up" {
  // Three wins leave four gaps. Four orders have every loss in one gap, and 12 have three in one.
  tab = open_at(:mound, "WLLLWLW")
  expect tab.texts(css(".bill h4"))
    == ["Orders with no losing streak of 3 before their last slice:"]
  expect tab.texts(css(".bill dl > div")) == [
    "Toast, butter up 3",
    "Toast, butter down 4",
    "Worst streak 3",
    "Those that end in a win 6",
    "Plus those that end in a loss +16",
    "Minus those where that loss makes a streak of 3, as they're no luckier −3",
    "Luckier than yours 19",
    "All possible orders 35",
    "Luckier than yours −19",
    "As bad, or worse 16",
    "Your odds 45.7%",
    "Threshold 5% (1 in 20)",
  ]
}

test "the bill lists the draws, and has a line for the orders that end in one" {
  // Of the ten orders of DDLLL, three have LLL, and of those of DDDLL, one ends in LL.
  tab = open_at(:mound, "DDDLLL")
  expect tab.texts(css(".bill dl > div")) == [
    "Toast, butter up 0",
    "Toast, on edge 3",
    "Toast, butter down 3",
    "Worst streak 3",
    "Those that end in a win 0",
    "Plus those that end in a draw +7",
    "Plus those that end in a loss +10",
    "Minus those where that loss makes a streak of 3, as they're no luckier −1",
    "Luckier than yours 16",
    "All possible orders 20",
    "Luckier than yours −16",
    "As bad, or worse 4",
    "Your odds 20.0%",
    "Threshold 5% (1 in 20)",
  ]
}

test "the recurrence's lines follow the choice" {
  // Of the twelve orders, WLDL, WDLL and DWLL are spoiled if draws are skipped, and WLLD, WLDL and
  // WDLL if they add. The three that end in a win are already as bad.
  (choice, heading, then_draw, spoiler, streak, luckier) = each(
    ("is skipped", "losing", 1, "loss", 2, 4),
    ("adds to a streak", "winless", 3, "draw or loss", 3, 6),
  )
  tab = open_at(:mound, "LDLW")
  choose(tab, choice)
  expect tab.texts(css(".bill h4"))
    == ["Orders with no {heading} streak of {streak} before their last slice:"]
  expect tab.texts(css(".recurrence dl > div")) == [
    "Those that end in a win 0",
    "Plus those that end in a draw +{then_draw}",
    "Plus those that end in a loss +6",
    "Minus those where that {spoiler} makes a streak of {streak}, as they're no luckier −3",
    "Luckier than yours {luckier}",
  ]
}

test "the stamp follows the threshold" {
  tab = open_at(:mound, "LWLW" + "L".repeat(8) + "W".repeat(8))
  expect tab.texts(css(".bill dd"))[7..] == ["184,756", "−184,030", "726", "0.3%", "5% (1 in 20)"]
  expect tab.texts(css(".stamp")) == ["Unusual"]
  pick_threshold(tab, "0.1% (1 in 1,000)")
  expect tab.texts(css(".stamp")) == ["Ordinary"]
    and tab.has_text(css(".bill"), "0.1% (1 in 1,000)")
}

test "a record with only one order has no recurrence to show" {
  tab = open_at(:mound, each("WW", "LL"))
  expect tab.texts(css(".bill dd"))[3..] == ["1", "−0", "1", "100%", "5% (1 in 20)"]
}

test "the longest record is counted to the last digit" {
  // These were worked out separately, by inclusion and exclusion.
  set_time_limit(120s)
  tab = open_at(:mound, "L".repeat(9) + "WL".repeat(91) + "W".repeat(9))
  amounts = tab.texts(css(".bill dd"))
  expect amounts[7]
    == "90,548,514,656,103,281,165,404,177,077,484,163,874,504,589,675,413,336,841,320"
  expect amounts[9]
    == "14,061,382,146,783,910,444,612,185,117,794,870,762,152,653,573,485,270,798,760"
  expect amounts[10] == "15.5%"
}

test "a long count wraps only after a comma, on the bill and in the table of odds" {
  set_time_limit(120s)
  tab = open_at(:mound, "WWWWLLLL".repeat(25), at_once: true)
  for (width, cell) in [(320, ".recurrence .sum dd"), (600, "td:nth-child(2):has(.own-line)")] {
    tab.resize(width, 740)
    groups = tab.texts(css("{cell} .group"))
    expect groups == tab.texts(css(cell)).join("").split_inclusive(',').map(group => copy group)
    expect not tab.overflows_horizontally(css("html, .bill, {cell}"))

    // The count takes several lines, and a group that was split would be two lines tall.
    boxes = tab.bounding_boxes(css("{cell} .group"))
    expect boxes.any(box => box.y > boxes[0].y) and boxes.all(box => box.height < 25.0)
  }
}
