// How the verdict follows the choice for draws.
import test_tabs { BrowserTab, css }
import ./playing { choices, choose, football, open_at, way_to_mound }

with test_tabs

// The headline, then the bill's streak, orders, orders as bad and odds, and then the mound's mark.
fn findings(tab: BrowserTab, choice: Str) -> Text {
  choose(tab, choice)
  amounts = tab.texts(css(".bill > dl dd"))
  figures = [3, 4, 6, 7].map(at => amounts[at])
  (tab.texts(css("h2")) + figures + tab.texts(css(".unusual-from"))).join(" | ")
}

test "a draw between two runs of three gets a verdict for each choice" {
  tab = open_at(:mound, "WWWLLLDLLLWWW")
  expect tab.value(css(".draw-rule select")) == "ends"
  expect choices.map(choice => findings(tab, choice)) == [
    "No sign of a curse. Losing 3 in a row is ordinary. | 3 | 12,012 | 6,524 | 54.3% | Unusual from 5",
    "Crumbs. Losing 6 in a row is unusual. | 6 | 12,012 | 91 | 0.7% | Unusual from 6",
    "Crumbs. Going 7 without a win is unusual. | 7 | 12,012 | 49 | 0.4% | Unusual from 6",
  ]

  for at, choice in choices {
    choose(tab, choice)
    expect tab.has_text(css(".prompt p"), "A draw {choice}, ")
    expect tab.count(css(".own .streak")) == [3, 6, 7][at]
    expect tab.count(css(".own g:nth-child(7) > .streak")) == [0, 0, 1][at]
  }
}

test "a football season is ordinary or unusual, depending on its draws" {
  set_time_limit(120s)
  tab = open_at(:mound, football)
  orders = "3,265,124,779,316,400"
  expect choices.map(choice => findings(tab, choice)) == [
    "No sign of a curse. Losing 2 in a row is ordinary. | 2 | {orders} | 3,126,779,503,247,400 | 95.7% | Unusual from 5",
    "Crumbs. Losing 5 in a row is unusual. | 5 | {orders} | 138,541,962,719,600 | 4.2% | Unusual from 5",
    "Crumbs. Going 10 without a win is unusual. | 10 | {orders} | 12,760,912,164,000 | 0.3% | Unusual from 8",
  ]

  for at, choice in choices {
    choose(tab, choice)
    expect tab.texts(css(".bars li:last-child b"))[0].ends_with("–{[10, 10, 19][at]}")
  }
}

test "whether the toast can tell follows the choice" {
  tab = open_at(:mound, "LDLW")
  expect choices.map(choice => findings(tab, choice)) == [
    "No sign of a curse. You never lost twice running. | 1 | 12 | 12 | 100%",
    "The toast can't tell. | 2 | 12 | 8 | 66.6%",
    "The toast can't tell. | 3 | 12 | 6 | 50.0%",
  ]
}

test "the odds follow the choice, even if the toast can't tell under any" {
  tab = open_at(:mound, "WLDLLDWW")
  expect choices.map(choice => findings(tab, choice)) == [
    "The toast can't tell. | 2 | 560 | 360 | 64.2%",
    "The toast can't tell. | 3 | 560 | 112 | 20.0%",
    "The toast can't tell. | 5 | 560 | 40 | 7.1%",
  ]
}

test "nothing but draws has one order" {
  tab = open_at(:mound, "DDD")
  expect choices.map(choice => findings(tab, choice)) == [
    "No sign of a curse. You never lost. | 0 | 1 | 1 | 100%",
    "No sign of a curse. You never lost. | 0 | 1 | 1 | 100%",
    "The toast can't tell. | 3 | 1 | 1 | 100%",
  ]
  expect tab.has_text(css(".prompt p"), "can only fall in one order")
}

test "draws and losses have many orders, even if all are as bad" {
  tab = open_at(:mound, "DDDLLL")
  for at, figures in ["3 | 20 | 4 | 20.0%", "3 | 20 | 20 | 100%", "6 | 20 | 20 | 100%"] {
    expect findings(tab, choices[at]) == "The toast can't tell. | {figures}"
    expect not tab.has_text(css(".prompt p"), "can only fall in one order")
  }
}

test "a winless streak of one has its own headline" {
  expect findings(open_at(:mound, "WDW"), "adds to a streak")
    == "No sign of a curse. You never went two without a win. | 1 | 3 | 3 | 100%"
}

test "when draws add to a streak, the page speaks throughout of a winless one" {
  tab = open_at(:entry, "WWWLLLDLLLWWW")
  choose(tab, "adds to a streak")
  tab.click("Drop the toast")
  for button in way_to_mound[1..] {
    tab.click(button)
    expect tab.has_text(css(".prompt p"), "winless streak")
    expect not tab.screen().lower_ascii().contains("losing")
      and not tab.screen().contains("in a row")
  }

  expect tab.attribute(css(".bars ol"), "aria-label") == "The odds of each longest winless streak"
  expect tab.is_visible("With 6 wins, 1 draw and 6 losses, it takes a winless streak of 6 or more.")
  choose(tab, "is skipped")
  expect tab.screen().contains("losing") and tab.screen().contains("in a row")
  expect not tab.screen().contains("winless") and not tab.screen().contains("without a win")
}

test "the longest record with draws is counted under each choice, and fits a narrow phone" {
  set_time_limit(120s)
  tab = open_at(:mound, "W".repeat(67) + "D".repeat(66) + "L".repeat(67), at_once: true)
  tab.resize(320, 740)
  for at, (streak, unusual_from) in [(67, 8), (67, 10), (133, 17)] {
    found = findings(tab, choices[at])
    expect found.contains(" is unusual. | {streak} | ")
      and found.ends_with("Unusual from {unusual_from}")
    expect tab.has_text(css(".prompt p"), ", fewer than 1 in a billion have")
    expect not tab.overflows_horizontally(css("html, .bill"))
  }
}
