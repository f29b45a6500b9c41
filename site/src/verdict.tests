import test_tabs { BrowserTab, css, open_tab }
import ./playing {
  choices, choose, drop_and_sweep, enter_threshold, football, give_up_and_sweep, letters_of,
  open_at, pick_threshold, ranked, way_to_mound,
}

with test_tabs

test "a common streak is called ordinary" {
  tab = open_at(:mound, "LLLWLWLWWW")
  expect tab.texts(css("h2")) == ["No sign of a curse. Losing 3 in a row is ordinary."]
  expect tab.has_text(
    css(".prompt p"),
    ", 50.0% have a losing streak at least as long. That isn't below the threshold of 5% (1 in 20).",
  )
  expect not tab.has_text(css(".prompt p"), "rare enough")
}

test "the toast can't tell if no order would be rare enough" {
  (record, odds) = each(("L".repeat(12), "100%"), ("WWWLLLWWW", "8.3%"), ("WLLLW", "30.0%"))
  tab = open_at(:mound, record)
  expect tab.texts(css("h2")) == ["The toast can't tell."]
  expect tab.has_text(css(".prompt p"), " {odds}")
  expect tab.has_text(
    css(".prompt p"),
    "That isn't below the threshold of 5% (1 in 20). No order of these results would be rare enough.",
  )
  expect tab.texts(css(".stamp")) == ["Can't tell"]
  expect tab.texts(css(".own-line"))[2..] == [odds, "Can't tell"]
}

test "a more lenient threshold can let it tell" {
  tab = open_at(:mound, "WWWLLLWWW")
  expect tab.texts(css(".bill dd"))[7..10] == ["84", "−77", "7"]
  pick_threshold(tab, "10% (1 in 10)")
  expect tab.texts(css("h2")) == ["Crumbs. Losing 3 in a row is unusual."]
}

test "odds just on the threshold aren't unusual, and just under it are" {
  level = open_at(:mound, "LL" + "W".repeat(38))
  expect level.has_text(css(".prompt p"), ", 5.0% have") and level.has_text(css("h2"), "can't tell")
  under = open_at(:mound, "LL" + "W".repeat(39))
  expect under.has_text(css(".prompt p"), ", 4.8% have") and under.has_text(css("h2"), "is unusual")
}

test "every part of the page gives the same verdict, on the threshold and just under it" {
  // Two losses are together in 2 of every `wins + 2` orders, which is 1 in 10 with 18 wins.
  (wins, word, side, tipping_point) = each(
    (18, "Can't tell", "isn't below", "no streak is that rare"),
    (19, "Unusual", "is below", "it takes a streak of 2 or more"),
  )
  tab = open_at(:mound, "LL" + "W".repeat(wins))
  pick_threshold(tab, "10% (1 in 10)")
  expect tab.has_text(css("h2"), " {word.lower_ascii()}.")
  expect tab.has_text(css(".prompt p"), "That {side} the threshold of 10% (1 in 10).")
  expect tab.texts(css(".stamp")) == [word]
  expect tab.texts(css(".own-line"))[3] == word
  expect tab.is_visible("With {wins} wins and 2 losses, {tipping_point}.")
}

test "never losing, and never losing twice running, each have their own headline" {
  (record, words) = each(("WWW", "You never lost."), ("LWL", "You never lost twice running."))
  tab = open_at(:mound, record)
  expect tab.texts(css("h2")) == ["No sign of a curse. {words}"]
  expect tab.texts(css(".stamp")) == ["Ordinary"] and not tab.has_text(css("tbody"), "Can't tell")
}

test "the verdict follows the threshold that's showing" {
  // The odds are 726 in 184,756, or 0.39%.
  tab = open_at(:mound, "LWLW" + "L".repeat(8) + "W".repeat(8))
  for threshold in ["10% (1 in 10)", "5% (1 in 20)", "1% (1 in 100)"] {
    pick_threshold(tab, threshold)
    expect tab.texts(css("h2")) == ["Crumbs. Losing 8 in a row is unusual."]
    expect tab.has_text(css(".prompt p"), "That is below the threshold of {threshold}.")
  }

  pick_threshold(tab, "0.1% (1 in 1,000)")
  expect tab.has_text(css("h2"), "is ordinary")
  expect tab.has_text(css(".prompt p"), "That isn't below the threshold of 0.1% (1 in 1,000).")
}

test "a threshold that's chosen before the toast falls is the one that's used" {
  tab = open_at(:entry, "LL" + "W".repeat(38))
  pick_threshold(tab, "10% (1 in 10)")
  drop_and_sweep(tab)
  expect tab.has_text(css("h2"), "is unusual")
}

test "nothing but wins, or nothing but losses, has only one order" {
  record = each("W", "WWW", "L", "LLLLLLLLLLLL")
  tab = open_at(:mound, record)
  expect tab.has_text(
    css("h2"),
    if record.contains("LL") { "The toast can't tell." } else { "No sign of a curse." },
  )
  expect tab.has_text(css(".prompt p"), "can only fall in one order")
}

test "odds too small for a percentage are given as 1 in so many" {
  // That's 11 of 184,756 orders.
  tab = open_at(:mound, "W".repeat(10) + "L".repeat(10))
  expect tab.has_text(css(".prompt p"), ", about 1 in 16,796 have")
}

test "odds just under 1 in 1,000 don't read as equal to that threshold" {
  // By inclusion and exclusion, 26 in a row among 23 wins and 62 losses is 1 in 1,000.48.
  set_time_limit(120s)
  tab = open_at(:mound, "L".repeat(26) + "WLL".repeat(18) + "W".repeat(5))
  pick_threshold(tab, "0.1% (1 in 1,000)")
  expect tab.has_text(css(".prompt p"), "That is below the threshold of 0.1% (1 in 1,000).")
  expect tab.has_text(css(".prompt p"), ", about 1 in 1,001 have")
}

test "odds below 1 in a billion are only given in full on the bill" {
  set_time_limit(120s)
  (count, words) = each((100, "fewer than 1 in a billion"), (18, "about 1 in 477,638,700"))
  tab = open_tab("/#" + "W".repeat(count) + "L".repeat(count))
  give_up_and_sweep(tab)
  expect tab.has_text(css(".prompt p"), ", {words} have")
  expect tab.texts(css(".bill dl > div")).has("As bad, or worse {count + 1}")
}

// The headline, then the bill's streak, orders, orders as bad and odds, and then the mound's mark.
fn findings(tab: BrowserTab, choice: Str) -> Text {
  choose(tab, choice)
  amounts = tab.texts(css(".bill > dl dd"))
  figures = [3, 4, 6, 7].map(at => amounts[at])
  (tab.texts(css("h2")) + figures + tab.texts(css(".unusual-from"))).join(" | ")
}

test "a draw between two runs of three gets a verdict for each choice" {
  tab = open_at(:mound, "WWWLLLDLLLWWW")
  expect tab.value(css(".draw-rule select")) == "ends"
  expect choices.map(choice => findings(tab, choice)) == [
    "No sign of a curse. Losing 3 in a row is ordinary. | 3 | 12,012 | 6,524 | 54.3% | Unusual from 5",
    "Crumbs. Losing 6 in a row is unusual. | 6 | 12,012 | 91 | 0.7% | Unusual from 6",
    "Crumbs. Going 7 without a win is unusual. | 7 | 12,012 | 49 | 0.4% | Unusual from 6",
  ]

  for at, choice in choices {
    choose(tab, choice)
    expect tab.has_text(css(".prompt p"), "A draw {choice}, ")
    expect tab.count(css(".own .streak")) == [3, 6, 7][at]
    expect tab.count(css(".own g:nth-child(7) > .streak")) == [0, 0, 1][at]
  }
}

test "a football season is ordinary or unusual, depending on its draws" {
  set_time_limit(120s)
  tab = open_at(:mound, football)
  orders = "3,265,124,779,316,400"
  expect choices.map(choice => findings(tab, choice)) == [
    "No sign of a curse. Losing 2 in a row is ordinary. | 2 | {orders} | 3,126,779,503,247,400 | 95.7% | Unusual from 5",
    "Crumbs. Losing 5 in a row is unusual. | 5 | {orders} | 138,541,962,719,600 | 4.2% | Unusual from 5",
    "Crumbs. Going 10 without a win is unusual. | 10 | {orders} | 12,760,912,164,000 | 0.3% | Unusual from 8",
  ]

  for at, choice in choices {
    choose(tab, choice)
    expect tab.texts(css(".bars li:last-child b"))[0].ends_with("–{[10, 10, 19][at]}")
  }
}

test "whether the toast can tell follows the choice" {
  tab = open_at(:mound, "LDLW")
  expect choices.map(choice => findings(tab, choice)) == [
    "No sign of a curse. You never lost twice running. | 1 | 12 | 12 | 100%",
    "The toast can't tell. | 2 | 12 | 8 | 66.6%",
    "The toast can't tell. | 3 | 12 | 6 | 50.0%",
  ]
}

test "nothing but draws has one order" {
  tab = open_at(:mound, "DDD")
  expect choices.map(choice => findings(tab, choice)) == [
    "No sign of a curse. You never lost. | 0 | 1 | 1 | 100%",
    "No sign of a curse. You never lost. | 0 | 1 | 1 | 100%",
    "The toast can't tell. | 3 | 1 | 1 | 100%",
  ]
  expect tab.has_text(css(".prompt p"), "can only fall in one order")
}

test "draws and losses have many orders, even if all are as bad" {
  tab = open_at(:mound, "DDDLLL")
  for at, figures in ["3 | 20 | 4 | 20.0%", "3 | 20 | 20 | 100%", "6 | 20 | 20 | 100%"] {
    expect findings(tab, choices[at]) == "The toast can't tell. | {figures}"
    expect not tab.has_text(css(".prompt p"), "can only fall in one order")
  }
}

test "a winless streak of one has its own headline" {
  expect findings(open_at(:mound, "WDW"), "adds to a streak")
    == "No sign of a curse. You never went two without a win. | 1 | 3 | 3 | 100%"
}

test "when draws add to a streak, the page speaks throughout of a winless one" {
  tab = open_at(:entry, "WWWLLLDLLLWWW")
  choose(tab, "adds to a streak")
  tab.click("Drop the toast")
  for button in way_to_mound[1..] {
    tab.click(button)
    expect tab.has_text(css(".prompt p"), "winless streak")
    expect not tab.screen().lower_ascii().contains("losing")
      and not tab.screen().contains("in a row")
  }

  expect tab.attribute(css(".bars ol"), "aria-label") == "The odds of each longest winless streak"
  expect tab.is_visible("With 6 wins, 1 draw and 6 losses, it takes a winless streak of 6 or more.")
  choose(tab, "is skipped")
  expect tab.screen().contains("losing") and tab.screen().contains("in a row")
  expect not tab.screen().contains("winless") and not tab.screen().contains("without a win")
}

test "the longest record with draws is counted under each choice, and fits a narrow phone" {
  set_time_limit(120s)
  tab = open_at(:mound, "W".repeat(67) + "D".repeat(66) + "L".repeat(67), at_once: true)
  tab.resize(320, 740)
  for at, (streak, unusual_from) in [(67, 8), (67, 10), (133, 17)] {
    found = findings(tab, choices[at])
    expect found.contains(" is unusual. | {streak} | ")
      and found.ends_with("Unusual from {unusual_from}")
    expect tab.has_text(css(".prompt p"), ", fewer than 1 in a billion have")
    expect not tab.overflows_horizontally(css("html, .bill"))
  }
}

// The headline, and the mound's mark if there is one.
fn verdict_at(tab: BrowserTab, typed: Str) -> Text {
  enter_threshold(tab, typed)
  tab.texts(css("h2, .unusual-from")).join(" | ")
}

test "a typed threshold changes the verdict, but not the toast, the tally or the counts" {
  set_time_limit(120s)
  tab = open_at(:mound, ranked)
  tab.click("Shuffle again")
  (verdict, counts) = (css(".prompt, .bars, .bill, tbody"), css(".tally, .bill .sum"))
  (at_five, counted) = (tab.texts(verdict), tab.texts(counts))
  tables = List.filled_by(12, seat => letters_of(tab, seat))
  expect counted.has("As bad, or worse 14,547,306,205,588,096") and counted[0].contains(" of 22 ")
  pick_threshold(tab, "Another…")
  expect tab.value("Your threshold") == "5" and tab.texts(verdict) == at_five

  for (typed, headline, side, stamp, unusual_from) in [
    ("15", "Crumbs. Losing 7 in a row is unusual.", "is below the threshold of 15%", "Unusual", 7),
    (
      "12.5",
      "No sign of a curse. Losing 7 in a row is ordinary.",
      "isn't below the threshold of 12.5% (1 in 8)",
      "Ordinary",
      8,
    ),
  ] {
    expect verdict_at(tab, typed) == "{headline} | Unusual from {unusual_from}"
    expect tab.has_text(
      css(".prompt p"),
      ", 12.7% have a losing streak at least as long. That {side}.",
    )
    expect tab.texts(css(".stamp")) == [stamp] and tab.texts(css(".own-line"))[3] == stamp
    expect tab.is_visible(
      "With 31 wins and 29 losses, it takes a streak of {unusual_from} or more."
    )
    expect tab.texts(counts) == counted
    expect List.filled_by(12, seat => letters_of(tab, seat)) == tables
  }
}

test "a hex is still unusual as the worst of twenty nights" {
  tab = open_at(:mound, "WWLWWWLWWLWWLLLLLLLLLLWWWLWWLWWW")
  expect verdict_at(tab, "0.25") == "Crumbs. Losing 10 in a row is unusual. | Unusual from 10"
  expect tab.has_text(css(".prompt p"), "That is below the threshold of 0.25% (1 in 400).")
}

test "a football season is only unusual at a third of 5% if its draws add to a streak" {
  set_time_limit(120s)
  tab = open_at(:mound, football)
  enter_threshold(tab, "1.67")
  for at, verdict in [
    "No sign of a curse. Losing 2 in a row is ordinary. | Unusual from 5",
    "No sign of a curse. Losing 5 in a row is ordinary. | Unusual from 6",
    "Crumbs. Going 10 without a win is unusual. | Unusual from 9",
  ] {
    choose(tab, choices[at])
    expect tab.texts(css("h2, .unusual-from")).join(" | ") == verdict
  }
}

test "odds just on a typed threshold aren't unusual" {
  set_time_limit(120s)
  tab = open_at(:mound, "LL" + "W".repeat(78))
  expect tab.texts(css(".bill dd"))[7..10] == ["3,160", "−3,081", "79"]
  expect verdict_at(tab, "2.5") == "The toast can't tell."
  expect verdict_at(tab, "2.6") == "Crumbs. Losing 2 in a row is unusual. | Unusual from 2"
}

test "odds within a tenth of the threshold have a second decimal wherever they're judged" {
  // The odds are 726 in 184,756, or 0.393%.
  tab = open_at(:mound, "LWLW" + "L".repeat(8) + "W".repeat(8))
  enter_threshold(tab, "0.35")
  expect tab.has_text(
    css(".prompt p"),
    ", 0.39% have a losing streak at least as long. That isn't below the threshold of 0.35%.",
  )
  expect tab.texts(css(".bracket strong")) == ["0.39%"]
  expect tab.texts(css(".bill dl > div")).has("Your odds 0.39%")
  expect tab.texts(css(".own-line")) == ["8 or more", "726", "0.39%", "Ordinary"]
}

test "a usual threshold gives the same findings, whether it's picked or typed" {
  tab = open_at(:mound, "LWLW" + "L".repeat(8) + "W".repeat(8))
  shown = css(".prompt, .bars, .bill, tbody")
  for (option, typed) in [
    ("10% (1 in 10)", "10"), ("5% (1 in 20)", "5.00"), ("1% (1 in 100)", "1%"),
    ("0.1% (1 in 1,000)", ",1"),
  ] {
    pick_threshold(tab, option)
    picked = tab.texts(shown)
    enter_threshold(tab, "20")
    enter_threshold(tab, typed)
    expect tab.texts(shown) == picked and tab.value(css(".threshold select")) == "another"
  }
}
