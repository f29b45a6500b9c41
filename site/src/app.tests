import test_tabs { css, open_blank_tab, open_tab }
import ./playing {
  all_toast, choose, drop_and_sweep, give_up_and_sweep, open_at, place, way_to_mound,
}

with test_tabs

test "every stage fits a phone" {
  set_time_limit(120s)
  tab = open_tab("/")
  tab.set_reduced_motion(true)
  tab.resize(360, 740)
  example: Text = each("A month of ranked", "A football season")
  for button in [example] + way_to_mound {
    tab.click(button)
    expect not tab.overflows_horizontally(css("html"))
  }
}

test "very long odds wrap on a phone" {
  set_time_limit(120s)
  tab = open_tab("/")
  tab.set_reduced_motion(true)
  tab.resize(360, 740)
  tab.type(css("#record"), "W".repeat(70) + "L".repeat(70))
  drop_and_sweep(tab)
  expect not tab.overflows_horizontally(css("html"))
}

test "a long text that's been set aside fits a phone" {
  set_time_limit(120s)
  tab = open_tab("/")
  tab.resize(360, 740)
  tab.paste(css("#record"), "WLLW".repeat(50))
  tab.click("Clear")
  expect tab.count(css(".excerpt")) == 1 and not tab.overflows_horizontally(css("html"))
}

test "a half-typed record and the threshold outlast a reload" {
  tab = open_at(:entry, "won, los")
  playing.pick_threshold(tab, "1% (1 in 100)")
  tab.reload()
  expect tab.value(css("#record")) == "won, los"
  expect tab.value(css(".threshold select")) == "strict"
  tab.type(css("#record"), "WLL")
  drop_and_sweep(tab)
  expect tab.has_text(css(".prompt p"), "the threshold of 1% (1 in 100)")
  expect tab.value(css(".threshold select")) == "strict"
}

test "a typed threshold outlasts a reload with its field showing, and a refused one doesn't" {
  (text, shown) = each(("0.25", "0.25"), (",25 %", "0.25"), ("1", "1"), ("30", "3"))
  tab = open_tab("/")
  playing.enter_threshold(tab, "3")
  playing.enter_threshold(tab, text)
  tab.reload()
  expect tab.value(css(".threshold select")) == "another" and tab.value("Your threshold") == shown
  tab.type(css("#record"), "WLL")
  drop_and_sweep(tab)
  expect tab.has_text(css(".prompt p"), "the threshold of {shown}%")

  playing.pick_threshold(tab, "10% (1 in 10)")
  tab.reload()
  expect tab.value(css(".threshold select")) == "lenient" and not tab.is_visible("Your threshold")
}

test "an entry with every field opens as it was saved, and Another… outlasts a reload untyped" {
  tab = open_blank_tab()
  tab.store(
    :tab,
    "entry",
    `{"text":"WDL","earlier":["won"],"threshold":"usual","typed_threshold":{"hundredths":25},"draw_rule":"skipped"}`,
  )
  tab.visit("/")
  expect tab.value(css("#record")) == "WDL" and tab.texts(css(".excerpt")) == ["won"]
  expect tab.value(css(".draw-rule select")) == "skipped"
  expect tab.value(css(".threshold select")) == "another" and tab.value("Your threshold") == "0.25"
  expect tab.texts(css("#threshold-advice")) == ["0.25% (1 in 400) is in use."]

  for option in ["1% (1 in 100)", "Another…"] { playing.pick_threshold(tab, option) }
  tab.reload()
  expect tab.value(css(".threshold select")) == "another" and tab.value("Your threshold") == "1"
}

test "an entry that was saved before thresholds could be typed opens at its own" {
  tab = open_blank_tab()
  tab.store(:tab, "entry", `{"text":"WDL","earlier":[],"threshold":"strict","draw_rule":"adds"}`)
  tab.visit("/")
  expect tab.value(css(".threshold select")) == "strict" and not tab.is_visible("Your threshold")
  drop_and_sweep(tab)
  expect tab.has_text(css(".prompt p"), "the threshold of 1% (1 in 100)")
}

test "the choice for draws outlasts a reload, and an entry that was saved without one has the default" {
  tab = open_blank_tab()
  tab.store(:tab, "entry", `{"text":"WDL","earlier":["won"],"threshold":"strict"}`)
  tab.visit("/")
  expect tab.value(css(".draw-rule select")) == "ends" and tab.texts(css(".excerpt")) == ["won"]
  choose(tab, "is skipped")
  tab.reload()
  expect tab.value(css(".draw-rule select")) == "skipped"
}

test "a record without draws has the same page and link, whatever was last chosen" {
  set_time_limit(120s)
  var pages = Set<List<Text>>()
  for rule in DrawRule.all {
    tab = open_tab("/#D&draws={rule.name}")
    tab.visit("/#WLLLWLW")
    give_up_and_sweep(tab)
    tab.click("Copy link")
    expect (tab.copied() else "").ends_with("/#WLLLWLW")
    pages.add(tab.texts(css(".prompt, .bars, .own .place-card, .findings")))
  }

  expect pages.size == 1
}

test "an entry that was saved with no earlier texts still opens" {
  tab = open_blank_tab()
  tab.store(:tab, "entry", `{"text":"WLL","threshold":"strict"}`)
  tab.visit("/")
  expect tab.value(css("#record")) == "WLL" and tab.value(css(".threshold select")) == "strict"
}

test "a record that a link replaces can be brought back, even after a reload" {
  tab = open_at(:tables, "won, lost")
  tab.visit(each("/#WWL", "/#top"))
  tab.reload()
  tab.click("Bring back won, lost")
  expect tab.value(css("#record")) == "won, lost"
}

test "guessing, sweeping and changing the threshold leave the toast as it fell" {
  set_time_limit(120s)
  tab = open_at(:tables, "WWWWLWLLLWLWWLLW")
  tables = all_toast(tab)
  for button in [each("I can't tell", css(place(3))), "Sweep into a mound"] {
    tab.click(button)
    expect all_toast(tab) == tables
  }

  for threshold in ["10% (1 in 10)", "0.1% (1 in 1,000)"] {
    playing.pick_threshold(tab, threshold)
    expect tab.has_text(css(".prompt p"), threshold) and all_toast(tab) == tables
  }
}

test "a run of random clicks doesn't break the page" {
  set_time_limit(120s)
  open_tab(each("/#WLLWLLLW", "/#WLDLWDLLW&draws=adds")).run_random_steps(60)
}
