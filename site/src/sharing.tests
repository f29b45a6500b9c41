import test_tabs { css, open_tab }
import ./playing {
  all_toast, choose, drop_and_sweep, enter_threshold, football, give_up_and_sweep, open_at,
  way_to_mound,
}

with test_tabs

test "a copied link takes a friend straight to the guess, and leaves the address" {
  tab = open_at(:tables, "won, lost, LLWWL")
  tab.click("Copy link")
  expect (tab.copied() else "").ends_with("/#WLLLWWL")
  friend = open_tab("/#WLLLWWL", browser: "friend")
  expect friend.is_visible("Which table is yours?") and all_toast(friend).has("WLLLWWL")
  expect friend.address() == "/"
}

test "a link doesn't carry a typed threshold" {
  tab = open_at(:mound, "WLLW")
  enter_threshold(tab, "0.25")
  tab.click("Copy link")
  expect (tab.copied() else "").ends_with("/#WLLW")
  new_tab = open_tab("/#WLLW")
  give_up_and_sweep(new_tab)
  expect new_tab.has_text(css(".prompt p"), "the threshold of 5% (1 in 20).")
}

test "a link holds all of the longest record" {
  set_time_limit(120s)
  record = "WLLWL".repeat(40)
  tab = open_tab("/#{record}")
  tab.click("Copy link")
  expect (tab.copied() else "").ends_with("/#{record}")
}

test "a link that's opened in the middle of a test starts a new one" {
  tab = open_at(:mound, "WLLLWWL")
  tab.visit("/#WW")
  expect tab.has_text(css(".prompt p"), "your 2 wins and 0 losses")
}

test "a damaged link opens in the field, with its mistake named" {
  tab = open_tab("/#WLX")
  expect tab.value(css("#record")) == "WLX" and tab.has_text(css("#advice"), "Can't read")
  expect tab.texts(css("#advice samp")) == ["WLX"] and tab.texts(css("#advice mark")) == ["X"]
}

test "a link carries the choice, which the new tab keeps, but doesn't use without draws" {
  set_time_limit(120s)
  tab = open_at(:mound, football)
  choose(tab, "adds to a streak")
  tab.click("Copy link")
  expect (tab.copied() else "").ends_with("/#{football}&draws=adds")

  friend = open_tab("/#{football}&draws=adds", browser: "friend")
  expect friend.is_visible("Which table is yours?") and friend.address() == "/"
  give_up_and_sweep(friend)
  expect friend.texts(css("h2")) == ["Crumbs. Going 10 without a win is unusual."]
  friend.click("Edit record")
  friend.reload()
  expect friend.value(css("#record")) == football
    and friend.value(css(".draw-rule select")) == "adds"

  for button in ["A month of ranked"] + way_to_mound {
    friend.click(button)
    expect friend.count(css(".draw-rule")) == 0
  }

  expect friend.texts(css("h2")) == ["No sign of a curse. Losing 7 in a row is ordinary."]
  expect friend.texts(css(".bracket strong")) == ["12.7%"]
}

test "a link with draws sets the choice, to the default if it has none, and others leave it alone" {
  (link, record, rule) = each(
    ("WLLW", "WLLW", "adds"),
    ("WLLW&draws=skipped", "WLLW", "adds"),
    ("LDLW", "LDLW", "ends"),
    ("LDLW&draws=skipped", "LDLW", "skipped"),
  )
  tab = open_tab("/#WDL&draws=adds")
  tab.visit("/#{link}")
  expect all_toast(tab).has(record)
  for button in ["Edit record", "+ Draw"] { tab.click(button) }
  expect tab.value(css(".draw-rule select")) == rule
}

test "a link with an unknown choice is refused, and isn't opened with another" {
  tab = open_tab("/#LDLW&draws=ad")
  expect tab.value(css("#record")) == "LDLW&draws=ad" and tab.texts(css("#advice mark")) == ["&"]
}

test "a damaged link keeps its choice, for when its record is put right" {
  set_time_limit(120s)
  tab = open_tab("/#X{football}&draws=adds")
  expect tab.texts(css("#advice mark")) == ["X"] and tab.is_disabled("Drop the toast")
  tab.type(css("#record"), football)
  expect tab.value(css(".draw-rule select")) == "adds"
  drop_and_sweep(tab)
  expect tab.texts(css("h2")) == ["Crumbs. Going 10 without a win is unusual."]
  expect tab.texts(css(".bracket strong")) == ["0.3%"]
}

test "a damaged link with no known choice leaves the tab's alone, as a record without draws does" {
  tab = open_tab("/#D&draws=skipped")
  tab.visit(each("/#XLDLW", "/#LDLW&draws=nope", "/#WLLW&draws=adds"))
  tab.reload()
  tab.type(css("#record"), "LDLW")
  expect tab.value(css(".draw-rule select")) == "skipped"
}
