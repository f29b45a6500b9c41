import test_tabs { css, open_tab }
import ./playing { all_toast, drop_toast }

with test_tabs

test "a copied link takes a friend straight to the guess, and leaves the address" {
  tab = drop_toast("won, lost, LLWWL")
  tab.click("Copy link")
  expect (tab.copied() else "").ends_with("/#WLLLWWL")
  friend = open_tab("/#WLLLWWL", browser: "friend")
  expect friend.is_visible("Which table is yours?") and all_toast(friend).has("WLLLWWL")
  expect friend.address() == "/"
}

test "a link holds all of the longest record" {
  set_time_limit(120s)
  record = "WLLWL".repeat(40)
  tab = open_tab("/#{record}")
  tab.click("Copy link")
  expect (tab.copied() else "").ends_with("/#{record}")
}

test "a link that's opened in the middle of a test starts a new one" {
  tab = drop_toast("WLLLWWL")
  tab.click("I can't tell")
  tab.click("Sweep into a mound")
  tab.visit("/#WW")
  expect tab.has_text(css(".prompt p"), "your 2 wins and 0 losses")
}

test "a damaged link opens in the field, with its mistake named" {
  tab = open_tab("/#WLX")
  expect tab.value(css("#record")) == "WLX" and tab.has_text(css("#advice"), "Can't read")
  expect tab.texts(css("#advice samp")) == ["WLX"] and tab.texts(css("#advice mark")) == ["X"]
}
