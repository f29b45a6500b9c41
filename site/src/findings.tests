import test_tabs { BrowserTab, css, open_tab }
import ./playing {
  all_toast, choices, choose, expect_tally_out_of, give_up_and_sweep, open_at, pick_threshold,
  worst_positions,
}

with test_tabs

test "the page says what streak would have been unusual, if any" {
  // Of 252 orders, 36 have four in a row, and 6 have five.
  tab = open_at(:mound, "WLWLWLWLWL")
  expect tab.is_visible("With 5 wins and 5 losses, it takes a streak of 5 or more.")
  pick_threshold(tab, "1% (1 in 100)")
  expect tab.is_visible("With 5 wins and 5 losses, no streak is that rare.")
}

test "the notes speak of games without a win just when draws add to a streak" {
  of_losses = "losses bunch together, and not whether you lose too often"
  (choice, kind, what_is_tested) = each(
    ("ends a streak", "streak", of_losses),
    ("is skipped", "streak", of_losses),
    (
      "adds to a streak",
      "winless streak",
      "games without a win bunch together, and not whether you win too seldom",
    ),
  )
  tab = open_at(:mound, "WLDLLDWW")
  choose(tab, choice)
  expect tab.is_visible("With 3 wins, 2 draws and 3 losses, no {kind} is that rare.")
  expect tab.has_text(css(".notes"), "This tests whether your {what_is_tested}.")
}

test "the small print warns against trying each choice, if there is one" {
  (record, is_warned) = each(("LDLW", true), ("LLW", false))
  expect open_at(:mound, record)
      .has_text(css(".notes"), "Trying each choice until one says unusual")
    == is_warned
}

test "the small print gives the cure for a worst night" {
  expect open_at(:mound, "LLW").has_text(
    css(".notes"),
    "rarer than it is. If it was the worst of several nights, divide the threshold by their number.",
  )
}

test "the tally counts every copy so far, and never the player's own table" {
  tab = open_at(:mound, "WWWWLWLLLWLWWLLW")
  var as_bad = 0
  for copies in [11, 22, 33] {
    as_bad += all_toast(tab).count(letters => letters.contains("LLL")) - 1
    expect tab.texts(css(".tally strong")) == ["{as_bad} of {copies}"]
    tab.click("Shuffle again")
  }
}

test "the tally counts the deals before the sweep, and those that the keyboard asks for" {
  tab = open_tab("/#WLLWLLLW")
  for _ in 0..2 {
    for button in ["I can't tell", "Guess again"] { tab.click(button) }
  }

  give_up_and_sweep(tab)
  expect_tally_out_of(tab, 33)
  tab.focus("Shuffle again")
  for (key, copies) in [("enter", 44), ("space", 55)] {
    tab.press(key)
    expect_tally_out_of(tab, copies)
    expect tab.is_focused("Shuffle again")
  }
}

test "the tally is recounted under each choice, over every copy so far" {
  set_time_limit(120s)
  record = "WLDLLWDWLDWW"
  tab = open_at(:mound, record)
  var dealt = all_toast(tab)

  // Each deal is made under a different choice, and has the player's own table once.
  for done, dealt_under in choices {
    choose(tab, dealt_under)
    tab.click("Shuffle again")
    dealt.append(all_toast(tab))
    deals = done + 2
    for choice in choices {
      choose(tab, choice)
      own = worst_positions(record, choice).size
      as_bad = dealt.count(letters => worst_positions(letters, choice).size >= own) - deals
      expect tab.texts(css(".tally strong")) == ["{as_bad} of {11 * deals}"]
    }
  }
}

// Where each table is in the room, however far the page has scrolled.
fn spots_in(tab: BrowserTab) -> List<(F64, F64)> {
  room = tab.bounding_box(css(".room"))
  tab.bounding_boxes(css(".place")).map(box => ((box.x - room.x).round(), (box.y - room.y).round()))
}

test "changing the choice moves the tables but not their toast, and changing it back restores all" {
  set_time_limit(120s)
  tab = open_at(:mound, "DDDLLL")
  for _ in 0..2 { tab.click("Shuffle again") }
  (tables, screen, spots) = (all_toast(tab), tab.screen(), spots_in(tab))
  expect tab.has_text(css(".tally strong"), " of 33")
    and tab.texts(css(".tick b")) == ["1", "2", "3"]
  choose(tab, "adds to a streak")
  expect tab.texts(css(".tally strong")) == ["33 of 33"] and all_toast(tab) == tables
  expect tab.texts(css(".tick")) == ["6 100%"]
  column = tab.bounding_box(css(".bars li"))
  for box in tab.bounding_boxes(css(".place")) {
    expect column.x < box.x and box.x + box.width < column.x + column.width
  }

  choose(tab, "ends a streak")
  expect tab.screen() == screen and spots_in(tab) == spots
}
