// The verdict's words at the usual threshold. How they follow each setting is in
// verdict_by_threshold.tests and verdict_by_draws.tests.
import test_tabs { css, open_tab }
import ./playing { give_up_and_sweep, open_at }

with test_tabs

test "a common streak is called ordinary" {
  tab = open_at(:mound, "LLLWLWLWWW")
  expect tab.texts(css("h2")) == ["No sign of a curse. Losing 3 in a row is ordinary."]
  expect tab.has_text(
    css(".prompt p"),
    ", 50.0% have a losing streak at least as long. That isn't below the threshold of 5% (1 in 20).",
  )
  expect not tab.has_text(css(".prompt p"), "rare enough")
}

test "the example in README.md runs as shown" {
  tab = open_at(:mound, "W W L L L W L W L W")
  expect tab.texts(css(".prompt h2, .prompt p")) == [
    "No sign of a curse. Losing 3 in a row is ordinary.",
    "Of all the orders that your results could have fallen in, 50.0% have a losing streak at least as long. That isn't below the threshold of 5% (1 in 20).",
  ]
  bill = tab.texts(css(".bill dl > div"))
  expect bill.has("All possible orders 252") and bill.has("As bad, or worse 126")
  expect tab.is_visible("Unusual from 5")
}

test "the toast can't tell if no order would be rare enough" {
  (record, odds) = each(("L".repeat(12), "100%"), ("WWWLLLWWW", "8.3%"), ("WLLLW", "30.0%"))
  tab = open_at(:mound, record)
  expect tab.texts(css("h2")) == ["The toast can't tell."]
  expect tab.has_text(css(".prompt p"), " {odds}")
  expect tab.has_text(
    css(".prompt p"),
    "That isn't below the threshold of 5% (1 in 20). No order of these results would be rare enough.",
  )
  expect tab.texts(css(".stamp")) == ["Can't tell"]
  expect tab.texts(css(".own-line"))[2..] == [odds, "Can't tell"]
}

test "never losing, and never losing twice running, each have their own headline" {
  (record, words) = each(("WWW", "You never lost."), ("LWL", "You never lost twice running."))
  tab = open_at(:mound, record)
  expect tab.texts(css("h2")) == ["No sign of a curse. {words}"]
  expect tab.texts(css(".stamp")) == ["Ordinary"] and not tab.has_text(css("tbody"), "Can't tell")
}

test "nothing but wins, or nothing but losses, has only one order" {
  record = each("W", "WWW", "L", "LLLLLLLLLLLL")
  tab = open_at(:mound, record)
  expect tab.has_text(
    css("h2"),
    if record.contains("LL") { "The toast can't tell." } else { "No sign of a curse." },
  )
  expect tab.has_text(css(".prompt p"), "can only fall in one order")
}

test "odds too small for a percentage are given as 1 in so many" {
  // That's 11 of 184,756 orders.
  tab = open_at(:mound, "W".repeat(10) + "L".repeat(10))
  expect tab.has_text(css(".prompt p"), ", about 1 in 16,796 have")
}

test "odds below 1 in a billion are only given in full on the bill" {
  set_time_limit(120s)
  (count, words) = each((100, "fewer than 1 in a billion"), (18, "about 1 in 477,638,700"))
  tab = open_tab("/#" + "W".repeat(count) + "L".repeat(count))
  give_up_and_sweep(tab)
  expect tab.has_text(css(".prompt p"), ", {words} have")
  expect tab.texts(css(".bill dl > div")).has("As bad, or worse {count + 1}")
}
