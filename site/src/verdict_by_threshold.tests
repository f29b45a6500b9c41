// How the verdict follows the threshold, whether that's picked or typed.
import test_tabs { BrowserTab, css }
import ./playing {
  choices, choose, drop_and_sweep, enter_threshold, football, letters_of, open_at, pick_threshold,
  ranked,
}

with test_tabs

// The headline, and the mound's mark if there is one.
fn verdict_at(tab: BrowserTab, typed: Str) -> Text {
  enter_threshold(tab, typed)
  tab.texts(css("h2, .unusual-from")).join(" | ")
}

test "the verdict follows the threshold that's showing" {
  // The odds are 726 in 184,756, or 0.39%.
  tab = open_at(:mound, "LWLW" + "L".repeat(8) + "W".repeat(8))
  for threshold in ["10% (1 in 10)", "5% (1 in 20)", "1% (1 in 100)"] {
    pick_threshold(tab, threshold)
    expect tab.texts(css("h2")) == ["Crumbs. Losing 8 in a row is unusual."]
    expect tab.has_text(css(".prompt p"), "That is below the threshold of {threshold}.")
  }

  pick_threshold(tab, "0.1% (1 in 1,000)")
  expect tab.has_text(css("h2"), "is ordinary")
  expect tab.has_text(css(".prompt p"), "That isn't below the threshold of 0.1% (1 in 1,000).")
}

test "a threshold that's chosen before the toast falls is the one that's used" {
  tab = open_at(:entry, "LL" + "W".repeat(38))
  pick_threshold(tab, "10% (1 in 10)")
  drop_and_sweep(tab)
  expect tab.has_text(css("h2"), "is unusual")
}

test "a typed threshold changes the verdict, but not the toast, the tally or the counts" {
  set_time_limit(120s)
  tab = open_at(:mound, ranked)
  tab.click("Shuffle again")
  (verdict, counts) = (css(".prompt, .bars, .bill, tbody"), css(".tally, .bill .sum"))
  (at_five, counted) = (tab.texts(verdict), tab.texts(counts))
  tables = List.filled_by(12, seat => letters_of(tab, seat))
  expect counted.has("As bad, or worse 14,547,306,205,588,096") and counted[0].contains(" of 22 ")
  pick_threshold(tab, "Another…")
  expect tab.value("Your threshold") == "5" and tab.texts(verdict) == at_five

  for (typed, headline, side, stamp, unusual_from) in [
    ("15", "Crumbs. Losing 7 in a row is unusual.", "is below the threshold of 15%", "Unusual", 7),
    (
      "12.5",
      "No sign of a curse. Losing 7 in a row is ordinary.",
      "isn't below the threshold of 12.5% (1 in 8)",
      "Ordinary",
      8,
    ),
  ] {
    expect verdict_at(tab, typed) == "{headline} | Unusual from {unusual_from}"
    expect tab.has_text(
      css(".prompt p"),
      ", 12.7% have a losing streak at least as long. That {side}.",
    )
    expect tab.texts(css(".stamp")) == [stamp] and tab.texts(css(".own-line"))[3] == stamp
    expect tab.is_visible(
      "With 31 wins and 29 losses, it takes a streak of {unusual_from} or more."
    )
    expect tab.texts(counts) == counted
    expect List.filled_by(12, seat => letters_of(tab, seat)) == tables
  }
}

test "a usual threshold gives the same findings, whether it's picked or typed" {
  tab = open_at(:mound, "LWLW" + "L".repeat(8) + "W".repeat(8))
  shown = css(".prompt, .bars, .bill, tbody")
  for (option, typed) in [
    ("10% (1 in 10)", "10"), ("5% (1 in 20)", "5.00"), ("1% (1 in 100)", "1%"),
    ("0.1% (1 in 1,000)", ",1"),
  ] {
    pick_threshold(tab, option)
    picked = tab.texts(shown)
    enter_threshold(tab, "20")
    enter_threshold(tab, typed)
    expect tab.texts(shown) == picked and tab.value(css(".threshold select")) == "another"
  }
}

test "a more lenient threshold can let it tell" {
  tab = open_at(:mound, "WWWLLLWWW")
  expect tab.texts(css(".bill dd"))[7..10] == ["84", "−77", "7"]
  pick_threshold(tab, "10% (1 in 10)")
  expect tab.texts(css("h2")) == ["Crumbs. Losing 3 in a row is unusual."]
}

test "a hex is still unusual as the worst of twenty nights" {
  tab = open_at(:mound, "WWLWWWLWWLWWLLLLLLLLLLWWWLWWLWWW")
  expect verdict_at(tab, "0.25") == "Crumbs. Losing 10 in a row is unusual. | Unusual from 10"
  expect tab.has_text(css(".prompt p"), "That is below the threshold of 0.25% (1 in 400).")
}

test "a football season is only unusual at a third of 5% if its draws add to a streak" {
  set_time_limit(120s)
  tab = open_at(:mound, football)
  enter_threshold(tab, "1.67")
  for at, verdict in [
    "No sign of a curse. Losing 2 in a row is ordinary. | Unusual from 5",
    "No sign of a curse. Losing 5 in a row is ordinary. | Unusual from 6",
    "Crumbs. Going 10 without a win is unusual. | Unusual from 9",
  ] {
    choose(tab, choices[at])
    expect tab.texts(css("h2, .unusual-from")).join(" | ") == verdict
  }
}

test "odds just on the threshold aren't unusual, and just under it are" {
  level = open_at(:mound, "LL" + "W".repeat(38))
  expect level.has_text(css(".prompt p"), ", 5.0% have") and level.has_text(css("h2"), "can't tell")
  under = open_at(:mound, "LL" + "W".repeat(39))
  expect under.has_text(css(".prompt p"), ", 4.8% have") and under.has_text(css("h2"), "is unusual")
}

test "odds just on a typed threshold aren't unusual" {
  set_time_limit(120s)
  tab = open_at(:mound, "LL" + "W".repeat(78))
  expect tab.texts(css(".bill dd"))[7..10] == ["3,160", "−3,081", "79"]
  expect verdict_at(tab, "2.5") == "The toast can't tell."
  expect verdict_at(tab, "2.6") == "Crumbs. Losing 2 in a row is unusual. | Unusual from 2"
}

test "every part of the page gives the same verdict, on the threshold and just under it" {
  // Two losses are together in 2 of every `wins + 2` orders, which is 1 in 10 with 18 wins.
  (wins, word, side, tipping_point) = each(
    (18, "Can't tell", "isn't below", "no streak is that rare"),
    (19, "Unusual", "is below", "it takes a streak of 2 or more"),
  )
  tab = open_at(:mound, "LL" + "W".repeat(wins))
  pick_threshold(tab, "10% (1 in 10)")
  expect tab.has_text(css("h2"), " {word.lower_ascii()}.")
  expect tab.has_text(css(".prompt p"), "That {side} the threshold of 10% (1 in 10).")
  expect tab.texts(css(".stamp")) == [word]
  expect tab.texts(css(".own-line"))[3] == word
  expect tab.is_visible("With {wins} wins and 2 losses, {tipping_point}.")
}

test "odds just under 1 in 1,000 don't read as equal to that threshold" {
  // By inclusion and exclusion, 26 in a row among 23 wins and 62 losses is 1 in 1,000.48.
  set_time_limit(120s)
  tab = open_at(:mound, "L".repeat(26) + "WLL".repeat(18) + "W".repeat(5))
  pick_threshold(tab, "0.1% (1 in 1,000)")
  expect tab.has_text(css(".prompt p"), "That is below the threshold of 0.1% (1 in 1,000).")
  expect tab.has_text(css(".prompt p"), ", about 1 in 1,001 have")
}

test "odds within a tenth of the threshold have a second decimal wherever they're judged" {
  // The odds are 726 in 184,756, or 0.393%.
  tab = open_at(:mound, "LWLW" + "L".repeat(8) + "W".repeat(8))
  enter_threshold(tab, "0.35")
  expect tab.has_text(
    css(".prompt p"),
    ", 0.39% have a losing streak at least as long. That isn't below the threshold of 0.35%.",
  )
  expect tab.texts(css(".bracket strong")) == ["0.39%"]
  expect tab.texts(css(".bill dl > div")).has("Your odds 0.39%")
  expect tab.texts(css(".own-line")) == ["8 or more", "726", "0.39%", "Ordinary"]
}
