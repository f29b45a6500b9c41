import test_tabs { css, open_tab }
import ./examples { Example }
import ./playing { drop_and_sweep, football, open_at }

with test_tabs

test "each typed result lands on its own plate, the right way up" {
  tab = open_tab("/")
  expect tab.is_disabled("Drop the toast")
  tab.type(css("#record"), "won, lost, LL")
  expect tab.texts(css(".plate text")) == ["1 win", "3 losses"]
  expect tab.count(css(".plate [href='#butter-up']")) == 1
  expect tab.count(css(".plate [href='#butter-down']")) == 3
  expect not tab.is_disabled("Drop the toast")
}

test "draws are counted by the toaster, and the page writes them as D" {
  tab = open_tab("/")
  expect tab.texts(css(".rack text")) == ["0 draws"]
  tab.type(css("#record"), "Victory, drew, DEFEAT")
  expect tab.texts(css(".toaster text")) == ["1 win", "1 draw", "1 loss"]
  tab.click("+ Draw")
  expect tab.value(css("#record")) == "WDLD" and tab.texts(css(".rack text")) == ["2 draws"]
  expect tab.count(css(".rack [href='#on-edge']")) == 2
  tab.click("A football season")
  expect tab.value(css("#record")) == football
  expect tab.texts(css(".toaster text")) == ["19 wins", "9 draws", "10 losses"]
}

test "the choice is offered just while the record has draws" {
  tab = open_at(:entry, "WL")
  expect tab.count(css(".draw-rule")) == 0
  tab.click("+ Draw")
  expect tab.texts(css(".draw-rule option")) == ["ends a streak", "is skipped", "adds to a streak"]
  expect tab.has_text(css(".draw-rule"), "A draw…")
    and tab.value(css(".draw-rule select")) == "ends"
}

test "whatever may be a draw is refused with the advice to write D" {
  tab = open_tab("/")
  tab.paste(css("#record"), each("L L - L L", "L,,L", "good, draw, bad", "W-L-LL-W", "W = L"))
  expect tab.is_disabled("Drop the toast") and tab.has_text(css("#advice"), " D for a draw")
}

test "the buttons add and remove whole results, even after words" {
  tab = open_at(:entry, "won lost")
  tab.click("Remove the last result")
  tab.click("+ Win")
  tab.click("+ Loss")
  expect tab.value(css("#record")) == "WWL"
  tab.click("Clear")
  expect tab.value(css("#record")) == "" and tab.is_disabled("Remove the last result")
}

test "a mistake is named, and the buttons can't overwrite the text around it" {
  tab = open_at(:entry, "WW void L")
  expect tab.texts(css("#advice")) == [
    "Can't read the marked part. Write W for a win, D for a draw and L for a loss. See character 4: “WW void L”",
  ]
  expect tab.texts(css("#advice mark")) == ["void"]
  for button in ["Drop the toast", "+ Win", "+ Draw", "+ Loss", "Remove the last result"] {
    expect tab.is_disabled(button)
  }
}

test "one stray letter is marked, and its whole run isn't quoted back" {
  tab = open_at(:entry, "WWLWLLWWWLWLWWLLLLKLLWLWWWLWLLWW")
  expect tab.has_text(css("#advice"), "See character 19: “WLLLLKLLWLWW”")
  expect tab.texts(css("#advice mark")) == ["K"] and tab.is_disabled("Drop the toast")
}

test "wherever the trouble is, the advice gives its place and marks it in a short quote" {
  set_time_limit(120s)
  (above, line) = each(("", ""), ("won, lost\n\n", "line 3, "))
  stray = each("K", "3", "XX", "🍞", "x".repeat(40))
  for (ahead, behind) in [(0, 30), (1, 1), (7, 7), (30, 0), (90, 90)] {
    run = "W".repeat(ahead) + stray + "L".repeat(behind)
    tab = open_tab("/")
    tab.paste(css("#record"), above + run)
    quote = tab.texts(css("#advice samp")).join("")
    expect quote.char_count() == min(12, run.char_count()) and run.contains(quote)
    expect tab.texts(css("#advice mark")) == [stray.first_chars(12)]
    expect tab.has_text(css("#advice"), "See {line}character {ahead + 1}: “{quote}”")
  }
}

test "a draw that's written as a dash is refused" {
  tab = open_tab("/")
  tab.paste(css("#record"), "W W W L L L - L L L W W W")
  expect tab.is_disabled("Drop the toast") and tab.texts(css("#advice mark")) == ["-"]
  expect tab.texts(css("#advice")) == [
    "A dash is out of place. Write D for a draw, and give a line either no dashes, or just one between each two results. See character 13: “ L L - L L L”",
  ]
}

test "a draw that's left as an empty cell is refused" {
  (text, quote, marked) = each(("L,L,,L,L", "L,L,,L,L", ",,"), ("L\tL\t\tL", "L⇥L⇥⇥L", "⇥⇥"))
  tab = open_tab("/")
  tab.paste(css("#record"), text)
  expect tab.is_disabled("Drop the toast") and tab.texts(css("#advice mark")) == [marked]
  expect tab.texts(css("#advice")) == [
    "There's an empty cell. Put its result in it, and write D for a draw. See character 4: “{quote}”",
  ]
}

test "a bad loss is refused, and isn't counted twice" {
  tab = open_tab("/")
  tab.paste(css("#record"), "win, win, win, bad loss, bad loss, bad loss, win, win, win")
  expect tab.is_disabled("Drop the toast") and tab.texts(css("#advice mark")) == ["bad"]
  expect tab.texts(css("#advice")) == [
    "The words good and bad count as results, so they can't be mixed with other ways of writing one. Write W for a win, D for a draw and L for a loss. See character 16: “in, bad loss”",
  ]
}

test "a column's heading is refused, and isn't counted as games" {
  column = "LLLLLWWLWLWWWLWWLWWW".char_list().map(letter => "{letter}").join("\n")
  tab = open_tab("/")
  tab.paste(css("#record"), "W/L\n{column}")
  expect tab.is_disabled("Drop the toast") and tab.texts(css("#advice mark")) == ["W/L"]
  expect tab.texts(css("#advice")) == [
    "The first line looks like a heading. Delete it, or put its results one to a line if they're games. See character 1: “W/L”",
  ]

  tab.click("Clear")
  tab.paste(css("#record"), column)
  drop_and_sweep(tab)
  expect tab.texts(css("h2")) == ["No sign of a curse. Losing 5 in a row is ordinary."]
  expect tab.texts(css(".bracket strong")) == ["9.7%"]
  expect tab.has_text(css(".bill"), "16,380") and tab.has_text(css(".bill"), "167,960")
}

test "a heading is marked without its spaces, and comes before the faults below it" {
  tab = open_tab("/")
  tab.paste(css("#record"), "\n  W/L\nL,,\nL-")
  expect tab.has_text(css("#advice"), "The first line looks like a heading.")
  expect tab.has_text(css("#advice"), "See line 2, character 3: ")
  expect tab.texts(css("#advice mark")) == ["W/L"]
}

test "a full record takes no more, and one that's too long is refused" {
  tab = open_at(:entry, "W".repeat(200))
  expect tab.is_disabled("+ Win")
    and tab.is_disabled("+ Draw")
    and not tab.is_disabled("Drop the toast")
  tab.type(css("#record"), "W".repeat(201))
  expect tab.texts(css("#advice")) == [
    "That's 201 results, and a table only holds 200. Stop before the marked one. See character 201: “WWWWWWWWWWWW”",
  ]
  expect tab.is_disabled("Drop the toast")
}

test "each example can be borrowed" {
  tab = open_tab("/")
  for example in Example.all {
    tab.click(example.label)
    expect tab.value(css("#record")) == example.record and not tab.is_disabled("Drop the toast")
  }
}

test "a record that's cleared, or replaced by an example, can be brought back" {
  tab = open_at(:entry, "won, lost")
  tab.click(each("Clear", "A rough night"))
  tab.click("Bring back won, lost")
  expect tab.value(css("#record")) == "won, lost" and tab.is_focused(css("#record"))
}

test "bringing one text back sets the other aside, until they're forgotten" {
  tab = open_at(:entry, "won")
  for button in ["A rough night", "Surely a hex", "Clear"] { tab.click(button) }
  tab.type(css("#record"), "lost")
  expect tab.texts(css(".excerpt")) == ["won"]
  tab.click("Bring back won")
  expect tab.texts(css(".excerpt")) == ["lost"]
  tab.click("Forget these")
  tab.reload()
  expect tab.count(css(".earlier")) == 0 and tab.value(css("#record")) == "won"
}

test "a text that's set aside twice keeps its place, and a blank one isn't kept" {
  tab = open_tab("/")
  for text in ["won", "lost", "   ", "drew", "won"] {
    tab.type(css("#record"), text)
    tab.click("Clear")
  }

  expect tab.texts(css(".excerpt")) == ["drew", "lost", "won"]
}

test "no button loses more than the last result" {
  // The notepad's claim lets off `amend`, so this looks for a button that misuses it.
  tab = open_tab("/")
  for name in tab.texts(css("form button[type=button]")) {
    typed = "LLWLWWLW"
    fresh = open_tab("/")
    fresh.paste(css("#record"), typed)
    fresh.click(css("form button", text: name))
    expect fresh.value(css("#record")).starts_with(typed[..typed.size - 1])
      or fresh.texts(css(".excerpt")) == [typed]
  }
}
