import test_tabs { BoundingBox, css, open_tab }
import ./playing { all_toast, choices, choose, longest_run, open_at, place, worst_positions }

with test_tabs

const typed = "WWWWLWLLLWLWWLLW"

test "one table has the record, and all have its wins and losses" {
  tab = open_at(:tables, typed)
  tables = all_toast(tab)
  expect tab.count(css(".place")) == 12 and tables.count(letters => letters == typed) == 1
  expect tables.all(letters => letters.size == 16 and letters.replace("W", "").size == 7)
  expect tab.has_text(css(".prompt p"), "your 9 wins and 7 losses")
  for seat, letters in tables {
    label = tab.attribute(css(place(seat)), "aria-label") else ""
    expect label.replace(" ", "") == "Table{seat + 1}:{letters}"
  }
}

test "draws land on their edge, and are shuffled with the rest" {
  tab = open_at(:tables, "WWWDDDDLLLLL")
  tables = all_toast(tab)
  expect tables.has("WWWDDDDLLLLL")
    and tab.has_text(css(".prompt p"), "your 3 wins, 4 draws and 5 losses")
  expect tables.all(letters => ["W", "D", "L"].map(letter => letters.count(letter)) == [3, 4, 5])
  expect Set.of(tables.map(letters => letters.replace("W", "L"))).size > 6
}

test "a draw is less than two thirds as wide as a win or a loss, and about as tall" {
  set_time_limit(120s)
  tab = open_at(:tables, "WDL")
  tab.set_reduced_motion(true)
  tab.resize(320, 740)
  draw = tab.bounding_box(css("{place(0)} [href='#on-edge']"))
  for flat in tab.bounding_boxes(css("{place(0)} [href^='#butter']")) {
    expect draw.width < flat.width * 2.0 / 3.0 and draw.height > flat.height * 0.8
  }
}

test "nothing is marked until the guess, and a right one is praised" {
  tab = open_at(:tables, typed)
  own = all_toast(tab).find(typed) else panic("the record is on a table")
  expect tab.count(css(".own, .streak")) == 0
  tab.click(css(place(own)))
  expect tab.texts(css("h2")) == ["Well spotted. Yours is table {own + 1}."]
  expect tab.texts(css(".own")) == ["Yours · 3 in a row"]
  for position in 7..=9 {
    expect tab.count(css(".own g:nth-child({position}) > .streak")) == 1
  }
}

test "no style depends on which table is the player's, until the guess" {
  set_time_limit(120s)

  // The first slice's tilt once gave the seat away, and so did the tables' levels in the mound.
  part = each("", "svg > g > g:first-child .falling")
  tab = open_at(:tables, typed)
  var own_seats = Set<Int>(), looks = Set<Text>()
  for _ in 0..4 {
    own_seats.add(all_toast(tab).find(typed) else panic("the record is on a table"))
    var look = ""
    for seat in 0..12 {
      look.add(tab.attribute(css("{place(seat)} {part}"), "style") else panic("it has a style"))
    }

    looks.add(look)
    for button in ["I can't tell", "Guess again"] { tab.click(button) }
  }

  expect own_seats.size > 1
  expect looks.size == 1
}

test "a wrong guess shows both tables, and every table's streak" {
  tab = open_at(:tables, typed)
  tables = all_toast(tab)
  own = tables.find(typed) else panic("the record is on a table")
  other = (own + 5) % 12
  tab.click(css(place(other)))
  expect tab.texts(css("h2")) == ["That's a shuffle. Yours was table {own + 1}."]
  expect tab.is_disabled(css(place(own)))
  for seat, letters in tables {
    name = if seat == own {
      "Yours"
    } else if seat == other {
      "Your pick"
    } else {
      "Table {seat + 1}"
    }

    expect tab.texts(css(place(seat))) == ["{name} · {longest_run(letters)} in a row"]
    expect tab.count(css("{place(seat)} .streak")) == longest_run(letters)
  }

  as_bad = tables.count(letters => letters != typed and letters.contains("LLL"))
  expect tab.has_text(css(".prompt p"), "Yours is 3 long, and {as_bad} of the 11 shuffles")
}

test "each table's earliest worst streak is marked, by the choice that was made" {
  set_time_limit(120s)
  choice = each(choices)
  tab = open_at(:entry, "DLDLLDWDLLDLDW")
  choose(tab, choice)
  for button in ["Drop the toast", "I can't tell"] { tab.click(button) }
  for seat, letters in all_toast(tab) {
    worst = worst_positions(letters, choice)
    expect tab.has_text(css(place(seat)), " · {worst.size} ")
    expect tab.count(css("{place(seat)} .streak")) == worst.size
    for at in worst {
      expect tab.count(css("{place(seat)} g:nth-child({at + 1}) > .streak")) == 1
    }
  }
}

test "a winless streak's card takes one line on a narrow phone" {
  set_time_limit(120s)
  tab = open_tab("/#WWWLLLDLLLWWW&draws=adds")
  tab.resize(320, 740)
  tab.click("I can't tell")
  expect tab.texts(css(".own")) == ["Yours · 7 winless"]
  expect tab.bounding_boxes(css(".place-card")).all(card => card.height < 20.0)
}

test "picking a copy that's identical to the record isn't called wrong" {
  tab = open_at(:tables, "LLL")
  tab.click(css(place(0)))
  expect tab.has_text(css("h2"), "That's the exact twin of yours")
}

test "a player can give up, and then guess again among new shuffles" {
  tab = open_at(:tables, typed)
  before = all_toast(tab)
  tab.click("I can't tell")
  expect tab.count(css(".own")) == 1 and tab.count(css(".picked")) == 0
  tab.click("Guess again")
  expect tab.count(css(".own")) == 0 and tab.is_focused(css(".prompt hgroup"))
  expect all_toast(tab) != before and all_toast(tab).has(typed)
}

test "a click that comes just as the tables appear isn't a guess" {
  tab = open_at(:entry, typed)
  tab.press_in(css("#record"), "enter")
  tab.click(css(place(4)))
  expect tab.is_visible("Which table is yours?")
}

test "editing keeps the text, and the next drop starts afresh" {
  tab = open_at(:tables, "won lost")
  tab.click("I can't tell")
  tab.click("Edit record")
  expect tab.value(css("#record")) == "won lost" and tab.is_focused(css("#record"))
  tab.click("+ Loss")
  tab.click("Drop the toast")
  expect tab.has_text(css(".prompt p"), "your 1 win and 2 losses")
}

test "the toast lies in rows that read from left to right" {
  set_time_limit(120s)
  tab = open_at(:tables, "W".repeat(8))
  tab.set_reduced_motion(true)
  var boxes = List<BoundingBox>()
  for position in 1..=8 {
    boxes.push(tab.bounding_box(css("{place(0)} svg > g > g:nth-child({position}) .slice")))
  }

  for at in [1, 2, 3, 5, 6, 7] { expect boxes[at].x > boxes[at - 1].x + boxes[at].width / 2.0 }
  for at in 4..8 {
    expect boxes[at].y > boxes[at - 4].y + boxes[at].height / 2.0
  }
}

test "the comparison with the shuffles reads well at the extremes" {
  (record, words) =
    each(("WW", "you never lost"), ("W".repeat(12) + "L".repeat(12), "none of the 11 shuffles"))
  tab = open_at(:tables, record)
  tab.click("I can't tell")
  expect tab.has_text(css(".prompt p"), words)
}
