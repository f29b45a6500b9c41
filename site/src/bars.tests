import test_tabs { BoundingBox, css, wait }
import ./playing { all_toast, letters_of, longest_run, open_at, pick_threshold, place, ranked }

with test_tabs

fn middle(box: BoundingBox) -> F64 { box.x + box.width / 2.0 }

// They're on different rows, or else have a clear gap between them.
fn are_apart(left: BoundingBox, right: BoundingBox) -> Bool {
  left.x + left.width + 4.0 <= right.x
    or left.y + left.height <= right.y
    or right.y + right.height <= left.y
}

test "the bars give each streak's odds, and mark those as bad as the player's" {
  tab = open_at(:mound, "LLWLW")
  expect tab.texts(css(".tick")) == ["1 10.0%", "2 60.0%", "3 30.0%"]
  expect tab.texts(css(".as-bad b")) == ["2", "3"]
  expect tab.texts(css(".bracket")) == ["90.0% are as bad as yours, or worse"]
}

test "a column that holds several streaks says so" {
  tab = open_at(:mound, "W".repeat(10) + "L".repeat(10))
  expect tab.texts(css(".tick"))[6..] == ["8–9 0.3%", "10 <0.1%"]
}

test "each table stands over its streak, and the bars are to the tables' scale" {
  set_time_limit(120s)
  tab = open_at(:mound, "LLWLW")
  tab.set_reduced_motion(true)
  tab.resize(each(390, 1280), 800)
  wait(3s)
  tables = all_toast(tab)
  for streak, tenths in Map.of([(1, 1.0), (2, 6.0), (3, 3.0)], pair => pair) {
    bar = tab.bounding_box(css("li:nth-child({streak}) .bar"))
    var tops = List<F64>()
    height = tab.bounding_box(css(place(0))).height
    for seat, letters in tables {
      if longest_run(letters) != streak { continue }
      box = tab.bounding_box(css(place(seat)))
      expect bar.x < box.x and box.x + box.width < bar.x + bar.width
      tops.push(bar.y + bar.height - box.y)
    }

    for level in 1..=tops.size {
      expect tops.any(top => (top - F64(level) * height).abs() < 1.0)
    }

    expect (bar.height - 12.0 * height * tenths / 10.0).abs() < 1.0
  }
}

test "shuffling again moves the toast, but not the odds" {
  tab = open_at(:mound, "WWWWLWLLLWLWWLLW")
  (tables, odds) = (all_toast(tab), tab.texts(css(".bars")))
  tab.click("Shuffle again")
  expect all_toast(tab) != tables and tab.texts(css(".bars")) == odds
}

test "the bracket starts at the player's column" {
  set_time_limit(120s)
  tab = open_at(:mound, "LLWLW")
  column = tab.bounding_box(css(".bars li:nth-child(2)"))
  expect (tab.bounding_box(css(".bracket")).x - column.x).abs() < 1.0
}

test "with 200 results, each table still stands over a label that covers its streak" {
  // The first has the most orderings, and the second's streaks are spread so widely that they share
  // columns. In the third, the player's streak is far beyond all the others.
  set_time_limit(120s)
  record =
    each("WWLL".repeat(50), ("L".repeat(99) + "W").repeat(2), "W".repeat(100) + "L".repeat(100))
  tab = open_at(:mound, record, at_once: true)
  labels = tab.texts(css(".tick b"))
  columns = tab.bounding_boxes(css(".bars li"))
  tables = tab.bounding_boxes(css(".place"))
  expect tables.size == 12
  for seat, box in tables {
    at = columns.find_where(it => it.x < box.x and box.x + box.width < it.x + it.width)
      else panic("table {seat + 1} is in no column")
    ends = labels[at].replace("–", " ").words().list().filter_map(end => end.to_int())
    expect ends[0] <= longest_run(letters_of(tab, seat)) <= ends[ends.size - 1]
  }
}

test "the odds over a single column aren't cut off on a narrow phone" {
  set_time_limit(120s)
  tab = open_at(:mound, "LLL")
  tab.resize(320, 740)
  expect tab.bounding_box(css(".bracket strong")).x >= tab.bounding_box(css(".room")).x
}

test "the mound's words stay in the room, and each column's stay under it, apart from the rest" {
  // These have 1, 2, 3, 10 and 11 columns, which is the most that there can be. The last has the
  // widest labels too.
  set_time_limit(120s)
  tab = open_at(
    :mound,
    each("LLL", "WLL", "LLWLW", "LLLLWLLLLWLLLLW", "L".repeat(144) + "WW"),
    at_once: true,
  )
  for width in [280, 320, 390, 700, 1280] {
    tab.resize(width, 740)
    room = tab.bounding_box(css(".room"))
    for box in tab.bounding_boxes(
      css(".bracket *, .unusual-from *, .tick, .axis, .own .place-card")
    ) {
      expect room.x <= box.x and box.x + box.width <= room.x + room.width
      expect room.y <= box.y and box.y + box.height <= room.y + room.height
    }

    (columns, ticks) = (tab.bounding_boxes(css(".bars li")), tab.bounding_boxes(css(".tick")))
    for at, tick in ticks {
      expect (middle(tick) - middle(columns[at])).abs() < 1.0
      expect ticks[..at].all(earlier => are_apart(earlier, tick))

      // A figure may be wider than its column, but never reaches the middle of the next.
      expect tick.width < 2.0 * columns[at].width
    }

    expect not tab.overflows_horizontally(css(".tick"))
  }
}

test "narrow columns' figures are large, and each is on one line" {
  set_time_limit(120s)
  tab = open_at(:mound, ranked, at_once: true)
  tab.resize(320, 740)
  pick_threshold(tab, "0.1% (1 in 1,000)")
  expect tab.texts(css(".tick"))[6..] == ["9 1.3%", "10–12 0.8%", "13–29 <0.1%"]

  // A line of 12-pixel type is nearly 14 pixels tall.
  expect tab.bounding_boxes(css(".tick *")).all(figure => 13.5 <= figure.height < 20.0)
  ticks = tab.bounding_boxes(css(".tick"))
  for at, tick in ticks { expect ticks[..at].all(earlier => are_apart(earlier, tick)) }
  mark = tab.bounding_box(css(".unusual-from span"))
  expect ticks.all(tick => tick.y + tick.height <= mark.y)
  expect mark.y + mark.height <= tab.bounding_box(css(".axis")).y
}

test "the mark follows the threshold, and its streak starts a column as the player's does" {
  set_time_limit(120s)
  tab = open_at(:mound, ranked, at_once: true)
  tables = List.filled_by(12, seat => letters_of(tab, seat))
  expect tab.has_text(css("h2"), "is ordinary") and tab.is_visible("Unusual from 9")
  for (threshold, streak, label) in [
    ("10% (1 in 10)", 8, "8"), ("1% (1 in 100)", 10, "10–29"), ("0.1% (1 in 1,000)", 13, "13–29"),
    ("5% (1 in 20)", 9, "9"),
  ] {
    pick_threshold(tab, threshold)
    expect tab.texts(css(".unusual-from")) == ["Unusual from {streak}"]
    at = tab.texts(css(".tick b")).find(label) else panic("no column is {label}")
    column = tab.bounding_boxes(css(".bars li"))[at]
    expect (tab.bounding_box(css(".unusual-from")).x - column.x).abs() < 1.0
    expect tab.texts(css(".as-bad b"))[0] == "7" and tab.texts(css(".bracket strong")) == ["12.7%"]
    expect List.filled_by(12, seat => letters_of(tab, seat)) == tables
  }
}

test "there's no mark if no streak is unusual" {
  expect open_at(:mound, each("L".repeat(12), "WWW", "WWWLLLWWW")).count(css(".unusual-from")) == 0
}

test "the mark can be read at 320 pixels, even on the player's own column" {
  set_time_limit(120s)
  (record, streak) = each(("WWWLLLWWW", 3), ("L".repeat(8) + "WL".repeat(21) + "W".repeat(10), 8))
  tab = open_at(:mound, record, at_once: true)
  tab.resize(320, 740)
  pick_threshold(tab, "10% (1 in 10)")
  expect tab.texts(css(".unusual-from")) == ["Unusual from {streak}"]
  own_column = tab.bounding_boxes(css(".as-bad"))[0]
  expect (tab.bounding_box(css(".unusual-from")).x - own_column.x).abs() < 1.0
  words = tab.bounding_box(css(".unusual-from span"))
  expect words.height >= 16.0
  for box in tab.bounding_boxes(
    css(".place, .own .place-card, .bar, .tick, .bracket span, .axis")
  ) {
    expect box.y + box.height <= words.y or words.y + words.height <= box.y
  }
}

test "the mound fills its room, and its tables still stand on each other, to the bars' scale" {
  set_time_limit(120s)
  tab = open_at(:mound, each(ranked, "LLLLWLLLLWLLLLW", "LLL"), at_once: true)
  for width in [320, 390, 1280] {
    tab.resize(width, 800)
    room = tab.bounding_box(css(".bracket"))
    (tables, bars) = (tab.bounding_boxes(css(".place")), tab.bounding_boxes(css(".bar")))
    expect (tables + bars).any(box => box.y < room.y + 0.2 * room.height)
    expect tab.bounding_box(css(".own .place-card")).y >= room.y
    expect (bars.sum(bar => bar.height) - 12.0 * tables[0].height).abs() < 2.0
    for seat, legs in tab.bounding_boxes(css(".legs")) {
      expect (legs.y + legs.height - tables[seat].y - tables[seat].height).abs() < 1.0
    }
  }
}
