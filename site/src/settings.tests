import test_tabs { BrowserTab, css, wait }
import ./playing {
  Screen, drop_and_sweep, enter_threshold, expect_tally_out_of, open_at, pick_threshold, ranked,
}

with test_tabs

fn advice(tab: BrowserTab) -> Text { tab.texts(css("#threshold-advice")).join("") }

const refused_texts: List<Text> = [
  "0",
  "0.00",
  "0.005",
  "0.125",
  "20.01",
  "-1",
  "1e1",
  "1/20",
  "five",
  "9".repeat(40),
  "",
]

const refusal =
  "That isn't a percentage from 0.01 to 20 with up to two decimals, so 3% is still in use."

test "the last option shows a field, which starts with the threshold in use" {
  tab = open_at(each(Screen.entry, Screen.mound), "WLLW")
  expect tab.texts(css(".threshold option"))
    == ["10% (1 in 10)", "5% (1 in 20)", "1% (1 in 100)", "0.1% (1 in 1,000)", "Another…"]
  enter_threshold(tab, "7")
  pick_threshold(tab, "0.1% (1 in 1,000)")
  expect not tab.is_visible("Your threshold")
  pick_threshold(tab, "Another…")
  expect tab.value("Your threshold") == "0.1" and advice(tab) == "0.1% (1 in 1,000) is in use."
}

test "a typed threshold is written in one way, however it was spelled" {
  tab = open_at(:mound, "WLLW")
  for (text, written) in [
    ("0.25", "0.25% (1 in 400)"), ("2.50", "2.5% (1 in 40)"), (".25", "0.25% (1 in 400)"),
    ("20", "20% (1 in 5)"), ("0,25", "0.25% (1 in 400)"), ("3", "3%"),
    (" 0.25 % ", "0.25% (1 in 400)"), ("1.67", "1.67%"), ("0.01", "0.01% (1 in 10,000)"),
  ] {
    enter_threshold(tab, text)
    expect advice(tab) == "{written} is in use."
    expect tab.texts(css(".bill dl > div")).has("Threshold {written}")
    expect tab.has_text(css(".prompt p"), "the threshold of {written}.")
  }

  expect tab.texts(css("h2")) == ["The toast can't tell."]
}

test "it takes effect on Enter or on leaving the field, and Enter doesn't drop the toast" {
  tab = open_at(:entry, "WLLW")
  pick_threshold(tab, "Another…")
  tab.type("Your threshold", "3")
  expect advice(tab) == "5% (1 in 20) is in use."
  tab.press(each("enter", "shift+enter", "tab"))
  expect advice(tab) == "3% is in use." and tab.is_enabled("Drop the toast")
}

test "going straight from the field to the button drops the toast at what was typed" {
  tab = open_at(:entry, "WLLW")
  pick_threshold(tab, "Another…")
  tab.type("Your threshold", "3")
  drop_and_sweep(tab)
  expect tab.has_text(css(".prompt p"), "the threshold of 3%.")
  expect tab.value(css(".threshold select")) == "another" and tab.value("Your threshold") == "3"
}

test "the toast won't drop while a refusal shows" {
  tab = open_at(:entry, "WLLW")
  for text in refused_texts {
    enter_threshold(tab, "3")
    expect tab.is_enabled("Drop the toast")
    enter_threshold(tab, text)
    tab.press_in(css("#record"), "enter")
    expect advice(tab) == refusal and tab.is_disabled("Drop the toast")
    expect tab.value("Your threshold") == text
  }

  pick_threshold(tab, "1% (1 in 100)")
  expect tab.count(css(".own-threshold")) == 0 and tab.is_enabled("Drop the toast")
}

test "after the sweep, a refusal changes nothing else, and a usual threshold hides it" {
  // The odds are 2.3%.
  tab = open_at(:mound, "LLLLLWWWWW")
  findings = css(".prompt, .bars, .tally, .bill, tbody")
  enter_threshold(tab, "3")
  before = tab.texts(findings)
  for text in refused_texts {
    enter_threshold(tab, "3")
    enter_threshold(tab, text)
    expect advice(tab) == refusal and tab.texts(findings) == before
  }

  pick_threshold(tab, "1% (1 in 100)")
  expect tab.count(css(".own-threshold")) == 0 and tab.has_text(css("h2"), "can't tell")
}

test "a refusal goes back with the player to the first screen" {
  tab = open_at(:mound, "WLLW")
  enter_threshold(tab, "3")
  tab.type("Your threshold", "30")
  tab.click("Edit record")
  expect advice(tab) == refusal and tab.value("Your threshold") == "30"
}

test "the field and its refusal fit a narrow phone, and move nothing as they come" {
  set_time_limit(120s)
  tab = open_at(each(Screen.entry, Screen.mound), "WLLW")
  tab.resize(320, 740)
  enter_threshold(tab, "0.01")
  height = tab.bounding_box(css(".own-threshold")).height
  enter_threshold(tab, "9".repeat(40))
  expect advice(tab).ends_with("so 0.01% (1 in 10,000) is still in use.")
  expect tab.bounding_box(css(".own-threshold")).height == height
  expect not tab.overflows_horizontally(css("html, .own-threshold"))
  for box in tab.bounding_boxes(css(".own-threshold *")) {
    expect 0.0 <= box.x and box.x + box.width <= 320.0
  }
}

test "one click drops the toast once a refusal has been put right" {
  set_time_limit(120s)
  tab = open_at(:entry, "WLLW")
  tab.resize(each(320, 850, 1280), 1200)
  enter_threshold(tab, "30")
  tab.type("Your threshold", "3")

  // The button is disabled until the press takes the focus from the field.
  (form, button) = (tab.bounding_box(css("form")), tab.bounding_box("Drop the toast"))
  tab.point_at(css("form"), 20.0, button.y - form.y + button.height - 5.0)
  tab.pointer_down()
  tab.pointer_up()
  expect tab.is_visible("Which table is yours?")
}

// From the top of the page, a new verdict moves the button. Lower down, the browser holds it still.
fn type_and_scroll_up(tab: BrowserTab, text: Str) {
  tab.type("Your threshold", text)
  tab.scroll_by("Your threshold", 0.0, -10_000.0)
  wait(1s)
}

test "one tap or click on Shuffle again both applies a typed threshold and shuffles" {
  set_time_limit(120s)
  (width, is_touch) = (each(320, 390, 1280), each(true, false))
  tab = open_at(:mound, ranked, at_once: true, touch_width: width)
  pick_threshold(tab, "Another…")
  for (text, headline, in_use, copies) in [
    ("five", "No sign of a curse. Losing 7 in a row is ordinary.", "5% (1 in 20) is still", 22),
    ("15", "Crumbs. Losing 7 in a row is unusual.", "15% is", 33),
  ] {
    type_and_scroll_up(tab, text)
    if is_touch { tab.tap("Shuffle again") } else { tab.click("Shuffle again") }
    expect tab.texts(css("h2")) == [headline] and advice(tab).ends_with("{in_use} in use.")
    expect_tally_out_of(tab, copies)
  }
}

test "so does one that gives a verdict where the toast couldn't tell" {
  set_time_limit(120s)
  tab = open_at(:mound, "LL" + "W".repeat(78), at_once: true, touch_width: 390)
  enter_threshold(tab, "2.5")
  expect tab.texts(css("h2")) == ["The toast can't tell."]
  type_and_scroll_up(tab, "2.6")
  tab.tap("Shuffle again")
  expect tab.texts(css("h2")) == ["Crumbs. Losing 2 in a row is unusual."]
  expect_tally_out_of(tab, 22)
}
