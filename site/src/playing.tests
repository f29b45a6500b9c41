// Steps and questions that the page tests share.
import test_tabs { BrowserTab, css, open_blank_tab, wait }

// These are the examples "A month of ranked" and "A football season".
pub const ranked = "WWLWLLWWWLWLWWLLLLLLLWLWWWLWLLWWLWWWWLLWLWLLLWWLWLWWLLWWWLWL"
pub const football = "WWDWLWWDWLWWLDLLDDLDLDWWLWDWWLWWDWLWWW"

pub type Screen = entry | tables | mound

// Opens a new tab, types a record, and plays on to a screen. `at_once` skips the typing and the
// animations by opening a link, for a long record or a test of the layout. `touch_width` gives the
// tab a touch screen that's so many pixels wide.
pub fn open_at(
  screen: Screen,
  record: Str,
  at_once: Bool = false,
  touch_width: Int? = none,
) -> BrowserTab {
  require not (at_once and screen == :entry)

  tab = open_blank_tab()
  if touch_width is some(width) {
    tab.add_touch_screen()
    tab.resize(width, 800)
  }

  if at_once {
    tab.set_reduced_motion(true)
    tab.visit("/#{record}")
  } else {
    tab.visit("/")
    tab.type(css("#record"), record)
    if screen == :entry { return tab }
    tab.click("Drop the toast")
    wait(1s)  // The tables take no guess at first.
  }

  if screen == :mound { give_up_and_sweep(tab) }
  tab
}

// The buttons that lead from the first screen to the mound, for a test that looks after each.
pub const way_to_mound: List<Text> = ["Drop the toast", "I can't tell", "Sweep into a mound"]

pub fn drop_and_sweep(tab: BrowserTab) {
  for button in way_to_mound { tab.click(button) }
}

pub fn give_up_and_sweep(tab: BrowserTab) {
  for button in way_to_mound[1..] { tab.click(button) }
}

pub fn place(seat: Int) -> Text { ".place:nth-of-type({seat + 1})" }

// Reads a table's record from the toast that's drawn on it.
pub fn toast_on(tab: BrowserTab, seat: Int) -> Text {
  var letters = ""
  for position in 1..=tab.count(css("{place(seat)} .slice")) {
    side = tab.attribute(css("{place(seat)} svg > g > g:nth-child({position}) .slice"), "href")
    letters.add(match side else "" {
      "#butter-up" => "W"
      "#on-edge" => "D"
      "#butter-down" => "L"
      else => panic("a slice lands in one of three ways")
    })
  }

  letters
}

// Reads a table's record from its label, which is much quicker for a long one.
pub fn letters_of(tab: BrowserTab, seat: Int) -> Text {
  label = tab.name_of(css(place(seat)))
  (_, some(letters)) = label.cut(':') else panic("a table's label ends with its record")
  letters.replace(" ", "")
}

pub fn all_toast(tab: BrowserTab) -> List<Text> {
  var tables = List<Text>()
  for seat in 0..12 { tables.push(toast_on(tab, seat)) }
  tables
}

pub fn longest_run(letters: Str) -> Int {
  letters.split('W').list().map(run => run.size).max() else 0
}

// Gives the positions of the slices in a record's worst streak, under a choice for draws.
pub fn worst_positions(letters: Str, choice: Str) -> List<Int> {
  var worst = List<Int>(), run = List<Int>()
  for at, letter in letters.char_list() {
    if letter == 'L' or (letter == 'D' and choice == "adds to a streak") {
      run.push(at)
    } else if letter == 'W' or choice == "ends a streak" {
      run.clear()
    }

    if run.size > worst.size { worst = run }
  }

  worst
}

pub const choices: List<Text> = ["ends a streak", "is skipped", "adds to a streak"]

pub fn choose(tab: BrowserTab, choice: Str) { tab.type(css(".draw-rule select"), choice) }

pub fn pick_threshold(tab: BrowserTab, option: Str) { tab.type(css(".threshold select"), option) }

pub fn enter_threshold(tab: BrowserTab, text: Str) {
  pick_threshold(tab, "Another…")
  tab.type("Your threshold", text)
  tab.press("enter")
}

pub fn expect_tally_out_of(tab: BrowserTab, copies: Int) {
  expect tab.texts(css(".tally strong")).join("").ends_with(" of {copies}")
}
