// Steps and questions that the page tests share.
import test_tabs { BrowserTab, css, open_blank_tab, open_tab, wait }

pub fn drop_toast(record: Str) -> BrowserTab {
  tab = open_tab("/")
  tab.type(css("#record"), record)
  tab.click("Drop the toast")
  wait(1s)
  tab
}

pub fn place(seat: Int) -> Text { ".place:nth-of-type({seat + 1})" }

// Reads a table's record from the toast that's drawn on it.
pub fn toast_on(tab: BrowserTab, seat: Int) -> Text {
  var letters = ""
  for position in 1..=tab.count(css("{place(seat)} .slice")) {
    side = tab.attribute(css("{place(seat)} svg > g > g:nth-child({position}) .slice"), "href")
    letters.add(match side else "" {
      "#butter-up" => "W"
      "#on-edge" => "D"
      "#butter-down" => "L"
      else => panic("a slice lands in one of three ways")
    })
  }

  letters
}

// Reads a table's record from its label, which is much quicker for a long one.
pub fn letters_of(tab: BrowserTab, seat: Int) -> Text {
  label = tab.name_of(css(place(seat)))
  (_, some(letters)) = label.cut(':') else panic("a table's label ends with its record")
  letters.replace(" ", "")
}

pub fn all_toast(tab: BrowserTab) -> List<Text> {
  var tables = List<Text>()
  for seat in 0..12 { tables.push(toast_on(tab, seat)) }
  tables
}

pub fn longest_run(letters: Str) -> Int {
  letters.split('W').list().map(run => run.size).max() else 0
}

// Gives the positions of the slices in a record's worst streak, under a choice for draws.
pub fn worst_positions(letters: Str, choice: Str) -> List<Int> {
  var worst = List<Int>(), run = List<Int>()
  for at, letter in letters.char_list() {
    if letter == 'L' or (letter == 'D' and choice == "adds to a streak") {
      run.push(at)
    } else if letter == 'W' or choice == "ends a streak" {
      run.clear()
    }

    if run.size > worst.size { worst = run }
  }

  worst
}

pub const choices: List<Text> = ["ends a streak", "is skipped", "adds to a streak"]

pub fn choose(tab: BrowserTab, choice: Str) { tab.type(css(".draw-rule select"), choice) }

pub fn pick_threshold(tab: BrowserTab, option: Str) { tab.type(css(".threshold select"), option) }

pub fn enter_threshold(tab: BrowserTab, text: Str) {
  pick_threshold(tab, "Another…")
  tab.type("Your threshold", text)
  tab.press("enter")
}

pub fn swept(record: Str) -> BrowserTab {
  tab = drop_toast(record)
  tab.click("I can't tell")
  tab.click("Sweep into a mound")
  tab
}

// This skips the typing and the animations, for a long record or a test of the layout.
pub fn swept_at_once(record: Str) -> BrowserTab {
  tab = open_blank_tab()
  tab.set_reduced_motion(true)
  tab.visit("/#{record}")
  for button in ["I can't tell", "Sweep into a mound"] { tab.click(button) }
  tab
}
