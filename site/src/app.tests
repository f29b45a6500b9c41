import test_tabs { css, open_tab, wait }

with test_tabs

test "every stage fits a phone" {
  set_time_limit(120s)
  tab = open_tab("/")
  tab.set_reduced_motion(true)
  tab.resize(360, 740)
  for button in ["A month of ranked", "Drop the toast", "I can't tell", "Sweep into a mound"] {
    tab.click(button)
    expect not tab.overflows_horizontally(css("html"))
  }
}
