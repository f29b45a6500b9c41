import test_tabs { css, open_tab }

with test_tabs

test "the rack covers none of the toaster, however many draws are in it" {
  set_time_limit(120s)
  tab = open_tab("/")
  tab.set_reduced_motion(true)
  tab.resize(each(320, 1280), 740)
  for draws in [1, 66, 200] {
    tab.paste(css("#record"), "D".repeat(draws))
    expect tab.count(css(".rack .slice")) == draws
    expect not tab.bounding_box(css(".rack")).overlaps(tab.bounding_box(css(".appliance")))
    tab.click("Clear")
  }
}
