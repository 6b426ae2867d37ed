import test_tabs { BrowserTab, css, open_tab }

with test_tabs

fn is_under_the_footer(tab: BrowserTab, target: Str) -> Bool {
  tab.bounding_box(target).overlaps(tab.bounding_box(css(".offer footer")))
}

test "in a short window, a keyboard player can see how much they're giving" {
  set_time_limit(120s)
  tab = open_tab("/")
  tab.resize(900, 440)
  tab.press_in("Next boat", "tab")
  tab.press("tab")
  expect tab.is_focused("Give more pineapples")
  expect not is_under_the_footer(tab, css(".give output"))
}
