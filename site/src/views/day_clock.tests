import test_tabs { BrowserTab, css, open_tab }
import ../helpers { clock, offer }

fn stars_and_deadline(tab: BrowserTab) -> Text {
  "{tab.name_of(css(".clock .stars"))}. {tab.texts(css(".clock p")).join("")}"
}

// Mali refuses all of these, since her limes are worth 5 each.
fn haggle(tab: BrowserTab, give: Str, from: Int, to: Int) {
  for limes in from..=to { offer(tab, "Mali", give, "{limes} limes") }
}

test "each offer moves the day on, and the stars shown are those that can still be won"
    with test_tabs {
  set_time_limit(120s)
  tab = open_tab("/")
  expect stars_and_deadline(tab) == "3 of 3 stars. Finish by noon, 12 offers from now."
  haggle(tab, "1 pineapple", 2, 12)
  expect stars_and_deadline(tab) == "3 of 3 stars. Finish by noon, 1 offer from now."
  haggle(tab, "1 pineapple", 13, 13)
  expect stars_and_deadline(tab) == "2 of 3 stars. Finish by sunset, 12 offers from now."
  haggle(tab, "2 pineapples", 3, 13)
  expect tab.count(css(".moon")) == 0
  haggle(tab, "3 pineapples", 13, 13)
  expect stars_and_deadline(tab) == "1 of 3 stars. The traders stay all night, so take your time."
  haggle(tab, "3 pineapples", 12, 12)
  expect tab.count(css(".night .moon")) == 1
  expect clock(tab) == "Day 1 · 25 offers"
}
