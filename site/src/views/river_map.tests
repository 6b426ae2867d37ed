import test_tabs { css, open_tab }
import ../helpers { win }

with test_tabs

test "the map shows the stars won, and leads to any market" {
  tab = open_tab("/")
  win(tab)
  tab.click("Market 1: Heron Creek")
  expect tab.name_of(css("a[href$='=1'] .stars")) == "3 of 3 stars"
  expect tab.count(css("nav .lit")) == 3

  tab.click(css("nav a[href$='=12']"))
  expect tab.is_visible("Market 12: The Delta") and tab.count(css("dialog")) == 0
  expect tab.count(css("button.berth")) == 5
}

test "going back from a large market's last boat starts at the small one's first" {
  tab = open_tab("/")
  tab.click("Market 1: Heron Creek")
  tab.click(css("nav a[href$='=12']"))
  tab.click("Trade with Bao")
  tab.click("Give 2 pineapples")
  tab.back()
  expect tab.is_visible("Make Mali an offer") and tab.count(css(".picked")) == 0
}

test "a market off the map is one of the unnamed ones" {
  tab = open_tab("/")
  tab.click("Market 1: Heron Creek")
  tab.click("Find a market off the map")
  number = tab.address().cut('=').1 else ""
  expect tab.is_visible("Market {number}: Open water")
}
