import test_tabs { open_tab }
import ./helpers { cargo, offer, win }

with test_tabs

test "each market keeps its own game, and the page opens at the last one played" {
  tab = open_tab("/")
  win(tab)
  tab.click("Row to the next market")
  expect tab.address() == "/?market=2" and cargo(tab, 0) == "10 pineapples"
  offer(tab, "Wayan", "2 pineapples", "3 limes")
  tab.back()
  expect tab.is_visible("The list is full!")
  expect cargo(open_tab("/"), 0) == "8 pineapples and 3 limes"
}

test "an address that names no market opens the first" {
  tab = open_tab("/?market={each("0", "1000", "lime")}")
  expect cargo(tab, 1) == "2 coconuts and 13 limes"
}
