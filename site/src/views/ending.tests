import test_tabs { BrowserTab, css, open_tab }
import ../helpers { cargo, clock, fill_baskets, give_up, offer, start_over, win }

with test_tabs

test "filling the list earns stars and reveals the values" {
  tab = open_tab("/")
  expect tab.count(css(".truth")) == 0
  win(tab)
  expect tab.is_focused(css("h2", text: "The list is full!"))
  expect tab.texts(css(".summary"))
    == ["It took you 2 offers, and you overpaid by 1 2/3 pineapples in all."]
  expect tab.name_of(css(".prize .stars")) == "3 of 3 stars"
  expect tab.texts(css(".rates b")) == ["To Mali", "To Arun"]
  expect tab.texts(css(".rates strong")) == ["1/2", "1 1/5", "2", "1 1/2"]

  // Mali's coconut is 12, whose column is centered on 348.
  expect tab.attribute(css(".truth.coconut"), "cx") == "348"
  expect tab.name_of(css(".truth.lime")) == "really 5"
  tab.click("Trade with Arun")
  expect tab.name_of(css(".truth.lime")) == "really 4"
}

// This is the example in README.md.
test "a refusal counts as an offer, but not toward what was overpaid" {
  tab = open_tab("/")
  offer(tab, "Arun", "1 pineapple", "3 coconuts")
  expect tab.name_of(css(".chart-row.coconut")) == "coconut: 3–12"
  offer(tab, "Arun", "4 pineapples", "8 coconuts")
  expect tab.name_of(css(".chart-row.coconut")) == "coconut: 3"
  offer(tab, "Mali", "5 coconuts", "10 limes")
  expect tab.name_of(css(".prize .stars")) == "3 of 3 stars"
  expect tab.texts(css(".summary"))
    == ["It took you 3 offers, and you overpaid by 1 2/3 pineapples in all."]
}

test "the market after the last is the first" {
  set_time_limit(120s)
  tab = open_tab("/?market=999")
  offer(tab, "Linh", "6 pineapples", "9 mangoes")
  offer(tab, "Wayan", "4 mangoes", "8 limes")
  offer(tab, "Arun", "5 limes", "8 pineapples")
  expect tab.name_of(css(".prize .stars")) == "3 of 3 stars"
  expect cargo(tab, 0) == "12 pineapples, 5 mangoes and 3 limes"
  tab.click("Row to the next market")
  expect tab.is_visible("Market 1: Heron Creek")
}

test "a ruinous offer ends the day, and tomorrow keeps the chart but earns one star" {
  tab = open_tab("/")
  offer(tab, "Arun", "1 pineapple", "3 coconuts")
  offer(tab, "Arun", "9 pineapples", "1 coconut")
  expect tab.is_visible("That was too generous") and tab.count(css(".truth, .route")) == 0

  tab.click("Come back tomorrow")
  expect cargo(tab, 0) == "10 pineapples" and cargo(tab, 2) == "11 coconuts and 2 limes"
  expect tab.name_of(css(".chart-row.coconut")) == "coconut: 3–12"
  expect clock(tab) == "Day 2 · 0 offers"
  win(tab)
  expect tab.texts(css(".summary"))
    == ["It took you 2 offers, and you overpaid by 1 2/3 pineapples in all."]
  expect tab.name_of(css(".prize .stars")) == "1 of 3 stars"
}

test "giving up asks first, and then shows the route" {
  tab = open_tab("/")
  tab.click("Give up")
  tab.click("Keep trading")
  expect tab.count(css(".route")) == 0

  give_up(tab)
  expect tab.texts(css(".route b")) == ["1. Arun", "2. Mali"]
  expect tab.name_of(css(".route li:first-child .basket-line:first-child")) == "4 pineapples"
  expect tab.name_of(css(".route li:last-child .basket-line:last-child")) == "10 limes"
}

test "starting over needs a trade to take back, and empties the baskets" {
  tab = open_tab("/")
  expect tab.is_disabled("Start over")
  offer(tab, "Arun", "1 pineapple", "1 coconut")
  tab.click("Give 2 pineapples")
  tab.click("Start over")
  tab.press("escape")
  expect cargo(tab, 0) == "9 pineapples and 1 coconut"

  start_over(tab)
  expect cargo(tab, 0) == "10 pineapples" and tab.count(css(".picked")) == 0
}

test "starting over leaves the focus on its button, which then does nothing" {
  tab = open_tab("/")
  offer(tab, "Arun", "1 pineapple", "1 coconut")
  tab.press_in("Start over", "enter")
  tab.press_in("Come back tomorrow", "enter")
  expect tab.is_focused("Start over")
  tab.press("enter")
  expect tab.count(css("dialog")) == 0
}

test "something has the focus after each way of ending or beginning a day" {
  set_time_limit(120s)
  tab = open_tab("/")
  offer(tab, "Arun", "1 pineapple", "1 coconut")
  press_keeping_focus(tab, ["Start over", "Keep trading", "Start over", "Come back tomorrow"])
  press_keeping_focus(tab, ["Give up", "Show the answer", "Come back tomorrow"])
  fill_baskets(tab, "Arun", "9 pineapples", "1 coconut")
  press_keeping_focus(tab, ["Make the offer", "Show the answer", "Come back tomorrow"])
  win(tab)
  press_keeping_focus(tab, ["Play it afresh", "Wipe them"])
  win(tab)
  press_keeping_focus(tab, ["Row to the next market"])
}

fn press_keeping_focus(tab: BrowserTab, buttons: [Str]) {
  for button in buttons {
    tab.press_in(button, "enter")
    expect tab.count(css("main:focus, main :focus")) == 1
  }
}
