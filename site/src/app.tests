import test_tabs { css, open_tab }
import ./helpers { cargo, delta_route, fill_baskets, offer, offer_each, pieces_drawn }

with test_tabs

test "the player arrives with ten pineapples, and each boat shows its own fruit" {
  tab = open_tab("/")
  expect cargo(tab, 0) == "10 pineapples"
  expect cargo(tab, 1) == "2 coconuts and 13 limes"
  expect cargo(tab, 2) == "11 coconuts and 2 limes"
  expect pieces_drawn(tab, 0, "pineapple") == 10
  expect pieces_drawn(tab, 1, "coconut") == 2 and pieces_drawn(tab, 1, "lime") == 13
}

test "an accepted offer moves the fruit, and the list follows" {
  tab = open_tab("/")
  expect tab.texts(css(".shopping b")) == ["4 pineapples", "3 coconuts", "10 limes"]
  expect tab.texts(css(".shopping small")) == ["6 spare", "need 3", "need 10"]

  offer(tab, "Arun", "2 pineapples", "3 coconuts")
  expect tab.texts(css("#reply")) == ["Offer 1: Arun took 2 pineapples for 3 coconuts."]
  expect tab.texts(css(".berth:nth-child(3) .bubble")) == ["Yes. Done!"]
  expect cargo(tab, 0) == "8 pineapples and 3 coconuts"
  expect cargo(tab, 2) == "2 pineapples, 8 coconuts and 2 limes"
  expect pieces_drawn(tab, 0, "coconut") == 3 and pieces_drawn(tab, 2, "coconut") == 8
  expect tab.texts(css(".shopping small")) == ["4 spare", "got them", "need 10"]
  expect tab.texts(css(".shopping .done b")) == ["4 pineapples", "3 coconuts"]
}

test "the line under an item fills in proportion" {
  tab = open_tab("/")
  offer(tab, "Mali", "1 pineapple", "1 lime")
  expect tab.attribute(css(".shopping li:last-child"), "style")?.contains("10%") == true
}

test "a refused offer costs no fruit, and stays in the baskets to be sweetened" {
  tab = open_tab("/")
  offer(tab, "Arun", "1 pineapple", "3 coconuts")
  expect tab.texts(css("#reply")) == ["Offer 1: Arun refused 1 pineapple for 3 coconuts."]
  expect tab.texts(css(".bubble, .outlook b")) == ["No chance.", "Arun said no."]
  expect cargo(tab, 0) == "10 pineapples"
  expect tab.is_disabled("Make the offer")

  tab.click("Get fewer coconuts")
  tab.click("Make the offer")
  expect tab.texts(css(".outlook b")) == ["Arun said yes."]
  expect cargo(tab, 0) == "9 pineapples and 2 coconuts"
}

// A screen reader only reads out a status that has changed.
test "a screen reader hears the answer when a trade is repeated" {
  tab = open_tab("/")
  offer(tab, "Arun", "1 pineapple", "2 coconuts")
  first = tab.texts(css("#reply"))
  offer(tab, "Arun", "1 pineapple", "2 coconuts")
  expect tab.texts(css("#reply")) != first
}

test "the status gives each answer with its offer's number, whatever came before" {
  set_time_limit(120s)
  tab = open_tab("/")
  for number in 1..=3 {
    (verb, wanted) = each(("took", 2), ("refused", 2 + number))
    offer(tab, "Arun", "1 pineapple", "{wanted} coconuts")
    expect tab.texts(css("#reply"))
      == ["Offer {number}: Arun {verb} 1 pineapple for {wanted} coconuts."]
  }
}

test "a basket can mix fruits" {
  tab = open_tab("/")
  fill_baskets(tab, "Arun", "1 pineapple", "2 coconuts")
  tab.click("Give more pineapples")
  tab.click("Get more limes")
  tab.click("Make the offer")
  expect cargo(tab, 0) == "8 pineapples, 2 coconuts and 1 lime"
}

test "a double click trades only once" {
  tab = open_tab("/")
  fill_baskets(tab, "Arun", "1 pineapple", "2 coconuts")
  tab.double_click("Make the offer")
  expect cargo(tab, 0) == "9 pineapples and 2 coconuts"
}

test "going to another boat keeps what's given, and needs a new request" {
  tab = open_tab("/")
  expect tab.is_visible("Pick some of your fruit to give.") and tab.is_disabled("Make the offer")
  fill_baskets(tab, "Arun", "3 pineapples", "2 coconuts")
  tab.click("Trade with Arun")
  expect tab.texts(css(".tray output")) == ["3", "2", "0"]
  tab.click("Trade with Mali")
  expect tab.texts(css(".tray output")) == ["3", "0", "0"]
  expect tab.is_visible("Now pick what you want from Mali.") and tab.is_disabled("Make the offer")
}

test "a fruit is in one basket at a time, and pressing its last piece puts it back" {
  tab = open_tab("/")
  offer(tab, "Arun", "1 pineapple", "2 coconuts")
  fill_baskets(tab, "Arun", "2 coconuts", "3 coconuts")
  expect tab.count(css(".give .picked")) == 0 and tab.count(css(".get .picked")) == 3
  tab.click("Get 3 coconuts")
  expect tab.count(css(".picked")) == 0
}

test "only the fruit of an accepted swap is thrown" {
  tab = open_tab("/")
  offer(tab, "Arun", "2 pineapples", "3 coconuts")
  expect tab.count(css(".tossed")) == 5 and tab.count(css(".tossed.back")) == 3
  offer(tab, "Arun", "1 pineapple", "3 coconuts")
  expect tab.count(css(".tossed")) == 0
}

test "Next boat goes round the traders" {
  tab = open_tab("/")
  tab.click("Next boat")
  expect tab.is_visible("Make Arun an offer")
  tab.click("Next boat")
  expect tab.is_visible("Make Mali an offer")
}

test "the largest market can be played to its end on a small phone" {
  set_time_limit(120s)
  tab = open_tab("/?market=12")
  tab.resize(360, 640)
  offer_each(tab, delta_route[..4])
  expect not tab.overflows_horizontally(css("html"))
  offer_each(tab, delta_route[4..])
  expect tab.is_visible("The list is full!")
  expect not tab.overflows_horizontally(css("html"))
    and not tab.overflows_horizontally(css(".answer-key"))
}

test "clicking at random never breaks the page" {
  set_time_limit(120s)
  tab = open_tab("/?market={each(1, 7)}")
  tab.run_random_steps(60)
}
