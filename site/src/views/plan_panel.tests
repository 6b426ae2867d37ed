import test_tabs { BrowserTab, css, open_tab }
import ../helpers { cargo, fill_baskets, leaves, plan_step, says_yes, steps, total, verdicts }

with test_tabs

test "a step is picked from what the boats would hold, and the real ones don't change" {
  tab = open_tab("/")
  tab.click("Add a step")
  expect tab.is_focused(css("h2", text: "Plan step 1 with Mali"))
  plan_step(tab, "Arun", "4 pineapples", "8 coconuts")
  expect tab.is_visible("Plan step 2 with Arun") and tab.is_disabled("Add to the plan")

  // You'd have 6 pineapples and 8 coconuts, and Arun 4 pineapples, 3 coconuts and 2 limes.
  expect tab.count(css(".give .piece")) == 14 and tab.count(css(".get .piece")) == 9
  expect cargo(tab, 0) == "10 pineapples" and cargo(tab, 2) == "11 coconuts and 2 limes"

  fill_baskets(tab, "Arun", "1 pineapple", "3 coconuts")
  expect tab.texts(css(".outlook")) == [says_yes(67)]
  expect tab.texts(css(".scales tspan")) == ["6", "3–9"]
}

test "a step's baskets are never left ready to be offered" {
  tab = open_tab("/")
  fill_baskets(tab, "Arun", "1 pineapple", "2 coconuts")
  expect tab.is_visible("Make the offer") and not tab.is_visible("Nothing here is offered.")
  tab.click("Plan")
  expect not tab.is_visible("Make the offer") and tab.is_visible("Nothing here is offered.")
  expect tab.count(css(".picked")) == 3
  tab.click("Real offer")
  expect tab.count(css(".picked")) == 0 and tab.is_disabled("Make the offer")
}

test "a plan stops at twelve steps" {
  set_time_limit(120s)
  tab = open_tab("/")
  for _ in 0..6 {
    plan_step(tab, "Arun", "1 pineapple", "1 coconut")
    plan_step(tab, "Arun", "1 coconut", "1 pineapple")
  }

  fill_baskets(tab, "Arun", "1 pineapple", "1 coconut")
  expect tab.is_disabled("Add to the plan") and tab.is_disabled("Add a step")
  expect tab.is_visible("The plan is full") and steps(tab).size == 12
}
