import test_tabs { BrowserTab, css, open_tab }
import ../helpers { delta_route, move_step, offer_each, plan_step, plan_summary, plan_the_loop }

with test_tabs

fn is_under_the_footer(tab: BrowserTab, target: Str) -> Bool {
  tab.bounding_box(target).overlaps(tab.bounding_box(css(".offer footer")))
}

test "in a short window, a keyboard player can see how much they're giving" {
  set_time_limit(120s)
  tab = open_tab("/")
  tab.resize(900, 440)
  tab.press_in("Next boat", "tab")
  tab.press("tab")
  expect tab.is_focused("Give more pineapples")
  expect not is_under_the_footer(tab, css(".give output"))
}

test "whatever the window's shape, no control that Tab reaches is under the footer" {
  set_time_limit(120s)
  (width, height) = each((720, 600), (844, 390), (1280, 500))
  tab = open_tab("/?market=12")
  offer_each(tab, delta_route[..2])
  tab.resize(width, height)
  tab.focus("How to play")
  tab.focus("Trade with Bao")
  while not tab.is_focused("Make the offer") {
    expect not is_under_the_footer(tab, css(":focus"))
    tab.press("tab")
  }
}

test "nor is one while a step is being changed" {
  set_time_limit(120s)
  tab = open_tab("/")
  plan_the_loop(tab)
  tab.click("Remove step 1")
  tab.resize(720, 440)
  tab.press_in("Change step 1", "enter")
  while not tab.is_focused("Cancel") {
    expect not is_under_the_footer(tab, css(":focus"))
    tab.press("tab")
  }
}

fn recap(tab: BrowserTab) -> List<Text> { tab.texts(css(".offer .recap")) }

test "while planning on a phone, the plan's summary is beside the baskets" {
  set_time_limit(120s)
  tab = open_tab("/")
  tab.resize(390, 800)
  plan_step(tab, "Arun", "4 pineapples", "8 coconuts")
  expect recap(tab)
    == ["Your plan: 25% of the combinations accept every step. The list would still lack 10 limes."]

  plan_step(tab, "Mali", "5 coconuts", "10 limes")
  expect recap(tab) == ["Your plan: 6% of the combinations accept every step. It fills the list."]
  expect tab.name_of(css(".recap .stars")) == "3 of 3 stars"
  expect not tab.overflows_horizontally(css("html"))

  // It's in sight together with both baskets.
  (baskets, line) = (tab.bounding_box(css(".trays")), tab.bounding_box(css(".recap")))
  expect baskets.y >= 0.0 and baskets.y < line.y and line.y + line.height <= 800.0

  move_step(tab, 2, to: 1)
  expect recap(tab) == ["Your plan: Blocked at step 1."]
  tab.click("Real offer")
  expect recap(tab) == [] and plan_summary(tab) == "Blocked at step 1."
}

test "an empty plan has no summary beside the baskets" {
  tab = open_tab("/")
  tab.click("Plan")
  expect recap(tab) == []
  plan_step(tab, "Mali", "10 pineapples", "1 lime")
  expect recap(tab) == ["Your plan: {plan_summary(tab)}"]
  tab.click("Clear the plan")
  expect recap(tab) == []
}
