import test_tabs { BrowserTab, css, open_blank_tab, open_tab, wait }
import ../helpers {
  cargo, fill_baskets, leaves, move_step, offer_outside, plan_step, plan_summary, plan_the_loop,
  says_yes, steps, the_loop, verdicts,
}

with test_tabs

test "a step is picked from what the boats would hold, and the real ones don't change" {
  tab = open_tab("/")
  tab.click("Add a step")
  expect tab.is_focused(css("h2", text: "Plan step 1 with Mali"))
  plan_step(tab, "Arun", "4 pineapples", "8 coconuts")
  expect tab.is_visible("Plan step 2 with Arun") and tab.is_disabled("Add to the plan")

  // You'd have 6 pineapples and 8 coconuts, and Arun 4 pineapples, 3 coconuts and 2 limes.
  expect tab.count(css(".give .piece")) == 14 and tab.count(css(".get .piece")) == 9
  expect cargo(tab, 0) == "10 pineapples" and cargo(tab, 2) == "11 coconuts and 2 limes"

  fill_baskets(tab, "Arun", "1 pineapple", "3 coconuts")
  expect tab.texts(css(".outlook")) == [says_yes(67)]
  expect tab.texts(css(".scales tspan")) == ["6", "3–9"]
}

test "a step's baskets are never left ready to be offered" {
  tab = open_tab("/")
  fill_baskets(tab, "Arun", "1 pineapple", "2 coconuts")
  expect tab.is_visible("Make the offer") and not tab.is_visible("Nothing here is offered.")
  tab.click("Plan")
  expect not tab.is_visible("Make the offer") and tab.is_visible("Nothing here is offered.")
  expect tab.count(css(".picked")) == 3
  tab.click("Real offer")
  expect tab.count(css(".picked")) == 0 and tab.is_disabled("Make the offer")
}

test "a plan stops at twelve steps" {
  set_time_limit(120s)
  tab = open_tab("/")
  for _ in 0..6 {
    plan_step(tab, "Arun", "1 pineapple", "1 coconut")
    plan_step(tab, "Arun", "1 coconut", "1 pineapple")
  }

  fill_baskets(tab, "Arun", "1 pineapple", "1 coconut")
  expect tab.is_disabled("Add to the plan") and tab.is_disabled("Add a step")
  expect tab.is_visible("The plan is full") and steps(tab).size == 12
  expect tab.texts(css(".outlook")) == ["A plan can have 12 steps. Remove one to make room."]

  tab.click("Change step 12")
  fill_baskets(tab, "Mali", "1 coconut", "2 limes")
  tab.click("Save the step")
  expect steps(tab)[11..] == ["12. Mali: 1 coconut for 2 limes"]
  expect tab.is_visible("The plan is full")
}

test "a trader's steps narrow each other, in whichever order" {
  set_time_limit(120s)
  tab = open_tab("/")
  plan_step(tab, "Arun", "1 pineapple", "2 coconuts")
  plan_step(tab, "Arun", "3 pineapples", "6 coconuts")
  plan_step(tab, "Arun", "1 pineapple", "3 coconuts")
  whole = "17% of the combinations accept every step. The list would still lack 10 limes."
  expect verdicts(tab) == [says_yes(25), "A sure yes.", says_yes(67)] and plan_summary(tab) == whole
  expect leaves(tab, 3) == "5 pineapples and 11 coconuts"

  move_step(tab, 3, to: 1)
  expect steps(tab)[0] == "1. Arun: 1 pineapple for 3 coconuts" and tab.is_focused("Move step 1")
  expect verdicts(tab) == [says_yes(17), "A sure yes.", "A sure yes."]
    and plan_summary(tab) == whole
}

const unjudged = "Not judged, as an earlier step is blocked."

test "a step that lacks fruit is blocked, and is kept as it was written" {
  set_time_limit(120s)
  tab = open_tab("/")
  plan_the_loop(tab)
  move_step(tab, 2, to: 1)
  expect verdicts(tab) == ["Blocked: your boat lacks 5 coconuts.", unjudged]
  expect plan_summary(tab) == "Blocked at step 1." and tab.is_disabled("Offer step 1 to Mali")
  tab.press_in("Offer step 1 to Mali", "enter")
  expect tab.stored(:unsent, "pineapple-journal") is none

  move_step(tab, 1, to: 2)
  expect verdicts(tab) == [says_yes(25), says_yes(25)]
  expect plan_summary(tab) == "6% of the combinations accept every step. It fills the list."

  offer_outside(tab, "Arun", "2 pineapples", "4 coconuts")
  expect steps(tab) == the_loop
  expect verdicts(tab) == ["Blocked: Arun's boat lacks 1 coconut.", unjudged]

  // Opening a step doesn't trim it either, even after a blocked one.
  for step in 1..=2 {
    tab.click("Change step {step}")
    tab.click("Save the step")
  }

  expect steps(tab) == the_loop
  tab.click("Change step 1")
  expect tab.texts(css("output.short")) == ["8"] and tab.is_disabled("Get more coconuts")
  tab.click("Get fewer coconuts")
  tab.click("Save the step")
  expect verdicts(tab) == ["A sure yes.", says_yes(25)]
}

test "fruit that the boat would have none of can still be taken out of a step" {
  set_time_limit(120s)
  tab = open_tab("/")
  plan_the_loop(tab)
  tab.click("Remove step 1")
  tab.click("Change step 1")
  tab.click("Give 9 pineapples")
  for _ in 0..5 { tab.press_in("Give fewer coconuts", "enter") }
  expect tab.count(css(".offer:focus, .offer :focus")) == 1
  tab.click("Save the step")
  expect steps(tab) == ["1. Mali: 9 pineapples for 10 limes"]
}

test "the step that's open is the one that's changed, wherever it's moved" {
  set_time_limit(120s)
  tab = open_tab("/")
  plan_the_loop(tab)
  tab.click("Change step 1")
  move_step(tab, 1, to: 2)
  expect tab.is_visible("Change step 2 with Arun")
  fill_baskets(tab, "Mali", "1 pineapple", "1 coconut")
  tab.click("Save the step")
  expect steps(tab) == ["1. Mali: 5 coconuts for 10 limes", "2. Mali: 1 pineapple for 1 coconut"]

  tab.click("Change step 2")
  tab.click("Give more pineapples")
  tab.click(each("Cancel", "Add a step"))
  expect steps(tab)[1] == "2. Mali: 1 pineapple for 1 coconut" and tab.count(css(".picked")) == 0
}

test "steps are removed one at a time, or all at once, and the focus stays in the plan" {
  set_time_limit(120s)
  tab = open_tab("/")
  plan_the_loop(tab)
  plan_step(tab, "Arun", "1 pineapple", "1 coconut")
  tab.click("Change step 1")
  tab.double_click("Remove step 1")
  expect steps(tab) == ["1. Mali: 5 coconuts for 10 limes", "2. Arun: 1 pineapple for 1 coconut"]
  expect tab.is_visible("Plan step 3 with Arun") and tab.count(css(".picked")) == 0

  tab.press_in("Remove step 2", "enter")
  expect steps(tab).size == 1 and tab.count(css(".plan:focus, .plan :focus")) == 1
  tab.press_in("Clear the plan", "enter")
  expect steps(tab) == [] and tab.is_focused("Clear the plan")
}

test "a step that isn't needed counts for nothing, and today's offers count toward the stars" {
  set_time_limit(120s)
  tab = open_tab("/")
  plan_step(tab, "Arun", "4 pineapples", "8 coconuts")
  plan_step(tab, "Arun", "1 pineapple", "1 coconut")
  plan_step(tab, "Mali", "5 coconuts", "10 limes")
  move_step(tab, 2, to: 3)
  offer_outside(tab, "Mali", "1 pineapple", "13 limes")
  for _ in 0..9 { ask_for_one_lime_less(tab) }
  expect tab.texts(css("#reply")) == ["Offer 10: Mali refused 1 pineapple for 4 limes."]
  expect verdicts(tab) == [says_yes(25), says_yes(19), "Not needed, as the list would be full."]
  expect plan_summary(tab) == "5% of the combinations accept every step. It fills the list."
  expect tab.name_of(css(".total .stars")) == "3 of 3 stars"

  ask_for_one_lime_less(tab)
  expect verdicts(tab)[..2] == [says_yes(25), says_yes(13)]
  expect plan_summary(tab) == "3% of the combinations accept every step. It fills the list."
  expect tab.name_of(css(".total .stars")) == "2 of 3 stars"
}

fn ask_for_one_lime_less(tab: BrowserTab) {
  tab.click("Get fewer limes")
  tab.click("Make the offer")
}

test "a step can be planned and offered by the keys alone" {
  set_time_limit(120s)
  tab = open_tab("/")
  tab.focus("Give up")
  for control in [
    "Plan",
    "Give more pineapples",
    "Get more limes",
    "Add to the plan",
    "Offer step 1 to Mali",
  ] {
    while not tab.is_focused(control) { tab.press("tab") }
    tab.press("enter")
  }

  expect cargo(tab, 0) == "9 pineapples and 1 lime" and steps(tab) == []
  expect tab.count(css(".plan:focus")) == 1
}

test "on a small phone, steps are moved by taps, and everything fits" {
  set_time_limit(120s)
  tab = open_blank_tab()
  tab.add_touch_screen()
  tab.resize(320, 568)
  tab.visit("/")
  plan_the_loop(tab)
  tab.tap("Move step 2")
  tab.tap(css(".steps > :first-child .deal"))
  expect verdicts(tab) == ["Blocked: your boat lacks 5 coconuts.", unjudged]

  wait(1s)
  tab.tap("Change step 1")
  expect not tab.overflows_horizontally(css("html"))
  heading = tab.bounding_box(css("h2", text: "Change step 1 with Mali"))
  expect heading.y >= 0.0 and heading.y + heading.height <= 568.0
}
