// Going between a real offer and a step of the plan, and carrying a plan out.
import test_tabs { BrowserTab, css, open_tab }
import ../helpers {
  cargo, clock, fill_baskets, leaves, move_step, offer, offer_outside, plan_step, plan_summary,
  plan_the_loop, says_yes, start_over, steps, verdicts,
}

with test_tabs

fn heading(tab: BrowserTab) -> Text { tab.texts(css("#baskets")).join("") }

// The count on each shelf, the player's and then the trader's.
fn picked(tab: BrowserTab) -> List<Text> { tab.texts(css(".tray output")) }

test "the line under the scales says what to pick, and a real trade can leave both boats short" {
  set_time_limit(120s)
  tab = open_tab("/")
  plan_step(tab, "Arun", "8 pineapples", "10 coconuts")
  expect tab.texts(css(".outlook")) == ["Pick from what you'd have after step 1."]
  tab.click("Give 1 pineapple")
  expect tab.texts(css(".outlook")) == ["Now pick what you'd want from Arun."]
  offer_outside(tab, "Arun", "3 pineapples", "6 coconuts")
  expect verdicts(tab)
    == ["Blocked: your boat lacks 1 pineapple, and Arun's boat lacks 5 coconuts."]
}

test "offering a step rows to its trader, and a yes empties the baskets, unless you're planning" {
  set_time_limit(120s)
  (wanted, is_yes) = each(("2 coconuts", true), ("3 coconuts", false))
  is_planning = each(false, true)
  tab = open_tab("/")
  plan_step(tab, "Arun", "1 pineapple", wanted)
  if not is_planning { tab.click("Real offer") }
  fill_baskets(tab, "Mali", "2 pineapples", "1 lime")
  tab.click("Offer step 1 to Arun")
  expect tab.texts(css(".bubble")) == [if is_yes { "Yes. Done!" } else { "No chance." }]

  if is_planning {
    expect heading(tab) == "Plan step {if is_yes { 1 } else { 2 }} with Mali"
    expect picked(tab) == ["2", "0", "0", "1"]
  } else {
    expect heading(tab) == "Make Arun an offer"
    expect picked(tab) == if is_yes { ["0", "0", "0", "0", "0"] } else { ["2", "0", "0"] }
  }
}

test "if another tab removes the step that's being changed, the baskets hold a new one" {
  set_time_limit(120s)
  (a, b) = (open_tab("/"), open_tab("/"))
  plan_the_loop(a)
  a.click("Change step 1")
  a.click("Give 5 pineapples")
  expect a.is_visible("Cancel")
  b.click("Remove step 1")
  expect heading(a) == "Plan step 2 with Arun" and not a.is_visible("Cancel")
  expect picked(a) == ["5", "0", "8", "0"]

  a.click("Add to the plan")
  for tab in [a, b] {
    expect steps(tab)
      == ["1. Mali: 5 coconuts for 10 limes", "2. Arun: 5 pineapples for 8 coconuts"]
  }
}

test "the loop costs nothing to plan, and wins in two offers" {
  set_time_limit(120s)
  tab = open_tab("/")
  plan_the_loop(tab)
  tab.reload()
  expect verdicts(tab) == [says_yes(25), says_yes(25)]
  expect leaves(tab, 1) == "6 pineapples and 8 coconuts"
  expect leaves(tab, 2) == "6 pineapples, 3 coconuts and 10 limes"
  expect plan_summary(tab) == "6% of the combinations accept every step. It fills the list."
  expect tab.name_of(css(".total .stars")) == "3 of 3 stars"
  expect clock(tab) == "Day 1 · 0 offers" and cargo(tab, 0) == "10 pineapples"
  for trader in ["Arun", "Mali"] {
    tab.click("Trade with {trader}")
    expect tab.count(css(".cross")) == 0
  }

  tab.click("Offer step 1 to Arun")
  expect steps(tab) == ["1. Mali: 5 coconuts for 10 limes"]
  expect tab.texts(css(".first-offer b")) == ["Arun said yes."]
  expect plan_summary(tab) == "25% of the combinations accept every step. It fills the list."
  tab.click("Offer step 1 to Mali")
  expect clock(tab) == "Day 1 · 2 offers" and tab.name_of(css(".prize .stars")) == "3 of 3 stars"
  expect tab.count(css(".plan")) == 0
}

test "a refused step stays, as a sure no, to be sweetened" {
  set_time_limit(120s)
  tab = open_tab("/")
  plan_step(tab, "Arun", "3 pineapples", "8 coconuts")
  plan_step(tab, "Mali", "5 coconuts", "10 limes")
  expect verdicts(tab) == [says_yes(17), says_yes(25)] and plan_summary(tab).starts_with("4% ")

  tab.click("Offer step 1 to Arun")
  expect clock(tab) == "Day 1 · 1 offer" and tab.texts(css(".first-offer b")) == ["Arun said no."]
  expect verdicts(tab)[0] == "Blocked: a sure no from Arun."
  expect tab.is_disabled("Offer step 1 to Arun")

  tab.click("Change step 1")
  tab.click("Give more pineapples")
  tab.click("Save the step")
  expect verdicts(tab) == [says_yes(10), says_yes(25)] and plan_summary(tab).starts_with("3% ")
}

fn open_with_a_sure_plan() -> BrowserTab {
  tab = open_tab("/")
  offer(tab, "Arun", "1 pineapple", "2 coconuts")
  offer(tab, "Mali", "1 coconut", "2 limes")
  plan_step(tab, "Arun", "3 pineapples", "6 coconuts")
  plan_step(tab, "Mali", "4 coconuts", "8 limes")
  expect plan_summary(tab) == "The plan is sure. It fills the list."
  expect tab.name_of(css(".total .stars")) == "3 of 3 stars"
  tab
}

test "a sure plan wins with the stars that it showed" {
  set_time_limit(120s)
  tab = open_with_a_sure_plan()
  tab.click("Offer step 1 to Arun")
  tab.press_in("Offer step 1 to Mali", "enter")
  expect clock(tab) == "Day 1 · 4 offers" and tab.name_of(css(".prize .stars")) == "3 of 3 stars"
}

test "a plan outlasts starting over, and is judged by the new day's boats" {
  set_time_limit(120s)
  tab = open_with_a_sure_plan()
  start_over(tab)
  expect clock(tab) == "Day 2 · 0 offers"
  expect plan_summary(tab) == "The plan is sure. The list would still lack 1 coconut and 2 limes."
}

test "a plan doesn't tell of a dead end, and is put away once it leads to one" {
  set_time_limit(120s)
  tab = open_tab("/")
  plan_step(tab, "Mali", "10 pineapples", "1 lime")
  expect verdicts(tab) == ["A sure yes."] and tab.is_visible("Give up")
  expect plan_summary(tab)
    == "The plan is sure. The list would still lack 4 pineapples, 3 coconuts and 9 limes."

  plan_step(tab, "Arun", "1 lime", "1 coconut")
  tab.click("Offer step 1 to Mali")
  expect tab.is_visible("That was too generous") and tab.count(css(".plan, .planning")) == 0
  tab.click("Come back tomorrow")
  expect steps(tab) == ["1. Arun: 1 lime for 1 coconut"]
}

test "an offer outside the plan takes off the first step if it's just that, and no other" {
  set_time_limit(120s)
  tab = open_tab("/")
  plan_step(tab, "Arun", "1 pineapple", "2 coconuts")
  plan_step(tab, "Mali", "1 pineapple", "1 lime")
  offer_outside(tab, "Mali", "1 pineapple", "1 lime")
  offer_outside(tab, "Arun", "2 pineapples", "4 coconuts")
  expect steps(tab).size == 2
  offer_outside(tab, "Arun", "1 pineapple", "2 coconuts")
  expect steps(tab) == ["1. Mali: 1 pineapple for 1 lime"]
}

fn open_with_three_equal_steps() -> BrowserTab {
  tab = open_tab("/")
  for _ in 0..3 { plan_step(tab, "Arun", "1 pineapple", "2 coconuts") }
  tab
}

test "a double click offers one step, and a later move doesn't take off another" {
  set_time_limit(120s)
  tab = open_with_three_equal_steps()
  tab.double_click("Offer step 1 to Arun")
  expect clock(tab) == "Day 1 · 1 offer" and steps(tab).size == 2
  start_over(tab)
  expect steps(tab).size == 2
}

test "if two tabs offer the first step at once, one offer is made and one step goes" {
  set_time_limit(120s)
  (tab, elsewhere) = (open_with_three_equal_steps(), open_tab("/", browser: "other"))
  elsewhere.store(:unsent, "pineapple-plan-1", tab.stored(:unsent, "pineapple-plan-1"))
  elsewhere.click("Offer step 1 to Arun")
  for key in ["pineapple-journal", "pineapple-plan-1"] {
    tab.store(:unsent, key, elsewhere.stored(:unsent, key), is_heard: false)
  }

  tab.click("Offer step 1 to Arun")
  expect clock(tab) == "Day 1 · 1 offer" and steps(tab).size == 2
}

const save_first = "Save or cancel your change to step 1 first."

test "the first step can't be offered until its change is saved or canceled" {
  set_time_limit(120s)
  tab = open_tab("/")
  plan_step(tab, "Arun", "1 pineapple", "1 coconut")
  tab.click("Change step 1")
  fill_baskets(tab, "Arun", "3 pineapples", "6 coconuts")
  tab.click("Offer step 1 to Arun")
  expect clock(tab) == "Day 1 · 0 offers" and picked(tab) == ["3", "6", "0"]
  expect tab.is_visible(save_first)

  (button, held) =
    each(("Save the step", "7 pineapples and 6 coconuts"), ("Cancel", "9 pineapples and 1 coconut"))

  tab.click(button)
  expect not tab.is_visible(save_first)
  tab.click("Offer step 1 to Arun")
  expect cargo(tab, 0) == held and steps(tab) == []
}

test "changing a later step doesn't stop the first from being offered" {
  set_time_limit(120s)
  tab = open_tab("/")
  plan_the_loop(tab)
  tab.click("Change step 2")
  tab.click("Offer step 1 to Arun")
  expect cargo(tab, 0) == "6 pineapples and 8 coconuts"
  expect steps(tab) == ["1. Mali: 5 coconuts for 10 limes"]
}

type Shuffle = nothing | first_to_last | last_to_first | remove_first | offer_first

test "whichever step is open, and wherever it ends up, a press offers the first unless that's it" {
  set_time_limit(120s)
  tab = open_tab("/")
  var planned: List<(Text, Text)> = [
    ("Arun", "1 coconut"), ("Mali", "1 lime"), ("Arun", "2 coconuts"),
  ]
  for (trader, wanted) in planned { plan_step(tab, trader, "1 pineapple", wanted) }
  place = each(1..=3)
  opened = copy planned[place - 1]
  tab.click("Change step {place}")
  tab.click("Give more pineapples")

  match each(Shuffle.all) {
    :nothing => {}
    :first_to_last => {
      move_step(tab, 1, to: 3)
      planned = planned[1..] + planned[..1]
    }
    :last_to_first => {
      move_step(tab, 3, to: 1)
      planned = planned[2..] + planned[..2]
    }
    :remove_first => {
      tab.click("Remove step 1")
      _ = planned.remove(0)
    }
    :offer_first => press_offer(tab, edit planned, opened)
  }

  press_offer(tab, edit planned, opened)
}

// Each of these steps gets a yes.
fn press_offer(tab: BrowserTab, edit planned: List<(Text, Text)>, opened: (Text, Text)) {
  (trader, wanted) = copy planned[0]
  before = (clock(tab), picked(tab))
  tab.press_in("Offer step 1 to {trader}", "enter")
  if planned[0] == opened {
    expect (clock(tab), picked(tab)) == before and tab.is_visible(save_first)
  } else {
    expect tab.has_text(css("#reply"), "{trader} took 1 pineapple for {wanted}.")
    _ = planned.remove(0)
  }

  expect steps(tab).size == planned.size
}
