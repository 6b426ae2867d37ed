// What the two baskets hold, as they go from a real offer to a step of the plan and back.
import test_tabs { BrowserTab, css, open_tab }
import ../helpers { fill_baskets, offer_outside, plan_step, plan_the_loop, steps, verdicts }

with test_tabs

fn heading(tab: BrowserTab) -> Text { tab.texts(css("#baskets")).join("") }

// The count on each shelf, the player's and then the trader's.
fn picked(tab: BrowserTab) -> List<Text> { tab.texts(css(".tray output")) }

test "the line under the scales says what to pick, and a real trade can leave both boats short" {
  set_time_limit(120s)
  tab = open_tab("/")
  plan_step(tab, "Arun", "8 pineapples", "10 coconuts")
  expect tab.texts(css(".outlook")) == ["Pick from what you'd have after step 1."]
  tab.click("Give 1 pineapple")
  expect tab.texts(css(".outlook")) == ["Now pick what you'd want from Arun."]
  offer_outside(tab, "Arun", "3 pineapples", "6 coconuts")
  expect verdicts(tab)
    == ["Blocked: your boat lacks 1 pineapple, and Arun's boat lacks 5 coconuts."]
}

test "offering a step rows to its trader, and a yes empties the baskets, unless you're planning" {
  set_time_limit(120s)
  (wanted, is_yes) = each(("2 coconuts", true), ("3 coconuts", false))
  is_planning = each(false, true)
  tab = open_tab("/")
  plan_step(tab, "Arun", "1 pineapple", wanted)
  if not is_planning { tab.click("Real offer") }
  fill_baskets(tab, "Mali", "2 pineapples", "1 lime")
  tab.click("Offer step 1 to Arun")
  expect tab.texts(css(".bubble")) == [if is_yes { "Yes. Done!" } else { "No chance." }]

  if is_planning {
    expect heading(tab) == "Plan step {if is_yes { 1 } else { 2 }} with Mali"
    expect picked(tab) == ["2", "0", "0", "1"]
  } else {
    expect heading(tab) == "Make Arun an offer"
    expect picked(tab) == if is_yes { ["0", "0", "0", "0", "0"] } else { ["2", "0", "0"] }
  }
}

test "if another tab removes the step that's being changed, the baskets hold a new one" {
  set_time_limit(120s)
  (a, b) = (open_tab("/"), open_tab("/"))
  plan_the_loop(a)
  a.click("Change step 1")
  a.click("Give 5 pineapples")
  expect a.is_visible("Cancel")
  b.click("Remove step 1")
  expect heading(a) == "Plan step 2 with Arun" and not a.is_visible("Cancel")
  expect picked(a) == ["5", "0", "8", "0"]

  a.click("Add to the plan")
  for tab in [a, b] {
    expect steps(tab)
      == ["1. Mali: 5 coconuts for 10 limes", "2. Arun: 5 pineapples for 8 coconuts"]
  }
}
