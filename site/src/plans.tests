import test_tabs { TabStorageArea, css, open_tab, role }
import ./helpers {
  cargo, clock, damaged_plan, give_up, leaves, offer, plan_step, plan_summary, plan_the_loop,
  play_afresh, says_yes, steps, the_loop, verdicts, win,
}

with test_tabs

// This is how the first release with plans saved them, so don't edit it to suit the code.
const saved_loop = `{"steps":[`
  + `{"id":0,"offer":{"to":1,"swap":{"give":{"counts":[4,0,0,0,0]},"get":{"counts":[0,0,8,0,0]}}}},`
  + `{"id":1,"offer":{"to":0,"swap":{"give":{"counts":[0,0,5,0,0]},"get":{"counts":[0,0,0,10,0]}}}}`
  + `]}`

const saved_step = `{"steps":[`
  + `{"id":0,"offer":{"to":0,"swap":{"give":{"counts":[1,0,0,0,0]},"get":{"counts":[0,0,0,1,0]}}}}`
  + `]}`

test "a saved plan shows in its own market, and no other" {
  tab = open_tab("/")
  expect steps(tab) == []
  tab.store(:unsent, "pineapple-plan-1", saved_loop)
  if each(false, true) { tab.reload() }
  expect steps(tab) == the_loop and verdicts(tab) == [says_yes(25), says_yes(25)]
  expect leaves(tab, 2) == "6 pineapples, 3 coconuts and 10 limes"
  expect plan_summary(tab) == "6% of the combinations accept every step. It fills the list."
  tab.visit("/?market=2")
  expect steps(tab) == [] and tab.count(role(:alert)) == 0
}

test "however a plan is damaged, it's dropped with a warning, and costs no game or other plan" {
  set_time_limit(120s)
  tab = open_tab("/?market=1")
  offer(tab, "Arun", "1 pineapple", "2 coconuts")
  tab.store(:unsent, "pineapple-plan-2", saved_step)
  thirteen =
    List.filled_by(13, id => saved_step[10..saved_step.size - 2].replace(`"id":0`, "\"id\":{id}"))
  for damaged in [
    "",
    "null",
    saved_loop.first_bytes(100),
    saved_loop.replace("steps", "stops"),
    saved_loop.replace("give", "gave"),
    saved_loop.replace(`"id":1`, `"id":0`),
    saved_loop.replace(`"to":1`, `"to":2`),
    saved_loop.replace(`"to":1`, `"to":-1`),
    saved_loop.replace("[4,", "[0,"),
    saved_loop.replace("[4,", "[-4,"),
    saved_loop.replace("[4,", "[4000000000000000,"),
    `{"steps":[` + thirteen.join(",") + "]}",
  ] {
    tab.store(:unsent, "pineapple-plan-1", `{"steps":[` + thirteen[..12].join(",") + "]}")
    expect tab.count(css(".planned")) == 12 and tab.count(css(".alert")) == 0
    tab.store(:unsent, "pineapple-plan-1", damaged)
    expect tab.texts(role(:alert)) == [damaged_plan] and steps(tab) == []
  }

  tab.reload()
  expect tab.texts(role(:alert)) == [damaged_plan]
    and cargo(tab, 0) == "9 pineapples and 2 coconuts"
  tab.visit("/?market=2")
  expect tab.count(css(".planned")) == 1 and tab.count(css(".alert")) == 0
}

test "planning saves just the plan, which outlasts a reload and a visit elsewhere" {
  tab = open_tab("/")
  plan_the_loop(tab)
  expect tab.stored(:unsent, "pineapple-plan-1") == saved_loop
  expect tab.stored(:unsent, "pineapple-journal") is none
  tab.visit("/?market=2")
  tab.reload()
  tab.visit("/?market=1")
  expect steps(tab) == the_loop
}

test "two tabs add to one plan, even if one has missed the other's step" {
  (first, second) = (open_tab("/"), open_tab("/"))
  plan_step(first, "Arun", "4 pineapples", "8 coconuts")
  plan_step(second, "Mali", "5 coconuts", "10 limes")
  expect steps(first) == the_loop

  second.store(:unsent, "pineapple-plan-1", saved_step, is_heard: false)
  plan_step(second, "Arun", "1 pineapple", "1 coconut")
  expect steps(second) == ["1. Mali: 1 pineapple for 1 lime", "2. Arun: 1 pineapple for 1 coconut"]
}

test "the warning lasts until the player next plans or moves in that market" {
  set_time_limit(120s)
  tab = open_tab("/?market=2")
  tab.store(:unsent, "pineapple-plan-1", "[")
  plan_step(tab, "Wayan", "1 pineapple", "1 lime")
  tab.click("Offer step 1 to Wayan")
  tab.visit("/?market=1")
  tab.reload()
  expect tab.texts(css(".alert")) == [damaged_plan]

  match each("plan", "offer", "give up") {
    "plan" => plan_step(tab, "Arun", "1 pineapple", "3 coconuts")
    "offer" => offer(tab, "Arun", "1 pineapple", "3 coconuts")
    else => give_up(tab)
  }

  expect tab.count(css(".alert")) == 0
  tab.reload()
  expect tab.count(css(".alert")) == 0
}

test "a damaged game costs no plan, and planning doesn't hide its warning" {
  tab = open_tab("/")
  tab.store(:unsent, "pineapple-plan-1", saved_step)
  tab.store(:unsent, "pineapple-journal", each("\{", `{"moves":[[1,["shrug"]]]}`))
  plan_step(tab, "Arun", "1 pineapple", "3 coconuts")
  expect steps(tab).size == 2 and tab.count(css(".alert")) == 1
}

test "playing afresh wipes that market's plan, and no other" {
  set_time_limit(120s)
  tab = open_tab("/")
  tab.store(:unsent, "pineapple-plan-2", saved_step)
  plan_the_loop(tab)
  plan_step(tab, "Arun", "1 pineapple", "1 coconut")
  tab.click("Offer step 1 to Arun")
  tab.click("Offer step 1 to Mali")
  tab.click("Play it afresh")
  tab.press("escape")
  expect tab.stored(:unsent, "pineapple-plan-1") is not none
  play_afresh(tab)
  expect tab.is_visible("Your plan") and steps(tab) == [] and tab.is_visible("Make the offer")
  tab.visit("/?market=2")
  expect steps(tab).size == 1
}

test "a question that's left open can't wipe a plan that another tab has made since" {
  set_time_limit(120s)
  (first, second) = (open_tab("/"), open_tab("/"))
  win(first)
  first.click("Play it afresh")
  play_afresh(second)
  plan_the_loop(second)
  first.click("Wipe them")
  expect steps(second) == the_loop
}

test "a question can't be answered from another market, where it would reach the wrong plan" {
  set_time_limit(120s)
  tab = open_tab("/?market=1")
  tab.click("Market 1: Heron Creek")
  tab.click(css("nav a[href$='=12']"))
  tab.click("Give up")
  expect tab.is_visible("Show the answer")
  tab.back()
  expect not tab.is_visible("Show the answer")
}

test "a game that was saved before plans opens with an empty one" {
  tab = open_tab("/")
  area = each(TabStorageArea.local, TabStorageArea.unsent)
  tab.store(area, "pineapple-journal", `{"moves":[[1,["give_up","next_day"]]],"last_played":1}`)
  tab.reload()
  expect clock(tab) == "Day 2 · 0 offers" and tab.count(role(:alert)) == 0
  expect tab.is_visible("Your plan") and steps(tab) == []
}
