import test_tabs { BrowserTab, css, open_tab }
import ../helpers { cargo, offer, plan_step, plan_summary, play_afresh, says_yes, steps, verdicts }

with test_tabs

test "games off the map are listed by number, with their stars, until they're wiped" {
  set_time_limit(120s)
  tab = open_tab("/?market=42")
  offer(tab, "Bao", "3 pineapples", "9 limes")
  tab.visit("/?market=13")
  offer(tab, "Wayan", "3 pineapples", "9 limes")
  offer(tab, "Noor", "6 limes", "8 mangosteens")
  tab.visit("/?market=500")
  tab.visit("/?market=1")
  tab.click("Market 1: Heron Creek")
  expect tab.texts(css(".off-the-map a")) == ["Market 13", "Market 42"]
  expect tab.name_of(css("a[href$='=13'] .stars")) == "3 of 3 stars"
  expect tab.name_of(css("a[href$='=42'] .stars")) == "0 of 3 stars"

  tab.click(css("a[href$='=42']"))
  expect cargo(tab, 0) == "7 pineapples and 9 limes" and tab.count(css("dialog")) == 0

  tab.visit("/?market=13")
  play_afresh(tab)
  tab.click("Market 13: Open water")
  expect tab.texts(css(".off-the-map a")) == ["Market 42"]
}

fn open_map_after_giving_up_in(markets: [Int]) -> BrowserTab {
  games = markets.map(number => "[{number},[\"give_up\"]]").join(",")
  tab = open_tab("/")
  tab.store(:unsent, "pineapple-journal", `{"moves":[` + games + "]}")
  tab.click("Market 1: Heron Creek")
  tab
}

test "with no games off the map, there's no list" {
  expect open_map_after_giving_up_in([12]).count(css(".off-the-map")) == 0
}

test "on a phone, the longest list is drawn in parts, and Close stays in sight" {
  set_time_limit(120s)
  (width, height) = each((320, 568), (740, 360))
  tab = open_map_after_giving_up_in(List.filled_by(987, i => 999 - i))
  tab.resize(width, height)
  for (distance, market) in [(300.0, 13), (50_000.0, 999)] {
    tab.scroll_by(css("dialog"), 0.0, distance)
    expect tab.count(css("a[href$='={market}']")) == 1 and tab.count(css(".off-the-map a")) < 50
    close = tab.bounding_box("Close")
    expect close.y >= 0.0 and close.y + close.height <= F64(height)
  }

  tab.click(css("a[href$='=999']"))
  expect tab.is_visible("Market 999: Open water")
}

test "Tab goes down a long list in order, and never stops behind the buttons" {
  set_time_limit(120s)
  tab = open_map_after_giving_up_in(List.filled_by(100, i => 13 + i))
  tab.resize(320, 568)
  tab.focus(css("nav a[href$='=12']"))
  for market in 13..40 {
    tab.press("tab")
    expect tab.is_focused(css("a[href$='={market}']"))
    expect not tab.bounding_box(css(":focus")).overlaps(tab.bounding_box(css("dialog footer")))
  }
}

test "a market that has only a plan is listed until that's cleared, and each keeps its own" {
  set_time_limit(120s)
  tab = open_tab("/?market=12")
  plan_step(tab, "Arun", "2 pineapples", "1 coconut")
  plan_step(tab, "Linh", "1 pineapple", "1 mangosteen")
  plan_step(tab, "Wayan", "2 pineapples", "2 limes")
  plan_step(tab, "Noor", "3 pineapples", "2 mangoes")
  plan_step(tab, "Bao", "2 pineapples", "3 mangosteens")
  expect verdicts(tab) == ["A sure yes.", says_yes(50), says_yes(50), says_yes(75), says_yes(33)]
  expect plan_summary(tab).starts_with("6% ")

  tab.visit("/?market=42")
  plan_step(tab, "Bao", "3 pineapples", "9 limes")
  tab.click("Market 42: Open water")
  expect tab.texts(css(".off-the-map a")) == ["Market 42"]
  expect tab.name_of(css(".off-the-map .stars")) == "0 of 3 stars"
  tab.click(css("nav a[href$='=12']"))
  expect steps(tab).size == 5

  tab.visit("/?market=42")
  tab.click("Clear the plan")
  tab.click("Market 42: Open water")
  expect tab.is_visible("The river") and tab.count(css(".off-the-map")) == 0
}

test "a market whose plan can't be read is listed, so that its warning can be found" {
  set_time_limit(120s)
  tab = open_map_after_giving_up_in([50])
  for market in [50, 42, 3] { tab.store(:unsent, "pineapple-plan-{market}", "[") }
  expect tab.texts(css(".off-the-map a")) == ["Market 42", "Market 50"]
}
