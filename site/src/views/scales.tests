import test_tabs { css, open_tab }
import ../helpers { fill_baskets, offer }

with test_tabs

test "before any answer, the scales waver and give nothing away" {
  tab = open_tab("/")
  fill_baskets(tab, "Arun", "2 pineapples", "3 coconuts")
  expect tab.texts(css(".pan text")) == ["worth 12 to Arun", "worth 3–36 to Arun"]
  expect tab.count(css(".pan use[href='#shape-coconut']")) == 3
  expect tab.count(css(".lean-unsure")) == 1
}

test "once a value is known, the heavier basket goes down" {
  tab = open_tab("/")
  offer(tab, "Arun", "1 pineapple", "3 coconuts")
  offer(tab, "Arun", "1 pineapple", "2 coconuts")
  for (coconuts, worth, side) in [(3, "9", "left"), (4, "12", "level"), (5, "15", "right")] {
    fill_baskets(tab, "Arun", "2 pineapples", "{coconuts} coconuts")
    expect tab.texts(css(".pan tspan")) == ["12", worth]
    expect tab.count(css(".lean-{side}")) == 1
  }
}

test "a sure yes that might be even wavers, until the chart knows" {
  tab = open_tab("/")
  offer(tab, "Arun", "1 pineapple", "2 coconuts")
  fill_baskets(tab, "Arun", "2 pineapples", "4 coconuts")
  expect tab.texts(css(".pan tspan")) == ["12", "4–12"]
  expect tab.texts(css(".outlook b")) == ["A sure yes."]
  expect tab.count(css(".lean-left_or_level")) == 1

  fill_baskets(tab, "Arun", "2 pineapples", "3 coconuts")
  expect tab.texts(css(".pan tspan")) == ["12", "3–9"] and tab.count(css(".lean-left")) == 1

  offer(tab, "Arun", "1 pineapple", "3 coconuts")
  fill_baskets(tab, "Arun", "2 pineapples", "4 coconuts")
  expect tab.count(css(".lean-level")) == 1
}

test "with reduced motion, only scales that would waver show a question mark" {
  set_time_limit(120s)
  tab = open_tab("/")
  offer(tab, "Arun", "1 pineapple", "2 coconuts")
  for (coconuts, would_waver) in [(3, false), (4, true), (5, true)] {
    fill_baskets(tab, "Arun", "2 pineapples", "{coconuts} coconuts")
    for is_reduced in [false, true] {
      tab.set_reduced_motion(is_reduced)
      expect tab.is_visible(css(".doubt")) == (is_reduced and would_waver)
    }
  }
}
