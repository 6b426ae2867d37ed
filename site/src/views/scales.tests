import test_tabs { css, open_tab }
import ../helpers { fill_baskets, offer }

with test_tabs

test "before any answer, the scales waver and give nothing away" {
  tab = open_tab("/")
  fill_baskets(tab, "Arun", "2 pineapples", "3 coconuts")
  expect tab.texts(css(".pan text")) == ["worth 12 to Arun", "worth 3–36 to Arun"]
  expect tab.count(css(".pan use[href='#shape-coconut']")) == 3
  expect tab.count(css(".lean-unsure")) == 1
}

test "once a value is known, the heavier basket goes down" {
  tab = open_tab("/")
  offer(tab, "Arun", "1 pineapple", "3 coconuts")
  offer(tab, "Arun", "1 pineapple", "2 coconuts")
  for (coconuts, worth, side) in [(3, "9", "left"), (4, "12", "level"), (5, "15", "right")] {
    fill_baskets(tab, "Arun", "2 pineapples", "{coconuts} coconuts")
    expect tab.texts(css(".pan tspan")) == ["12", worth]
    expect tab.count(css(".lean-{side}")) == 1
  }
}
