import test_tabs { BrowserTab, css, open_tab }
import ../helpers { fill_baskets, offer, plan_step }

with test_tabs

// Reads a row's drawing from 1 to 12. An x is crossed off, an o is a plain bar, a Y or an N is
// wholly one answer's color, a ? has both, and a - is wholly faded.
fn row(tab: BrowserTab, fruit: Str) -> Text {
  List.filled_by(12, i => mark(tab, ".chart-row.{fruit} [data-value='{i + 1}']")).join("")
}

fn mark(tab: BrowserTab, cell: Str) -> Text {
  if tab.count(css("{cell} .cross")) == 1 { return "x" }
  if tab.count(css("{cell} [height='0']")) == 1 { return "-" }
  if tab.count(css("{cell} .open")) == 1 { return "o" }
  if tab.count(css("{cell} .yes")) == 0 { return "N" }
  if height(tab, "{cell} .yes") == height(tab, "{cell} .no") { "Y" } else { "?" }
}

fn height(tab: BrowserTab, bar: Str) -> F64? { tab.attribute(css(bar), "height")?.to_float() }

test "a no and a yes close in on Arun's coconuts, and say nothing about Mali" {
  tab = open_tab("/")
  offer(tab, "Arun", "1 pineapple", "3 coconuts")
  expect row(tab, "coconut") == "xxoooooooooo"
  expect tab.name_of(css(".chart-row.coconut")) == "coconut: 3–12"

  offer(tab, "Arun", "1 pineapple", "2 coconuts")
  expect row(tab, "coconut") == "xxoxxxxxxxxx" and row(tab, "lime") == "oooooooooooo"
  expect tab.texts(css(".answers b")) == ["Yes", "No"]
  expect tab.name_of(css(".answers li:last-child .basket-line:last-child")) == "3 coconuts"

  tab.click("Trade with Mali")
  expect row(tab, "coconut") == "oooooooooooo" and tab.count(css(".answers li")) == 0
}

test "the chart shows how each value would answer the offer in the baskets" {
  tab = open_tab("/")
  fill_baskets(tab, "Mali", "2 pineapples", "3 limes")
  expect row(tab, "lime") == "YYYYNNNNNNNN" and row(tab, "coconut") == "????????????"
  expect tab.texts(css(".outlook b")) == ["33% of the chart says yes,"]
}

test "an answer that's already known is announced" {
  tab = open_tab("/")
  offer(tab, "Arun", "1 pineapple", "2 coconuts")
  fill_baskets(tab, "Arun", "2 pineapples", "4 coconuts")
  expect tab.texts(css(".outlook b")) == ["A sure yes."]
  fill_baskets(tab, "Arun", "1 pineapple", "7 coconuts")
  expect tab.texts(css(".outlook b")) == ["A sure no."]
}

test "a bar is taller where more of the other values fit" {
  tab = open_tab("/")
  offer(tab, "Arun", "1 pineapple", "2 coconuts")
  offer(tab, "Mali", "1 coconut", "2 limes")
  expect row(tab, "coconut") == "xooooooooooo" and row(tab, "lime") == "ooooooxxxxxx"

  // A coconut of 12 goes with six values for a lime, and a coconut of 6 with three.
  expect height(tab, ".coconut [data-value='12'] .open") == 50.0
  expect height(tab, ".coconut [data-value='6'] .open") == 25.0
}

test "the comparison has each trader's range for each fruit" {
  tab = open_tab("/")
  offer(tab, "Arun", "1 pineapple", "2 coconuts")
  offer(tab, "Mali", "1 pineapple", "1 coconut")
  tab.click("Everyone")
  expect tab.name_of(css(".coconut .arun")) == "coconut to Arun: 1–3"
  expect tab.name_of(css(".coconut .mali")) == "coconut to Mali: 7–12"
  expect tab.name_of(css(".lime .mali")) == "lime to Mali: 1–12"

  // The columns for 7 and 12 are centered on 218 and 348.
  expect tab.attribute(css(".coconut .mali rect"), "x") == "208"
  expect tab.attribute(css(".coconut .mali rect"), "width") == "150"
}

test "a planned step's preview goes by the earlier steps, which cross nothing off" {
  tab = open_tab("/")
  plan_step(tab, "Arun", "1 pineapple", "2 coconuts")
  expect row(tab, "coconut") == "ooo---------" and tab.is_visible("would refuse an earlier step")
  expect tab.name_of(css(".chart-row.coconut")) == "coconut: 1–12"
  fill_baskets(tab, "Arun", "1 pineapple", "3 coconuts")
  expect row(tab, "coconut") == "YYN---------"

  tab.click("Trade with Mali")
  expect row(tab, "coconut") == "oooooooooooo"
  tab.click("Trade with Arun")
  tab.click("Real offer")
  expect row(tab, "coconut") == "oooooooooooo" and tab.count(css(".faded")) == 0
}
