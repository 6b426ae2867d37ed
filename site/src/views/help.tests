import test_tabs { BrowserTab, css, open_tab }
import ../helpers { cargo, clock, offer, start_over }

with test_tabs

fn read_help(tab: BrowserTab) -> Text {
  tab.click("How to play")
  words = tab.texts(css(".help dt, .help dd")).join(" ")
  tab.click("Back to the boats")
  words
}

test "the help warns of dead ends, and says what the percentage is" {
  words = read_help(open_tab("/"))
  expect words.contains("Every market can be solved from the start of a day")
  expect words.contains("overpaying can put the list out of reach without the page noticing")
  expect words.contains("“Start over” is the way out")
  expect words.contains("counts the combinations left, and isn't the trader's real chance")
}

test "a player who is stuck unnoticed gets the same help, and can start over" {
  tab = open_tab("/")
  before = read_help(tab)
  offer(tab, "Mali", "9 pineapples", "1 lime")
  expect tab.is_visible("Make Mali an offer") and cargo(tab, 0) == "1 pineapple and 1 lime"
  expect read_help(tab) == before

  start_over(tab)
  expect cargo(tab, 0) == "10 pineapples" and clock(tab) == "Day 2 · 0 offers"
}

test "the help explains plans" {
  words = read_help(open_tab("/"))
  expect words.contains("line up as many as 12 swaps without offering any")
  expect words.contains("“Offer step 1” makes a real offer")
}
