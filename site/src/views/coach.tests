import test_tabs { css, open_tab }
import ../helpers { cargo, offer, start_over }

with test_tabs

test "the first suggestion costs nothing, and the note follows the answers" {
  tab = open_tab("/")
  expect tab.has_text(css(".coach"), "offer Mali 1 pineapple for 3 limes")
  offer(tab, "Mali", "1 pineapple", "3 limes")
  expect cargo(tab, 0) == "10 pineapples" and tab.count(css(".cross")) == 2
  expect tab.has_text(css(".coach"), "A no costs no fruit")
  offer(tab, "Arun", "1 pineapple", "2 coconuts")
  expect tab.has_text(css(".coach"), "A yes is final")
}

test "later markets have no note, but the rules are a click away" {
  tab = open_tab("/?market=2")
  expect tab.count(css(".coach")) == 0
  tab.click("How to play")
  expect tab.is_visible("A yes is binding.")
  tab.click("Back to the boats")
  expect not tab.is_visible("A yes is binding.")
}

test "the note moves on at the third yes, and is gone on a later day" {
  set_time_limit(120s)
  tab = open_tab("/")
  for _ in 0..2 { offer(tab, "Arun", "1 pineapple", "2 coconuts") }
  expect tab.texts(css(".coach"))[0].starts_with("A yes is final")
  offer(tab, "Arun", "1 pineapple", "2 coconuts")
  expect tab.texts(css(".coach")) == [
    "Once the chart shows where a fruit is cheap and where it's prized, trade it by the basketful.",
  ]

  start_over(tab)
  expect tab.count(css(".coach")) == 0
  expect tab.texts(css(".clock p")) == ["You've been here before, so take your time."]
}
