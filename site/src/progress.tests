// A move or a wipe only reaches the game that the player saw.
import test_tabs { css, open_tab }
import ./helpers { cargo, fill_baskets, offer, play_afresh, win }

with test_tabs

test "two tabs can't spend the same pineapples" {
  (first, second) = (open_tab("/"), open_tab("/"))
  fill_baskets(second, "Arun", "10 pineapples", "11 coconuts")
  offer(first, "Arun", "2 pineapples", "4 coconuts")
  expect second.count(css(".give .picked")) == 8 and second.count(css(".get .picked")) == 7
  second.click("Make the offer")
  expect cargo(first, 0) == "11 coconuts" and cargo(first, 2) == "10 pineapples and 2 limes"
}

test "playing afresh asks first, and then wipes the chart" {
  tab = open_tab("/")
  win(tab)
  tab.click("Play it afresh")
  tab.press("escape")
  expect tab.is_visible("The list is full!")
  play_afresh(tab)
  expect cargo(tab, 0) == "10 pineapples" and tab.count(css(".cross")) == 0
}

test "a question that's left open can't wipe a game that another tab has begun since" {
  (first, second) = (open_tab("/"), open_tab("/"))
  win(first)
  first.click("Play it afresh")
  play_afresh(second)
  offer(second, "Arun", "1 pineapple", "1 coconut")
  first.click("Wipe them")
  expect cargo(second, 0) == "9 pineapples and 1 coconut"
}

test "a question that's left open can't wipe a better win that another tab has had since" {
  (first, second) = (open_tab("/"), open_tab("/"))
  offer(first, "Arun", "9 pineapples", "1 coconut")
  first.click("Come back tomorrow")
  win(first)
  first.click("Play it afresh")
  play_afresh(second)
  win(second)
  first.click("Wipe them")
  expect second.count(css(".prize .lit")) == 3
}

test "a question that's left open can't end a day that another tab has begun since" {
  (ask, agree) = each(("Give up", "Show the answer"), ("Start over", "Come back tomorrow"))
  (first, second) = (open_tab("/"), open_tab("/"))
  offer(first, "Arun", "4 pineapples", "8 coconuts")
  first.click(ask)
  offer(second, "Mali", "5 coconuts", "10 limes")
  play_afresh(second)
  offer(second, "Arun", "1 pineapple", "2 coconuts")
  first.click(agree)
  expect cargo(second, 0) == "9 pineapples and 2 coconuts"
  expect second.count(css(".clock .lit")) == 3
}

test "a tab that has missed a move catches up, and doesn't trade on what it was showing" {
  (elsewhere, tab) = (open_tab("/", browser: "other"), open_tab("/"))
  offer(elsewhere, "Arun", "2 pineapples", "4 coconuts")
  missed = elsewhere.stored(:unsent, "pineapple-journal")
  tab.store(:unsent, "pineapple-journal", missed, is_heard: false)
  offer(tab, "Arun", "1 pineapple", "2 coconuts")
  expect cargo(tab, 0) == "8 pineapples and 4 coconuts"
  offer(tab, "Arun", "1 pineapple", "2 coconuts")
  expect cargo(tab, 0) == "7 pineapples and 6 coconuts"
}
