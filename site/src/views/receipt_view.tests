import test_tabs { BrowserTab, css, open_tab }
import ../helpers {
  cargo, delta_route, fill_baskets, give_up, offer, offer_each, plan_the_loop, saved_games,
  start_over, win,
}

with test_tabs

// Gives words such as "1. Arun: 4 pineapples for 8 coconuts, even" for each line, and then the
// foot.
fn read_receipt(tab: BrowserTab) -> List<Text> {
  lines = List.filled_by(tab.count(css(".receipt li")), i => {
    line = ".receipt li:nth-child({i + 1})"
    give = tab.name_of(css("{line} .basket-line:first-child"))
    get = tab.name_of(css("{line} .basket-line:last-child"))
    remarks = tab.texts(css("{line} .cost, {line} strong")).map(remark => ", {remark}")
    "{tab.texts(css("{line} b")).join("")}: {give} for {get}{remarks.join("")}"
  })

  lines + tab.texts(css(".receipt p"))
}

const for_the_loop: List<Text> = [
  "1. Arun: 4 pineapples for 8 coconuts, even",
  "2. Mali: 5 coconuts for 10 limes, overpaid 1 2/3 pineapples, Your costliest trade",
  "In all, you overpaid 1 2/3 pineapples.",
]

test "a win has a receipt, whose total is the win's, and a reload keeps it" {
  tab = open_tab("/")
  expect tab.count(css(".receipt")) == 0
  win(tab)
  expect read_receipt(tab) == for_the_loop
  expect tab.texts(css(".summary"))
    == ["It took you 2 offers, and you overpaid by 1 2/3 pineapples in all."]

  tab.reload()
  expect read_receipt(tab) == for_the_loop
}

test "a win by even trades overpaid nothing, and has no costliest trade" {
  tab = open_tab("/")
  offer(tab, "Arun", "4 pineapples", "8 coconuts")
  offer(tab, "Mali", "5 coconuts", "12 limes")
  expect tab.name_of(css(".prize .stars")) == "3 of 3 stars"
  expect tab.texts(css(".summary")) == ["It took you 2 offers, and you never overpaid."]
  expect read_receipt(tab) == [
    "1. Arun: 4 pineapples for 8 coconuts, even",
    "2. Mali: 5 coconuts for 12 limes, even",
    "In all, you overpaid nothing.",
  ]
}

test "a refusal has no line, and a mixed basket is priced whole" {
  set_time_limit(120s)
  tab = open_tab("/")
  offer(tab, "Arun", "3 pineapples", "8 coconuts")
  offer(tab, "Arun", "4 pineapples", "8 coconuts")
  fill_baskets(tab, "Mali", "1 pineapple", "3 limes")
  tab.click("Give 1 coconut")
  tab.click("Make the offer")
  offer(tab, "Mali", "4 coconuts", "7 limes")
  expect tab.texts(css(".summary"))
    == ["It took you 4 offers, and you overpaid by 2 2/3 pineapples in all."]
  expect read_receipt(tab) == [
    "1. Arun: 4 pineapples for 8 coconuts, even",
    "2. Mali: 1 pineapple and 1 coconut for 3 limes, overpaid 1/2 pineapple",
    "3. Mali: 4 coconuts for 7 limes, overpaid 2 1/6 pineapples, Your costliest trade",
    "In all, you overpaid 2 2/3 pineapples.",
  ]
}

test "in a tie, only the earliest trade is called the costliest" {
  tab = open_tab("/")
  offer(tab, "Arun", "1 pineapple", "2 coconuts")
  for _ in 0..2 { offer(tab, "Arun", "1 pineapple", "1 coconut") }
  give_up(tab)
  expect read_receipt(tab) == [
    "1. Arun: 1 pineapple for 2 coconuts, even",
    "2. Arun: 1 pineapple for 1 coconut, overpaid 1/2 pineapple, Your costliest trade",
    "3. Arun: 1 pineapple for 1 coconut, overpaid 1/2 pineapple",
    "In all, you overpaid 1 pineapple.",
  ]
}

test "a step that was only planned has no line, and an even trade isn't the costliest" {
  set_time_limit(120s)
  tab = open_tab("/")
  plan_the_loop(tab)
  tab.click("Offer step 1 to Arun")
  give_up(tab)
  expect read_receipt(tab)
    == ["1. Arun: 4 pineapples for 8 coconuts, even", "In all, you overpaid nothing."]
}

test "with no trades, the receipt says so" {
  tab = open_tab("/")
  offer(tab, "Arun", "3 pineapples", "8 coconuts")
  give_up(tab)
  expect read_receipt(tab) == ["You made no trades today."]
}

test "starting over shows no receipt, and the next day's leaves out the day before" {
  tab = open_tab("/")
  offer(tab, "Mali", "1 pineapple", "1 lime")
  start_over(tab)
  expect tab.count(css(".receipt")) == 0 and cargo(tab, 0) == "10 pineapples"
  win(tab)
  expect tab.name_of(css(".prize .stars")) == "1 of 3 stars" and read_receipt(tab) == for_the_loop
}

test "at a dead end, the amounts are held back until the answer is shown" {
  tab = open_tab("/")
  offer(tab, "Arun", "1 pineapple", "2 coconuts")
  offer(tab, "Arun", "9 pineapples", "1 coconut")
  expect tab.is_visible("That was too generous") and tab.count(css(".costliest")) == 0
  expect read_receipt(tab) == [
    "1. Arun: 1 pineapple for 2 coconuts",
    "2. Arun: 9 pineapples for 1 coconut",
    "What you overpaid would give the traders' values away. “Show the answer” fills it in.",
  ]

  tab.click("Show the answer")
  expect tab.count(css(".costliest")) == 1
  expect read_receipt(tab) == [
    "1. Arun: 1 pineapple for 2 coconuts, even",
    "2. Arun: 9 pineapples for 1 coconut, overpaid 8 1/2 pineapples, Your costliest trade",
    "In all, you overpaid 8 1/2 pineapples.",
  ]
}

const for_market_12: List<Text> = [
  "1. Noor: 3 pineapples for 8 mangoes, overpaid 1/3 pineapple",
  "2. Arun: 6 mangoes for 9 coconuts, even",
  "3. Bao: 6 coconuts for 11 mangosteens, overpaid 5/6 pineapple, Your costliest trade",
  "4. Wayan: 3 mangosteens for 9 limes, even",
  "5. Linh: 5 limes for 10 pineapples, even",
  "In all, you overpaid 1 1/6 pineapples.",
]

test "the largest market's receipt fits a phone" {
  set_time_limit(120s)
  tab = open_tab("/?market=12")
  tab.resize(390, 800)
  offer_each(tab, delta_route)
  expect read_receipt(tab) == for_market_12
  expect not tab.overflows_horizontally(css("html"))
    and not tab.overflows_horizontally(css(".receipt"))
}

test "so does a trade of all five fruits" {
  set_time_limit(120s)
  tab = open_tab("/?market=12")
  tab.resize(320, 568)
  offer_each(tab, delta_route[..4])
  fill_baskets(tab, "Linh", "9 limes", "10 pineapples")
  for give in ["2 mangoes", "3 coconuts", "8 mangosteens"] { tab.click("Give {give}") }
  tab.click("Make the offer")
  tab.click("Show the answer")
  expect tab.count(css(".receipt .cost")) == 5
  expect not tab.overflows_horizontally(css("html"))
    and not tab.overflows_horizontally(css(".receipt"))
}

test "games that the first release saved have receipts" {
  set_time_limit(120s)
  tab = open_tab("/?market=1")
  tab.store(:local, "pineapple-journal", saved_games.utf8_lossy())
  tab.reload()
  expect read_receipt(tab) == for_the_loop
  tab.visit("/?market=12")
  expect read_receipt(tab) == for_market_12
}
