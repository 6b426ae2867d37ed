// Games that outlast a reload, a crash, a new release or damage. Plans are in plans.tests, and full
// storage in full_storage.tests.
import test_tabs { BrowserTab, TabStorageArea, css, open_tab, role }
import ./helpers {
  cargo, clock, damaged_game, damaged_games, give_up, offer, play_afresh, saved_games,
  stars_on_the_map, win,
}

with test_tabs

test "a reload doesn't undo a trade or lose the chart" {
  tab = open_tab("/")
  offer(tab, "Arun", "1 pineapple", "1 coconut")
  tab.reload()
  expect cargo(tab, 0) == "9 pineapples and 1 coconut"
  expect clock(tab) == "Day 1 · 1 offer"
  tab.click("Trade with Arun")
  expect tab.name_of(css(".chart-row.coconut")) == "coconut: 1–6"
}

// A browser that's killed can lose its last minute of writes to :local, which here is all of them.
fn crash(tab: BrowserTab) {
  for key in tab.stored_keys(:local) { tab.store(:local, key, none, is_heard: false) }
  tab.reload()
}

test "a crash doesn't take back a yes or a win" {
  tab = open_tab("/")
  win(tab)
  crash(tab)
  expect cargo(tab, 0) == "6 pineapples, 3 coconuts and 10 limes"
  expect tab.count(css(".prize .lit")) == 3
}

type Deed = be_refused | trade | be_stranded | give_up | come_back | win | wipe | trade_afresh

fn carry_out(tab: BrowserTab, deed: Deed) {
  match deed {
    :be_refused => offer(tab, "Mali", "1 pineapple", "3 limes")
    :trade | :trade_afresh => offer(tab, "Mali", "1 pineapple", "1 lime")
    :be_stranded => offer(tab, "Arun", "9 pineapples", "1 coconut")
    :give_up => tab.click("Show the answer")
    :come_back => tab.click("Come back tomorrow")
    :win => win(tab)
    :wipe => play_afresh(tab)
  }
}

test "whatever the player has just done, a crash loses no more than a reload" {
  set_time_limit(120s)
  tab = open_tab("/")
  for deed in Deed.all[..each(1..=Deed.all.size)] { carry_out(tab, deed) }
  tab.reload()
  before = tab.screen()
  crash(tab)
  expect tab.screen() == before
}

test "a saved move can't conjure fruit" {
  tab = open_tab("/")
  swap = `{"give":{"counts":[COUNT,0,0,0,0]},"get":{"counts":[0,0,1,0,0]}}`
  text = `{"moves":[[1,[{"offer":{"to":1,"swap":` + swap + `}}]]]}`
  area = each(TabStorageArea.local, TabStorageArea.unsent)
  tab.store(area, "pineapple-journal", text.replace("COUNT", "1"))
  expect cargo(tab, 0) == "9 pineapples and 1 coconut"
  tab.store(area, "pineapple-journal", text.replace("COUNT", each("11", "-1", "1.5")))
  tab.reload()
  expect cargo(tab, 0) == "10 pineapples"
}

test "games that the first release saved still mean the same" {
  set_time_limit(120s)
  tab = open_tab("/")
  tab.store(:local, "pineapple-journal", saved_games.utf8_lossy())
  tab.reload()
  expect clock(tab) == "Day 2 · 5 offers"

  // One of the three offers to Noor came after the dead end, so she never heard it.
  tab.click("Trade with Noor")
  expect tab.texts(css(".answers b")) == ["Yes", "Yes"]

  tab.click("Market 12: The Delta")
  expect stars_on_the_map(tab) == [2, 1, 3, 3, 3, 3, 3, 3, 3, 3, 3, 1]

  tab.visit("/?market=999")
  expect tab.is_visible("The traders tell all")
}

test "the first release's games are kept when play goes on, and one that's wiped stays wiped" {
  set_time_limit(120s)
  tab = open_tab("/?market=1")
  tab.store(:local, "pineapple-journal", saved_games.utf8_lossy())
  tab.reload()
  play_afresh(tab)
  offer(tab, "Arun", "1 pineapple", "2 coconuts")
  if each(false, true) { crash(tab) } else { tab.reload() }
  expect cargo(tab, 0) == "9 pineapples and 2 coconuts"

  tab.click("Market 1: Heron Creek")
  expect stars_on_the_map(tab) == [0, 1, 3, 3, 3, 3, 3, 3, 3, 3, 3, 1]
}

test "one bad move in each of two old games costs just those two, wherever they were saved" {
  set_time_limit(120s)
  area = each(TabStorageArea.local, TabStorageArea.unsent)
  tab = open_tab("/")
  tab.store(area, "pineapple-journal", saved_games.utf8_lossy().replace("give_up", "shrug"))
  tab.reload()
  tab.click("Market 12: The Delta")
  expect stars_on_the_map(tab) == [2, 0, 3, 3, 3, 3, 3, 3, 3, 3, 3, 1]
  expect tab.texts(css(".off-the-map a")) == ["Market 999"]
  expect tab.name_of(css(".off-the-map .stars")) == "0 of 3 stars"

  for number in [1, 2, 3, 12, 13, 999] {
    tab.visit("/?market={number}")
    expect tab.texts(role(:alert)) == if number is 2 | 999 { [damaged_game] } else { [] }
  }
}

// Wins market 1, gives up in market 2, and then damages that move.
fn open_with_market_2_damaged() -> BrowserTab {
  tab = open_tab("/")
  win(tab)
  tab.visit("/?market=2")
  give_up(tab)
  sound = tab.stored(:unsent, "pineapple-journal") else panic("nothing was saved")
  tab.store(:unsent, "pineapple-journal", sound.replace("give_up", "shrug"))
  tab.reload()
  tab
}

test "a damaged game costs just its own market" {
  set_time_limit(120s)
  tab = open_with_market_2_damaged()
  tab.visit("/?market=1")
  expect tab.count(css(".prize .lit")) == 3 and tab.count(role(:alert)) == 0
  tab.visit("/?market=2")
  expect clock(tab) == "Day 1 · 0 offers"
  expect tab.texts(role(:alert)) == [damaged_game]
}

test "a market's warning lasts until the next move there, and its damaged text for good" {
  set_time_limit(120s)
  tab = open_with_market_2_damaged()
  tab.visit("/?market=3")
  offer(tab, "Dara", "5 pineapples", "10 limes")
  tab.reload()
  third = tab.screen()
  tab.visit("/?market=2")
  expect tab.texts(role(:alert)) == [damaged_game]

  offer(tab, "Wayan", "6 pineapples", "9 limes")
  tab.reload()
  expect tab.count(role(:alert)) == 0 and cargo(tab, 0) == "4 pineapples and 9 limes"
  tab.visit("/?market=3")
  expect tab.screen() == third and cargo(tab, 0) == "5 pineapples and 10 limes"
  tab.visit("/?market=1")
  expect tab.count(css(".prize .lit")) == 3
  expect tab.stored(:unsent, "pineapple-journal")?.contains("shrug") == true
}

test "damage doesn't bring back a game that was wiped" {
  set_time_limit(120s)
  (sound, damaged) = each(("give_up", "shrug"), ("]", ""))
  tab = open_tab("/?market=1")
  tab.store(:local, "pineapple-journal", saved_games.utf8_lossy())
  play_afresh(tab)
  wiped = tab.stored(:unsent, "pineapple-journal") else panic("nothing was saved")
  tab.store(:unsent, "pineapple-journal", wiped.replace(sound, damaged))
  tab.reload()
  expect clock(tab) == "Day 1 · 0 offers"
}

test "however the journal is damaged, that's said, and playing on doesn't destroy it" {
  set_time_limit(120s)
  sound = `{"moves":[[2,["give_up"]]],"last_played":1}`
  (damaged, said) = each(
    (sound.replace("}", ""), damaged_games),
    (sound.replace("moves", "mover"), damaged_games),
    (sound.replace("[2,", "[1000,"), damaged_games),
    (sound.replace(`2,["give_up"`, "1,[7"), damaged_game),
  )

  area = each(TabStorageArea.local, TabStorageArea.unsent)
  tab = open_tab("/")
  tab.store(area, "pineapple-journal", sound)
  expect tab.count(role(:alert)) == 0
  tab.store(area, "pineapple-journal", damaged)
  expect tab.texts(role(:alert)) == [said]

  offer(tab, "Arun", "1 pineapple", "2 coconuts")
  expect tab.count(role(:alert)) == 0 and cargo(tab, 0) == "9 pineapples and 2 coconuts"
  expect tab.stored_keys(area).any(key => tab.stored(area, key) == damaged)
}
