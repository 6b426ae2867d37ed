// What becomes of moves and plans that storage has refused, with one tab or two.
import test_tabs { css, open_tab, role }
import ./helpers {
  cargo, clock, damaged_game, damaged_plan, go_by_the_map, moves_dropped, offer, offer_outside,
  plan_dropped, plan_step, plan_the_loop, play_afresh, saved_games, stars_on_the_map, steps,
  the_loop, unsaved_moves, unsaved_plan, win,
}

with test_tabs

test "the game can still be played when nothing can be saved" {
  tab = open_tab("/")
  tab.set_storage_full(true)
  win(tab)
  expect tab.is_visible("The list is full!")
}

test "once there's room, a move saves the earlier ones, and keeps what another tab has saved" {
  set_time_limit(120s)
  (a, b) = (open_tab("/?market=1"), open_tab("/?market=2"))
  a.set_storage_full(true)
  offer(a, "Arun", "4 pineapples", "8 coconuts")
  a.set_storage_full(false)
  offer(b, "Wayan", "2 pineapples", "3 limes")
  offer(a, "Mali", "5 coconuts", "10 limes")
  warnings = a.texts(role(:alert))
  go_by_the_map(a, 3)
  offer(a, "Dara", "5 pineapples", "10 limes")

  for tab in [a, b] { tab.reload() }
  expect cargo(a, 0) == "5 pineapples and 10 limes" and cargo(b, 0) == "8 pineapples and 3 limes"
  go_by_the_map(a, 1)
  expect clock(a) == "Day 1 · 2 offers" and a.name_of(css(".prize .stars")) == "3 of 3 stars"
  expect warnings == []
}

test "a wipe that couldn't be saved is saved by a move elsewhere, with any moves after it" {
  set_time_limit(120s)
  (a, b) = (open_tab("/?market=1"), open_tab("/?market=2"))
  win(a)
  a.set_storage_full(true)
  play_afresh(a)
  has_traded = each(false, true)
  if has_traded { offer(a, "Arun", "1 pineapple", "2 coconuts") }
  a.set_storage_full(false)
  offer(b, "Wayan", "2 pineapples", "3 limes")
  go_by_the_map(a, 3)
  offer(a, "Dara", "5 pineapples", "10 limes")

  expect cargo(b, 0) == "8 pineapples and 3 limes"
  b.visit("/?market=1")
  expect cargo(b, 0) == if has_traded { "9 pineapples and 2 coconuts" } else { "10 pineapples" }
}

test "unsaved moves keep a game that the tab never heard of, and the text of a damaged one" {
  set_time_limit(120s)
  tab = open_tab("/?market=1")
  tab.set_storage_full(true)
  offer(tab, "Arun", "4 pineapples", "8 coconuts")
  tab.set_storage_full(false)
  missed = `{"moves":[[2,["give_up"]],[3,["shrug"]]]}`
  tab.store(:unsent, "pineapple-journal", missed, is_heard: false)
  offer(tab, "Mali", "5 coconuts", "10 limes")

  tab.reload()
  expect tab.is_visible("The list is full!")
  expect tab.stored(:unsent, "pineapple-journal")?.contains("shrug") == true
  tab.visit("/?market=2")
  expect tab.is_visible("The traders tell all")
}

test "the first release's games come along even if storage is full at the first move" {
  set_time_limit(120s)
  tab = open_tab("/?market=13")
  tab.store(:local, "pineapple-journal", saved_games.utf8_lossy())
  tab.set_storage_full(true)
  offer(tab, "Wayan", "3 pineapples", "9 limes")
  tab.set_storage_full(false)
  offer(tab, "Noor", "6 limes", "8 mangosteens")
  tab.reload()
  expect tab.count(css(".prize .lit")) == 3

  tab.click("Market 13: Open water")
  expect stars_on_the_map(tab) == [2, 1, 3, 3, 3, 3, 3, 3, 3, 3, 3, 1]
}

test "the page says that moves are unsaved, in any market, until they've been saved" {
  set_time_limit(120s)
  tab = open_tab("/?market=1")
  tab.set_storage_full(true)
  offer(tab, "Arun", "4 pineapples", "8 coconuts")
  offer(tab, "Mali", "5 coconuts", "10 limes")
  expect tab.is_visible("The list is full!") and tab.texts(role(:alert)) == [unsaved_moves]
  go_by_the_map(tab, 2)
  expect tab.texts(role(:alert)) == [unsaved_moves]

  tab.set_storage_full(false)
  offer(tab, "Wayan", "2 pineapples", "3 limes")
  expect tab.texts(role(:alert)) == []
  tab.reload()
  expect cargo(tab, 0) == "8 pineapples and 3 limes"
  go_by_the_map(tab, 1)
  expect tab.is_visible("The list is full!")
}

test "unsaved moves are warned of before a damaged game and plan, and one move ends all three" {
  set_time_limit(120s)
  tab = open_tab("/?market=1")
  tab.store(:unsent, "pineapple-journal", `{"moves":[[2,["shrug"]]]}`)
  tab.store(:unsent, "pineapple-plan-2", "[")
  expect tab.texts(role(:alert)) == []
  tab.set_storage_full(true)
  offer(tab, "Arun", "4 pineapples", "8 coconuts")
  go_by_the_map(tab, 2)
  expect tab.texts(role(:alert)) == [unsaved_moves, damaged_game, damaged_plan]

  tab.set_storage_full(false)
  offer(tab, "Wayan", "2 pineapples", "3 limes")
  expect tab.texts(role(:alert)) == []
  tab.reload()
  go_by_the_map(tab, 1)
  expect cargo(tab, 0) == "6 pineapples and 8 coconuts"
}

test "a journal that's damaged while moves are unsaved costs no game, and its text is kept" {
  set_time_limit(120s)
  tab = open_tab("/?market=1")
  offer(tab, "Arun", "1 pineapple", "2 coconuts")
  tab.set_storage_full(true)
  offer(tab, "Arun", "1 pineapple", "2 coconuts")
  tab.set_storage_full(false)
  tab.store(:unsent, "pineapple-journal", "[")
  expect tab.texts(role(:alert)) == [unsaved_moves]

  offer(tab, "Arun", "1 pineapple", "2 coconuts")
  tab.reload()
  expect cargo(tab, 0) == "7 pineapples and 6 coconuts" and tab.texts(role(:alert)) == []
  expect tab.stored(:unsent, "pineapple-journal.unread") == "["
}

test "on a small phone, the warning is in sight from the baskets, and hides nothing that has the focus" {
  set_time_limit(120s)
  tab = open_tab("/?market=1")
  tab.resize(320, 568)
  tab.set_storage_full(true)
  offer(tab, "Arun", "4 pineapples", "8 coconuts")
  warning = tab.bounding_box(role(:alert))
  expect tab.bounding_box(css("h1")).y < 0.0 and warning.y == 0.0
  expect not tab.overflows_horizontally(css("html"))

  while not tab.is_focused("How to play") {
    tab.press("shift+tab")
    expect not tab.bounding_box(css(":focus")).overlaps(tab.bounding_box(role(:alert)))
  }
}

test "a plan that can't be saved says so, and is saved by a later change" {
  tab = open_tab("/")
  tab.set_storage_full(true)
  plan_step(tab, "Arun", "4 pineapples", "8 coconuts")
  expect steps(tab) == the_loop[..1] and tab.count(css(".plan .alert")) == 1
  tab.set_storage_full(false)
  plan_step(tab, "Mali", "5 coconuts", "10 limes")
  expect tab.count(css(".plan .alert")) == 0
  tab.reload()
  expect steps(tab) == the_loop
}

test "a saved plan wins over an unsaved one, and the tab says so until its next move there" {
  set_time_limit(120s)
  (a, b) = (open_tab("/?market=1"), open_tab("/?market=1"))
  a.set_storage_full(true)
  plan_step(a, "Mali", "1 pineapple", "1 lime")
  a.set_storage_full(false)
  plan_the_loop(b)
  seen = (steps(a), a.texts(role(:alert)))

  offer_outside(a, "Mali", "1 pineapple", "3 limes")
  for tab in [a, b] {
    expect steps(tab) == the_loop and clock(tab) == "Day 1 · 1 offer"
    expect tab.texts(role(:alert)) == []
    tab.reload()
    expect steps(tab) == the_loop and clock(tab) == "Day 1 · 1 offer"
  }

  expect seen.0 == the_loop and seen.1 == [plan_dropped("market 1")]
}

test "a saved game wins over unsaved moves, and the tab says so until its next move there" {
  set_time_limit(120s)
  (a, b) = (open_tab("/?market=1"), open_tab("/?market=1"))
  a.set_storage_full(true)
  offer(a, "Arun", "4 pineapples", "8 coconuts")
  a.set_storage_full(false)
  offer(b, "Arun", "1 pineapple", "2 coconuts")
  for tab in [a, b] {
    expect cargo(tab, 0) == "9 pineapples and 2 coconuts" and clock(tab) == "Day 1 · 1 offer"
  }

  expect a.texts(role(:alert)) == [moves_dropped("market 1")] and b.texts(role(:alert)) == []
  offer(a, "Arun", "1 pineapple", "2 coconuts")
  for tab in [a, b] {
    expect cargo(tab, 0) == "8 pineapples and 4 coconuts" and clock(tab) == "Day 1 · 2 offers"
    expect tab.texts(role(:alert)) == []
    tab.reload()
    expect cargo(tab, 0) == "8 pineapples and 4 coconuts" and clock(tab) == "Day 1 · 2 offers"
  }
}

test "a clash that a move is the first to find is told of, and costs no other unsaved work" {
  set_time_limit(120s)
  (tab, elsewhere) = (open_tab("/?market=2"), open_tab("/?market=1", browser: "other"))
  tab.set_storage_full(true)
  offer(tab, "Wayan", "2 pineapples", "3 limes")
  go_by_the_map(tab, 1)
  offer(tab, "Arun", "1 pineapple", "1 coconut")
  plan_step(tab, "Mali", "1 pineapple", "1 lime")
  tab.set_storage_full(false)

  plan_the_loop(elsewhere)
  offer_outside(elsewhere, "Arun", "1 pineapple", "2 coconuts")
  missed = each("pineapple-journal", "pineapple-plan-1")
  tab.store(:unsent, missed, elsewhere.stored(:unsent, missed), is_heard: false)
  offer_outside(tab, "Mali", "1 pineapple", "3 limes")
  if missed == "pineapple-journal" {
    expect tab.texts(role(:alert)) == [unsaved_moves, moves_dropped("market 1"), unsaved_plan]
    expect cargo(tab, 0) == "9 pineapples and 2 coconuts" and clock(tab) == "Day 1 · 1 offer"
  } else {
    expect tab.texts(role(:alert)) == [plan_dropped("market 1")] and steps(tab) == the_loop
    expect cargo(tab, 0) == "9 pineapples and 1 coconut" and clock(tab) == "Day 1 · 2 offers"
  }

  go_by_the_map(tab, 2)
  expect cargo(tab, 0) == "8 pineapples and 3 limes"
}

test "answering a question about a game that's been dropped does nothing, and the tab still says so" {
  set_time_limit(120s)
  (a, b) = (open_tab("/?market=1"), open_tab("/?market=1"))
  a.set_storage_full(true)
  offer(a, "Arun", "4 pineapples", "8 coconuts")
  a.set_storage_full(false)
  a.click("Give up")
  offer(b, "Arun", "1 pineapple", "2 coconuts")
  a.click("Show the answer")
  expect a.is_visible("Make the offer") and a.texts(role(:alert)) == [moves_dropped("market 1")]
}

test "an unsaved wipe gives way to a game that another tab has begun since" {
  set_time_limit(120s)
  (a, b) = (open_tab("/?market=1"), open_tab("/?market=1"))
  win(a)
  for tab in [a, b] {
    tab.set_storage_full(tab == a)
    play_afresh(tab)
  }

  offer(b, "Arun", "1 pineapple", "2 coconuts")
  go_by_the_map(a, 2)
  offer(a, "Wayan", "2 pineapples", "3 limes")
  b.reload()
  expect cargo(b, 0) == "9 pineapples and 2 coconuts"
  expect a.texts(role(:alert)) == [moves_dropped("market 1")]
}
