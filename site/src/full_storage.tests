// What becomes of moves and plans that storage has refused, with one tab or two.
import random
import test_tabs { BrowserTab, css, open_tab, role }
import ./helpers {
  cargo, clock, go_by_the_map, offer, offer_outside, plan_step, plan_the_loop, play_afresh, steps,
  the_loop, win,
}

with test_tabs

test "once there's room, a move saves the earlier ones, and keeps what another tab has saved" {
  set_time_limit(120s)
  (a, b) = (open_tab("/?market=1"), open_tab("/?market=2"))
  a.set_storage_full(true)
  offer(a, "Arun", "4 pineapples", "8 coconuts")
  a.set_storage_full(false)
  offer(b, "Wayan", "2 pineapples", "3 limes")
  offer(a, "Mali", "5 coconuts", "10 limes")
  warnings = a.texts(role(:alert))
  go_by_the_map(a, 3)
  offer(a, "Dara", "5 pineapples", "10 limes")

  for tab in [a, b] { tab.reload() }
  expect cargo(a, 0) == "5 pineapples and 10 limes" and cargo(b, 0) == "8 pineapples and 3 limes"
  go_by_the_map(a, 1)
  expect clock(a) == "Day 1 · 2 offers" and a.name_of(css(".prize .stars")) == "3 of 3 stars"
  expect warnings == []
}

test "a wipe that couldn't be saved is saved by a move elsewhere, with any moves after it" {
  set_time_limit(120s)
  (a, b) = (open_tab("/?market=1"), open_tab("/?market=2"))
  win(a)
  a.set_storage_full(true)
  play_afresh(a)
  has_traded = each(false, true)
  if has_traded { offer(a, "Arun", "1 pineapple", "2 coconuts") }
  a.set_storage_full(false)
  offer(b, "Wayan", "2 pineapples", "3 limes")
  go_by_the_map(a, 3)
  offer(a, "Dara", "5 pineapples", "10 limes")

  expect cargo(b, 0) == "8 pineapples and 3 limes"
  b.visit("/?market=1")
  expect cargo(b, 0) == if has_traded { "9 pineapples and 2 coconuts" } else { "10 pineapples" }
}

test "unsaved moves keep a game that the tab never heard of, and the text of a damaged one" {
  set_time_limit(120s)
  tab = open_tab("/?market=1")
  tab.set_storage_full(true)
  offer(tab, "Arun", "4 pineapples", "8 coconuts")
  tab.set_storage_full(false)
  missed = `{"moves":[[2,["give_up"]],[3,["shrug"]]]}`
  tab.store(:unsent, "pineapple-journal", missed, is_heard: false)
  offer(tab, "Mali", "5 coconuts", "10 limes")

  tab.reload()
  expect tab.is_visible("The list is full!")
  expect tab.stored(:unsent, "pineapple-journal")?.contains("shrug") == true
  tab.visit("/?market=2")
  expect tab.is_visible("The traders tell all")
}

const unsaved_moves =
  "Some moves are unsaved, and will be lost when the page closes. Your next move tries again."

test "the page says that moves are unsaved, in any market, until they've been saved" {
  set_time_limit(120s)
  tab = open_tab("/?market=1")
  tab.set_storage_full(true)
  offer(tab, "Arun", "4 pineapples", "8 coconuts")
  if tab.is_visible("Dismiss") { tab.click("Dismiss") }
  offer(tab, "Mali", "5 coconuts", "10 limes")
  expect tab.is_visible("The list is full!") and tab.texts(role(:alert)) == [unsaved_moves]
  go_by_the_map(tab, 2)
  expect tab.texts(role(:alert)) == [unsaved_moves]

  tab.set_storage_full(false)
  offer(tab, "Wayan", "2 pineapples", "3 limes")
  expect tab.texts(role(:alert)) == []
  tab.reload()
  expect cargo(tab, 0) == "8 pineapples and 3 limes"
  go_by_the_map(tab, 1)
  expect tab.is_visible("The list is full!")
}

test "on a small phone, the warning is in sight from the baskets, and hides nothing that has the focus" {
  set_time_limit(120s)
  tab = open_tab("/?market=1")
  tab.resize(320, 568)
  tab.set_storage_full(true)
  offer(tab, "Arun", "4 pineapples", "8 coconuts")
  warning = tab.bounding_box(role(:alert))
  expect tab.bounding_box(css("h1")).y < 0.0 and warning.y == 0.0
  expect not tab.overflows_horizontally(css("html"))

  while not tab.is_focused("How to play") {
    tab.press("shift+tab")
    expect not tab.bounding_box(css(":focus")).overlaps(tab.bounding_box(role(:alert)))
  }
}

const unsaved_plan =
  "This plan couldn't be saved, so its changes will be lost when the page closes."

fn moves_dropped(place: Str) -> Text {
  "Your unsaved moves in {place} were dropped, as another tab has saved its own."
}

fn plan_dropped(place: Str) -> Text {
  "Your unsaved plan in {place} was dropped, as another tab has saved its own."
}

test "a saved plan wins over an unsaved one, and the tab says so until its next move there" {
  set_time_limit(120s)
  (a, b) = (open_tab("/?market=1"), open_tab("/?market=1"))
  a.set_storage_full(true)
  plan_step(a, "Mali", "1 pineapple", "1 lime")
  a.set_storage_full(false)
  plan_the_loop(b)
  seen = (steps(a), a.texts(role(:alert)))

  offer_outside(a, "Mali", "1 pineapple", "3 limes")
  for tab in [a, b] {
    expect steps(tab) == the_loop and clock(tab) == "Day 1 · 1 offer"
    expect tab.texts(role(:alert)) == []
    tab.reload()
    expect steps(tab) == the_loop and clock(tab) == "Day 1 · 1 offer"
  }

  expect seen.0 == the_loop and seen.1 == [plan_dropped("market 1")]
}

test "a saved game wins over unsaved moves, and the tab says so until its next move there" {
  set_time_limit(120s)
  (a, b) = (open_tab("/?market=1"), open_tab("/?market=1"))
  a.set_storage_full(true)
  offer(a, "Arun", "4 pineapples", "8 coconuts")
  a.set_storage_full(false)
  offer(b, "Arun", "1 pineapple", "2 coconuts")
  for tab in [a, b] {
    expect cargo(tab, 0) == "9 pineapples and 2 coconuts" and clock(tab) == "Day 1 · 1 offer"
  }

  expect a.texts(role(:alert)) == [moves_dropped("market 1")] and b.texts(role(:alert)) == []
  offer(a, "Arun", "1 pineapple", "2 coconuts")
  for tab in [a, b] {
    expect cargo(tab, 0) == "8 pineapples and 4 coconuts" and clock(tab) == "Day 1 · 2 offers"
    expect tab.texts(role(:alert)) == []
    tab.reload()
    expect cargo(tab, 0) == "8 pineapples and 4 coconuts" and clock(tab) == "Day 1 · 2 offers"
  }
}

test "a clash that a move is the first to find is told of, and costs no other unsaved work" {
  set_time_limit(120s)
  (tab, elsewhere) = (open_tab("/?market=2"), open_tab("/?market=1", browser: "other"))
  tab.set_storage_full(true)
  offer(tab, "Wayan", "2 pineapples", "3 limes")
  go_by_the_map(tab, 1)
  offer(tab, "Arun", "1 pineapple", "1 coconut")
  plan_step(tab, "Mali", "1 pineapple", "1 lime")
  tab.set_storage_full(false)

  plan_the_loop(elsewhere)
  offer_outside(elsewhere, "Arun", "1 pineapple", "2 coconuts")
  missed = each("pineapple-journal", "pineapple-plan-1")
  tab.store(:unsent, missed, elsewhere.stored(:unsent, missed), is_heard: false)
  offer_outside(tab, "Mali", "1 pineapple", "3 limes")
  if missed == "pineapple-journal" {
    expect tab.texts(role(:alert)) == [unsaved_moves, moves_dropped("market 1"), unsaved_plan]
    expect cargo(tab, 0) == "9 pineapples and 2 coconuts" and clock(tab) == "Day 1 · 1 offer"
  } else {
    expect tab.texts(role(:alert)) == [plan_dropped("market 1")] and steps(tab) == the_loop
    expect cargo(tab, 0) == "9 pineapples and 1 coconut" and clock(tab) == "Day 1 · 2 offers"
  }

  go_by_the_map(tab, 2)
  expect cargo(tab, 0) == "8 pineapples and 3 limes"
}

test "answering a question about a game that's been dropped does nothing, and the tab still says so" {
  set_time_limit(120s)
  (a, b) = (open_tab("/?market=1"), open_tab("/?market=1"))
  a.set_storage_full(true)
  offer(a, "Arun", "4 pineapples", "8 coconuts")
  a.set_storage_full(false)
  a.click("Give up")
  offer(b, "Arun", "1 pineapple", "2 coconuts")
  a.click("Show the answer")
  expect a.is_visible("Make the offer") and a.texts(role(:alert)) == [moves_dropped("market 1")]
}

test "an unsaved wipe gives way to a game that another tab has begun since" {
  set_time_limit(120s)
  (a, b) = (open_tab("/?market=1"), open_tab("/?market=1"))
  win(a)
  for tab in [a, b] {
    tab.set_storage_full(tab == a)
    play_afresh(tab)
  }

  offer(b, "Arun", "1 pineapple", "2 coconuts")
  go_by_the_map(a, 2)
  offer(a, "Wayan", "2 pineapples", "3 limes")
  b.reload()
  expect cargo(b, 0) == "9 pineapples and 2 coconuts"
  expect a.texts(role(:alert)) == [moves_dropped("market 1")]
}

// The rest plays two tabs against a model, which is written from the rules in README.md.
type Tab = a | b
type Deed = move | plan | reload
data Turn { tab: Tab, market: Market, deed: Deed, is_full: Bool }

// Neither trader would give three coconuts for a pineapple.
table Market | number: Int | coconut_seller: Str | lime_seller: Str {
  first      | 1           | "Arun"              | "Mali"
  second     | 2           | "Linh"              | "Wayan"
}

// Each turn asks for its own number of coconuts, and each tab plans with its own trader, so that
// one tab's work can't pass for the other's.
data Ask { trader: Text, wanted: Text }

fn ask(turn: Turn, number: Int) -> Ask {
  match (turn.deed, turn.tab) {
    (:plan, :a) => Ask { trader: turn.market.coconut_seller, wanted: "1 coconut" }
    (:plan, :b) => Ask { trader: turn.market.lime_seller, wanted: "1 lime" }
    else => Ask { trader: turn.market.coconut_seller, wanted: "{3 + number} coconuts" }
  }
}

type Kind = game | plan

data Model {
  saved: Map<(Kind, Market), List<Ask>> = Map(),
  unsaved: Map<(Tab, Kind, Market), List<Ask>> = Map(),
  dropped: Set<(Tab, Kind, Market)> = Set(),
}

fn Model.shown(self, tab: Tab, kind: Kind, market: Market) -> List<Ask> {
  @unsaved.get((tab, kind, market)) else @saved.get((kind, market)) else []
}

fn Model.save(edit self, tab: Tab, kind: Kind, market: Market) {
  @saved[(kind, market)] = @unsaved.swap_remove((tab, kind, market)) else return
  for other in Tab.all {
    if @unsaved.swap_remove((other, kind, market)) is not none {
      @dropped.add((other, kind, market))
    }
  }
}

fn Model.play(edit self, turn: Turn, asked: Ask) {
  if turn.deed == :reload {
    @unsaved.retain((key, _) => key.0 != turn.tab)
    @dropped.retain(key => key.0 != turn.tab)
    return
  }

  kind: Kind = if turn.deed == :move { :game } else { :plan }
  @unsaved[(turn.tab, kind, turn.market)] = @shown(turn.tab, kind, turn.market) + [asked]
  @dropped.retain(key => key.0 != turn.tab or key.2 != turn.market)
  if turn.is_full { return }

  @save(turn.tab, :plan, turn.market)
  if turn.deed == :move {
    for market in Market.all { @save(turn.tab, :game, market) }
  }
}

fn Model.warnings(self, tab: Tab, open: Market) -> List<Text> {
  var said = List<Text>()
  if @unsaved.any((key, _) => key.0 == tab and key.1 == :game) { said.push(unsaved_moves) }
  for kind in Kind.all {
    markets = Market.all.filter(market => @dropped.has((tab, kind, market)))
    if markets.is_empty() { continue }
    place = markets.map(market => "market {market.number}").join(" and ")
    said.push(if kind == :game { moves_dropped(place) } else { plan_dropped(place) })
  }

  if @unsaved.has((tab, :plan, open)) { said.push(unsaved_plan) }
  said
}

fn play(tab: BrowserTab, turn: Turn, asked: Ask) {
  tab.set_storage_full(turn.is_full)
  match turn.deed {
    :move => offer_outside(tab, asked.trader, "1 pineapple", asked.wanted)
    :plan => plan_step(tab, asked.trader, "1 pineapple", asked.wanted)
    :reload => tab.reload()
  }

  if tab.is_visible("Dismiss") { tab.click("Dismiss") }
}

fn go_to(tab: BrowserTab, market: Market) {
  if tab.address() != "/?market={market.number}" { go_by_the_map(tab, market.number) }
}

fn expect_as_modeled(tab: BrowserTab, which: Tab, model: Model) {
  market = if tab.address() == "/?market=1" { Market.first } else { Market.second }
  game = model.shown(which, :game, market)
  expect clock(tab) == "Day 1 · {game.size.with_noun("offer", "offers")}"
  if game.last() is some(asked) {
    expect tab.has_text(css("#reply"), "refused 1 pineapple for {asked.wanted}.")
  }

  planned = model.shown(which, :plan, market)
  expect steps(tab).size == planned.size
  for i, step in steps(tab) {
    expect step == "{i + 1}. {planned[i].trader}: 1 pineapple for {planned[i].wanted}"
  }

  expect tab.texts(role(:alert)) == model.warnings(which, market)
}

// A page is too slow for hundreds of generated runs, so these are drawn from a few seeds. Clashes
// are made likely: most turns are in one market, and there's more often room as the run goes on.
fn draw_turns(seed: u64) -> List<Turn> {
  var rng = random.new(seed)
  deeds: List<Deed> = [:move, :move, :move, :move, :plan, :plan, :plan, :plan, :reload]
  List.filled_by(8, i => Turn {
    tab: Tab.all[rng.below(2)],
    market: if rng.below(4) == 0 { :second } else { :first },
    deed: deeds[rng.below(deeds.size)],
    is_full: rng.below(8) > i,
  })
}

test "whenever storage is full, and whichever tab plays, just the right work is kept" {
  set_time_limit(120s)
  tabs = [open_tab("/?market=1"), open_tab("/?market=1")]
  var model = Model {}
  for i, turn in draw_turns(u64(each(0..24))) {
    go_to(tabs[Int(turn.tab)], turn.market)
    play(tabs[Int(turn.tab)], turn, ask(turn, i))
    model.play(turn, ask(turn, i))
    for which in Tab.all { expect_as_modeled(tabs[Int(which)], which, model) }
  }

  newcomer = open_tab("/?market=1")
  for market in Market.all {
    go_to(newcomer, market)
    expect_as_modeled(newcomer, :a, Model { saved: model.saved })
  }
}
