// Plays two tabs against a model of saving, which is written from the rules in README.md.
import random
import test_tabs { BrowserTab, css, open_tab, role }
import ./helpers {
  clock, go_by_the_map, moves_dropped, offer_outside, plan_dropped, plan_step, steps, unsaved_moves,
  unsaved_plan,
}

with test_tabs

type Tab = a | b
type Deed = move | plan | reload
data Turn { tab: Tab, market: Market, deed: Deed, is_full: Bool }

// Neither trader would give three coconuts for a pineapple.
table Market | number: Int | coconut_seller: Str | lime_seller: Str {
  first      | 1           | "Arun"              | "Mali"
  second     | 2           | "Linh"              | "Wayan"
}

// Each turn asks for its own number of coconuts, and each tab plans with its own trader, so that
// one tab's work can't pass for the other's.
data Ask { trader: Text, wanted: Text }

fn ask(turn: Turn, number: Int) -> Ask {
  match (turn.deed, turn.tab) {
    (:plan, :a) => Ask { trader: turn.market.coconut_seller, wanted: "1 coconut" }
    (:plan, :b) => Ask { trader: turn.market.lime_seller, wanted: "1 lime" }
    else => Ask { trader: turn.market.coconut_seller, wanted: "{3 + number} coconuts" }
  }
}

type Kind = game | plan

data Model {
  saved: Map<(Kind, Market), List<Ask>> = Map(),
  unsaved: Map<(Tab, Kind, Market), List<Ask>> = Map(),
  dropped: Set<(Tab, Kind, Market)> = Set(),
}

fn Model.shown(self, tab: Tab, kind: Kind, market: Market) -> List<Ask> {
  @unsaved.get((tab, kind, market)) else @saved.get((kind, market)) else []
}

fn Model.save(edit self, tab: Tab, kind: Kind, market: Market) {
  @saved[(kind, market)] = @unsaved.swap_remove((tab, kind, market)) else return
  for other in Tab.all {
    if @unsaved.swap_remove((other, kind, market)) is not none {
      @dropped.add((other, kind, market))
    }
  }
}

fn Model.play(edit self, turn: Turn, asked: Ask) {
  if turn.deed == :reload {
    @unsaved.retain((key, _) => key.0 != turn.tab)
    @dropped.retain(key => key.0 != turn.tab)
    return
  }

  kind: Kind = if turn.deed == :move { :game } else { :plan }
  @unsaved[(turn.tab, kind, turn.market)] = @shown(turn.tab, kind, turn.market) + [asked]
  @dropped.retain(key => key.0 != turn.tab or key.2 != turn.market)
  if turn.is_full { return }

  @save(turn.tab, :plan, turn.market)
  if turn.deed == :move {
    for market in Market.all { @save(turn.tab, :game, market) }
  }
}

fn Model.warnings(self, tab: Tab, open: Market) -> List<Text> {
  var said = List<Text>()
  if @unsaved.any((key, _) => key.0 == tab and key.1 == :game) { said.push(unsaved_moves) }
  for kind in Kind.all {
    markets = Market.all.filter(market => @dropped.has((tab, kind, market)))
    if markets.is_empty() { continue }
    place = markets.map(market => "market {market.number}").join(" and ")
    said.push(if kind == :game { moves_dropped(place) } else { plan_dropped(place) })
  }

  if @unsaved.has((tab, :plan, open)) { said.push(unsaved_plan) }
  said
}

fn play(tab: BrowserTab, turn: Turn, asked: Ask) {
  tab.set_storage_full(turn.is_full)
  match turn.deed {
    :move => offer_outside(tab, asked.trader, "1 pineapple", asked.wanted)
    :plan => plan_step(tab, asked.trader, "1 pineapple", asked.wanted)
    :reload => tab.reload()
  }
}

fn go_to(tab: BrowserTab, market: Market) {
  if tab.address() != "/?market={market.number}" { go_by_the_map(tab, market.number) }
}

fn expect_as_modeled(tab: BrowserTab, which: Tab, model: Model) {
  market = if tab.address() == "/?market=1" { Market.first } else { Market.second }
  game = model.shown(which, :game, market)
  expect clock(tab) == "Day 1 · {game.size.with_noun("offer", "offers")}"
  if game.last() is some(asked) {
    expect tab.has_text(css("#reply"), "refused 1 pineapple for {asked.wanted}.")
  }

  planned = model.shown(which, :plan, market)
  expect steps(tab).size == planned.size
  for i, step in steps(tab) {
    expect step == "{i + 1}. {planned[i].trader}: 1 pineapple for {planned[i].wanted}"
  }

  expect tab.texts(role(:alert)) == model.warnings(which, market)
}

// A page is too slow for hundreds of generated runs, so these are drawn from a few seeds. Clashes
// are made likely: most turns are in one market, and there's more often room as the run goes on.
fn draw_turns(seed: u64) -> List<Turn> {
  var rng = random.new(seed)
  deeds: List<Deed> = [:move, :move, :move, :move, :plan, :plan, :plan, :plan, :reload]
  List.filled_by(8, i => Turn {
    tab: Tab.all[rng.below(2)],
    market: if rng.below(4) == 0 { :second } else { :first },
    deed: deeds[rng.below(deeds.size)],
    is_full: rng.below(8) > i,
  })
}

test "whenever storage is full, and whichever tab plays, just the right work is kept" {
  set_time_limit(120s)
  tabs = [open_tab("/?market=1"), open_tab("/?market=1")]
  var model = Model {}
  for i, turn in draw_turns(u64(each(0..24))) {
    go_to(tabs[Int(turn.tab)], turn.market)
    play(tabs[Int(turn.tab)], turn, ask(turn, i))
    model.play(turn, ask(turn, i))
    for which in Tab.all { expect_as_modeled(tabs[Int(which)], which, model) }
  }

  newcomer = open_tab("/?market=1")
  for market in Market.all {
    go_to(newcomer, market)
    expect_as_modeled(newcomer, :a, Model { saved: model.saved })
  }
}
