// One player's dealings with one market, from arriving to going home.
import json { Json }
import ./boats { Boats, Offer, is_reshuffle, is_swap }
import ./dead_end { is_dead_end }
import ./fruit { Basket, Fruit }
import ./game { Game }
import ./market { Market }
import ./sight { Entry, Sight, Stage }
import ./values { Values }

// A game is saved as its moves, so that whatever is in storage has to pass through the rules.
pub type Move = offer(Offer) | give_up | next_day
pub Move is Json

// `values` has each trader's, in the order of their boats.
pub data Solution { values: List<Values>, route: List<Offer> }

pub type Visit {
  internal readonly market: Market,
  internal readonly boats: Boats,
  internal readonly log: List<Entry> = [],
  internal readonly day: Int = 1,
  internal readonly stage: Stage = :haggling,
}
  // Fruit is never created or lost, and nobody's values change.
  claim is_reshuffle(@market.opening, @boats)
  // Every answer came from the values that its trader began with.
  claim every entry in @log {
    0 <= entry.offer.to < @market.opening.traders.size
      and entry.is_yes == @market.opening.traders[entry.offer.to].values.accepts(entry.offer.swap)
  }
  // No run of clever offers leaves a trader poorer than they began.
  claim every i in 0..@boats.traders.size {
    @boats.traders[i].wealth() >= @market.opening.traders[i].wealth()
  }
  // A yes is binding. The player's fruit is what they came with, changed by each of today's yeses.
  claim every fruit: Fruit {
    @boats.hold.count(fruit)
      == @market.opening.hold.count(fruit) + @log.sum(entry => pieces_gained(entry, @day, fruit))
  }
  claim @day >= 1 and every entry in @log { entry.day <= @day }
  claim (@stage == :filled) == @boats.hold.covers(@market.list)
  claim if @stage == :stranded { is_dead_end(@boats, @market.list) }

spec fn pieces_gained(entry: Entry, day: Int, fruit: Fruit) -> Int {
  if not entry.is_yes or entry.day != day { return 0 }
  entry.offer.swap.get.count(fruit) - entry.offer.swap.give.count(fruit)
}

// The rules of play. They say all that a move does, so only one visit can follow from another.
pub spec fn follows(before: Visit, move: Move, after: Visit) -> Bool {
  match move {
    :offer(offer) if before.can_put(offer) => is_answered(before, offer, after)
    :give_up if before.stage != :filled => is_given_up(before, after)
    :next_day if before.can_start_over() => is_next_day(before, after)
    else => after == before
  }
}

spec fn Visit.can_put(self, offer: Offer) -> Bool {
  @stage == :haggling
    and offer.swap.give != Basket {}
    and offer.swap.get != Basket {}
    and @boats.allows(offer)
    and every entry in @log { entry.is_yes or entry.offer != offer }
}

spec fn Visit.can_start_over(self) -> Bool {
  @stage != :filled and (@stage != :haggling or @boats != @market.opening)
}

spec fn is_answered(before: Visit, offer: Offer, after: Visit) -> Bool {
  trader = before.boats.traders.get(offer.to) else return false
  is_yes = trader.values.accepts(offer.swap)
  after.market == before.market
    and (if is_yes {
      is_swap(before.boats, offer, after.boats)
    } else {
      after.boats == before.boats
    })
    and after.log == before.log + [Entry { offer, is_yes, day: before.day }]
    and after.day == before.day
    and after.stage != :gave_up
    and (after.stage == :stranded)
      == (is_yes and after.stage != :filled and is_dead_end(after.boats, after.market.list))
}

spec fn is_given_up(before: Visit, after: Visit) -> Bool {
  after.market == before.market
    and after.boats == before.boats
    and after.log == before.log
    and after.day == before.day
    and after.stage == :gave_up
}

spec fn is_next_day(before: Visit, after: Visit) -> Bool {
  after.market == before.market
    and after.boats == before.market.opening
    and after.log == before.log
    and after.day == before.day + 1
    and after.stage == :haggling
}

pub fn Visit.new(take market: Market) -> Visit { Visit { boats: market.opening, market } }

pub fn Visit.replay(take market: Market, moves: [Move]) -> Visit {
  claim any game: Game {
    game.is_played(market, moves) and game.visits[moves.size] == result
  }

  var visit = Visit(market)
  spec var visits: [Visit] = [visit]
  for turn, move in moves {
    invariant Game { visits }.is_played(old market, moves[..turn]) and visits[turn] == visit

    match move {
      :offer(offer) => visit.make_offer(offer)
      :give_up => visit.give_up()
      :next_day => visit.begin_next_day()
    }

    spec visits += [visit]
  }

  prove Game { visits }.is_played(old market, moves)
  visit
}

fn Visit.make_offer(edit self, offer: Offer) {
  claim follows(old self, :offer(offer), self)

  if @sight().obstacle(offer) is not none { return }
  is_yes = @boats.trade(offer)
  @log.push(Entry { offer, is_yes, day: @day })
  if @boats.hold.covers(@market.list) {
    @stage = :filled
  } else if is_yes and is_dead_end(@boats, @market.list) {
    @stage = :stranded
  }
}

fn Visit.give_up(edit self) {
  claim follows(old self, :give_up, self)

  if @stage != :filled { @stage = :gave_up }
}

// A new day has the same traders and opening stock, so what the player has learned still holds.
fn Visit.begin_next_day(edit self) {
  claim follows(old self, :next_day, self)

  if not @sight().can_begin_next_day() { return }
  @boats = @market.opening
  @day += 1
  @stage = :haggling
}

pub fn Visit.sight(self) -> Sight {
  claim result.list == @market.list and result.log == @log
  claim result.opening == @market.opening.cargo() and result.cargo == @boats.cargo()
  claim result.day == @day and result.stage == @stage

  Sight {
    list: @market.list,
    opening: @market.opening.cargo(),
    cargo: @boats.cargo(),
    log: @log,
    day: @day,
    stage: @stage,
  }
}

// The real values and the route stay secret until the player has won or given up.
pub fn Visit.solution(self) -> Solution? {
  claim (result is none) == (@stage is :haggling | :stranded)
  claim if result is some(solution) {
    solution.route == @market.route
      and solution.values.size == @boats.traders.size
      and every i in 0..@boats.traders.size { solution.values[i] == @boats.traders[i].values }
  }

  if @stage is not :filled | :gave_up { return none }
  Solution { values: @market.opening.traders.map(trader => trader.values), route: @market.route }
}

// However the game has gone, a trader's real values are still on their chart.
pub proof fn chart_keeps_the_truth(visit: Visit, trader: Int) {
  require 0 <= trader < visit.boats.traders.size
  claim visit.sight().chart_of(trader).possible.has(visit.boats.traders[trader].values)
}

// The buttons go by the sight, and allow just what the rules of play do.
pub proof fn sight_allows_what_the_rules_do(visit: Visit) {
  claim every offer: Offer {
    (visit.sight().obstacle(offer) is none) == visit.can_put(offer)
  }

  claim visit.sight().can_begin_next_day() == visit.can_start_over()
}

// While the day lasts, nothing stands in the way of a real swap that the trader would accept.
pub proof fn no_fair_swap_is_blocked(visit: Visit, offer: Offer) {
  require visit.stage == :haggling and visit.boats.allows(offer)
  require offer.swap.give != Basket {} and offer.swap.get != Basket {}
  require visit.boats.traders[offer.to].values.accepts(offer.swap)
  claim visit.sight().obstacle(offer) is none
}
