// One player's dealings with one market, from arriving to going home.
import json { Json }
import ./boats { Boats, Offer, is_reshuffle, is_swap }
import ./chart { Answer, Chart, fits }
import ./dead_end { is_dead_end }
import ./fruit { Basket, Fruit }
import ./game { Game }
import ./market { Market }
import ./values { Values }

// A game is saved as its moves, so that whatever is in storage has to pass through the rules.
pub type Move = offer(Offer) | give_up | next_day
pub Move is Json

pub type Stage = haggling | filled | stranded | gave_up

pub data Entry { offer: Offer, is_yes: Bool, day: Int }

// Why an offer can't be put to a trader at all.
pub type Obstacle = day_is_over | nothing_given | nothing_asked | no_such_fruit | already_refused

// `values` has each trader's, in the order of their boats.
pub data Solution { values: List<Values>, route: List<Offer> }

pub type Visit {
  pub readonly market: Market,
  pub readonly boats: Boats,
  pub readonly log: List<Entry> = [],
  pub readonly day: Int = 1,
  pub readonly stage: Stage = :haggling,
}
  // Fruit is never created or lost, and nobody's values change.
  claim is_reshuffle(@market.opening, @boats)
  // Every answer came from the values that its trader began with.
  claim every entry in @log {
    0 <= entry.offer.to < @market.opening.traders.size
      and entry.is_yes == @market.opening.traders[entry.offer.to].values.accepts(entry.offer.swap)
  }
  // No run of clever offers leaves a trader poorer than they began.
  claim every i in 0..@boats.traders.size {
    @boats.traders[i].wealth() >= @market.opening.traders[i].wealth()
  }
  // A yes is binding. The player's fruit is what they came with, changed by each of today's yeses.
  claim every fruit: Fruit {
    @boats.hold.count(fruit)
      == @market.opening.hold.count(fruit) + @log.sum(entry => entry.gain_on(@day, fruit))
  }
  claim @day >= 1 and every entry in @log { entry.day <= @day }
  claim (@stage == :filled) == @boats.hold.covers(@market.list)
  claim if @stage == :stranded { is_dead_end(@boats, @market.list) }

spec fn Entry.gain_on(self, day: Int, fruit: Fruit) -> Int {
  if not @is_yes or @day != day { return 0 }
  @offer.swap.get.count(fruit) - @offer.swap.give.count(fruit)
}

// The rules of play. They say all that a move does, so only one visit can follow from another.
pub spec fn follows(before: Visit, move: Move, after: Visit) -> Bool {
  match move {
    :offer(offer) if before.can_put(offer) => is_answered(before, offer, after)
    :give_up if before.stage != :filled => is_given_up(before, after)
    :next_day if before.can_start_over() => is_next_day(before, after)
    else => after == before
  }
}

spec fn Visit.can_put(self, offer: Offer) -> Bool {
  @stage == :haggling
    and offer.swap.give != Basket {}
    and offer.swap.get != Basket {}
    and @boats.allows(offer)
    and every entry in @log { entry.is_yes or entry.offer != offer }
}

spec fn Visit.can_start_over(self) -> Bool {
  @stage != :filled and (@stage != :haggling or @boats != @market.opening)
}

spec fn is_answered(before: Visit, offer: Offer, after: Visit) -> Bool {
  trader = before.boats.traders.get(offer.to) else return false
  is_yes = trader.values.accepts(offer.swap)
  after.market == before.market
    and (if is_yes {
      is_swap(before.boats, offer, after.boats)
    } else {
      after.boats == before.boats
    })
    and after.log == before.log + [Entry { offer, is_yes, day: before.day }]
    and after.day == before.day
    and after.stage != :gave_up
    and (after.stage == :stranded)
      == (is_yes and after.stage != :filled and is_dead_end(after.boats, after.market.list))
}

spec fn is_given_up(before: Visit, after: Visit) -> Bool {
  after.market == before.market
    and after.boats == before.boats
    and after.log == before.log
    and after.day == before.day
    and after.stage == :gave_up
}

spec fn is_next_day(before: Visit, after: Visit) -> Bool {
  after.market == before.market
    and after.boats == before.market.opening
    and after.log == before.log
    and after.day == before.day + 1
    and after.stage == :haggling
}

pub fn Visit.new(take market: Market) -> Visit { Visit { boats: market.opening, market } }

pub fn Visit.replay(take market: Market, moves: [Move]) -> Visit {
  claim any game: Game {
    game.is_played(market, moves) and game.visits[moves.size] == result
  }

  var visit = Visit(market)
  spec var visits: [Visit] = [visit]
  for turn, move in moves {
    invariant Game { visits }.is_played(old market, moves[..turn]) and visits[turn] == visit

    match move {
      :offer(offer) => visit.make_offer(offer)
      :give_up => visit.give_up()
      :next_day => visit.begin_next_day()
    }

    spec visits += [visit]
  }

  prove Game { visits }.is_played(old market, moves)
  visit
}

pub fn Visit.obstacle(self, offer: Offer) -> Obstacle? {
  claim (result is none) == @can_put(offer)

  // While the day lasts, nothing stands in the way of a real swap that the trader would accept.
  spec is_real = @boats.allows(offer)
    and offer.swap.give != Basket {}
    and offer.swap.get != Basket {}
  claim if @stage == :haggling and is_real and @boats.traders[offer.to].values.accepts(offer.swap) {
    result is none
  }

  if @stage != :haggling { return :day_is_over }
  if offer.swap.give.is_empty() { return :nothing_given }
  if offer.swap.get.is_empty() { return :nothing_asked }
  if not @boats.allows(offer) { return :no_such_fruit }
  if @log.any(entry => entry.offer == offer and not entry.is_yes) { return :already_refused }
  none
}

fn Visit.make_offer(edit self, offer: Offer) {
  claim follows(old self, :offer(offer), self)

  spec is_accepted =
    old (@obstacle(offer) is none and @boats.traders[offer.to].values.accepts(offer.swap))

  // A yes is binding, and anything else is free.
  claim if is_accepted {
    @boats.hold == (old @boats.hold).without(offer.swap.give).plus(offer.swap.get)
  } else {
    @boats == old @boats
  }

  if @obstacle(offer) is not none { return }
  is_yes = @boats.trade(offer)
  @log.push(Entry { offer, is_yes, day: @day })
  if @boats.hold.covers(@market.list) {
    @stage = :filled
  } else if is_yes and is_dead_end(@boats, @market.list) {
    @stage = :stranded
  }
}

fn Visit.give_up(edit self) {
  claim follows(old self, :give_up, self)

  if @stage != :filled { @stage = :gave_up }
}

// A new day has the same traders and opening stock, so what the player has learned still holds.
fn Visit.begin_next_day(edit self) {
  claim follows(old self, :next_day, self)

  if not @can_begin_next_day() { return }
  @boats = @market.opening
  @day += 1
  @stage = :haggling
}

pub fn Visit.can_begin_next_day(self) -> Bool {
  match @stage {
    :haggling => @boats != @market.opening
    :filled => false
    :stranded | :gave_up => true
  }
}

pub fn Visit.offers_today(self) -> List<Entry> { @log.filter(entry => entry.day == @day) }

pub fn Visit.answers_from(self, trader: Int) -> List<Answer> {
  claim result.size == @log.count(entry => entry.offer.to == trader)
  claim every answer: Answer {
    result.has(answer) == any entry in @log {
      entry.offer == Offer { to: trader, swap: answer.swap } and entry.is_yes == answer.is_yes
    }
  }

  entries = @log.filter(entry => entry.offer.to == trader)
  entries.map(entry => Answer { swap: entry.offer.swap, is_yes: entry.is_yes })
}

// A trader's chart goes by all of their answers, from every day, and by nobody else's.
pub fn Visit.chart_of(self, trader: Int) -> Chart {
  claim every values: Values {
    result.possible.has(values) == every entry in @log {
      entry.offer.to != trader or values.accepts(entry.offer.swap) == entry.is_yes
    }
  }

  Chart(@answers_from(trader))
}

// The real values and the route stay secret until the player has won or given up.
pub fn Visit.solution(self) -> Solution? {
  claim (result is none) == (@stage is :haggling | :stranded)
  claim if result is some(solution) {
    solution.route == @market.route
      and solution.values.size == @boats.traders.size
      and every i in 0..@boats.traders.size { solution.values[i] == @boats.traders[i].values }
  }

  if @stage is not :filled | :gave_up { return none }
  Solution { values: @market.opening.traders.map(trader => trader.values), route: @market.route }
}

// However the game has gone, a trader's real values are still on their chart.
pub proof fn chart_keeps_the_truth(visit: Visit, trader: Int) {
  require 0 <= trader < visit.boats.traders.size
  claim visit.chart_of(trader).possible.has(visit.boats.traders[trader].values)
}
