// A receipt squares with what's in the boats, however the game has gone.
import ./boats { Boats, Offer, is_swap, stock_is_worth_more }
import ./fruit { Fruit }
import ./game { Game }
import ./market { Market }
import ./receipt { Receipt, accepted_on }
import ./values { excess }
import ./visit { Move, Visit, follows }

// The move's offer, if that got a yes.
spec fn trade_made(before: Visit, move: Move, after: Visit) -> Offer? {
  if move is :offer(offer) and after.log.get(before.log.size)?.is_yes == true {
    offer
  } else {
    none
  }
}

// A yes adds one line at the end of the receipt, a new day empties it, and nothing else changes it.
proof fn one_move_adds_at_most_a_trade(before: Visit, move: Move, after: Visit) {
  require follows(before, move, after)

  spec earlier = accepted_on(before.day, before.log)
  spec now = accepted_on(after.day, after.log)
  claim if trade_made(before, move, after) is some(offer) {
    now == earlier + [offer]
      and before.boats.allows(offer)
      and is_swap(before.boats, offer, after.boats)
  } else if after.day != before.day {
    now.is_empty() and after.boats == after.market.opening
  } else {
    now == earlier and after.boats == before.boats
  }
}

// What the player has of a fruit after making these trades, starting from ten pineapples.
spec fn held_after(trades: [Offer], fruit: Fruit) -> Int {
  (if fruit == :pineapple { 10 } else { 0 })
    + trades.sum(trade => trade.swap.get.count(fruit) - trade.swap.give.count(fruit))
}

// Says that each trade can be paid from what the earlier ones left, and that they end at this hold.
spec fn lead_to(trades: [Offer], boats: Boats) -> Bool {
  every fruit: Fruit {
    held_after(trades, fruit) == boats.hold.count(fruit) and every at, trade in trades {
      trade.swap.give.count(fruit) <= held_after(trades[..at], fruit)
    }
  }
}

pub proof fn trades_lead_to_the_hold(market: Market, moves: [Move], game: Game, turn: Int) {
  require game.is_played(market, moves) and 0 <= turn <= moves.size

  spec visit = game.visits[turn]
  claim lead_to(accepted_on(visit.day, visit.log), visit.boats)

  if turn > 0 {
    trades_lead_to_the_hold(market, moves, game, turn - 1)
    one_move_keeps_the_tally(game.visits[turn - 1], moves[turn - 1], visit)
  }
}

proof fn one_move_keeps_the_tally(before: Visit, move: Move, after: Visit) {
  require follows(before, move, after)
    and lead_to(accepted_on(before.day, before.log), before.boats)
  claim lead_to(accepted_on(after.day, after.log), after.boats)

  one_move_adds_at_most_a_trade(before, move, after)
  if trade_made(before, move, after) is some(offer) {
    one_more_trade(accepted_on(before.day, before.log), before.boats, offer, after.boats)
  }
}

proof fn one_more_trade(trades: [Offer], before: Boats, offer: Offer, after: Boats) {
  require lead_to(trades, before) and before.allows(offer) and is_swap(before, offer, after)
  claim lead_to(trades + [offer], after)
}

// The amounts go by the traders' real values, and are only there once those are no secret.
pub proof fn amounts_are_real(visit: Visit) {
  claim if Receipt(visit.sight(), visit.solution()) returns receipt {
    receipt.trades == accepted_on(visit.day, visit.log)
      and (receipt.costs is not none) == (visit.stage is :filled | :gave_up)
  }

  claim if Receipt(visit.sight(), visit.solution()) returns receipt {
    if receipt.costs is some(costs) {
      every at, trade in receipt.trades {
        costs.overpaid[at] == excess(trade.swap, visit.market.opening.traders[trade.to].values)
          and costs.overpaid[at] >= 0
      }
    }
  }
}

// Nobody is told that they overpaid more, or less, than the traders have really gained today.
pub proof fn total_is_the_traders_gain(market: Market, moves: [Move], game: Game, turn: Int) {
  require game.is_played(market, moves) and 0 <= turn <= moves.size

  spec visit = game.visits[turn]
  claim if Receipt(visit.sight(), visit.solution()) returns receipt {
    if receipt.costs is some(costs) { costs.total == wealth(visit.boats) - wealth(market.opening) }
  }

  gains_add_up(market, moves, game, turn)
  amounts_are_real(visit)
}

spec fn wealth(boats: Boats) -> Int { boats.traders.sum(trader => trader.wealth()) }

// What a trade is worth to its trader, by their own values.
spec fn worth_gained(trade: Offer, market: Market) -> Int {
  trader = market.opening.traders.get(trade.to) else return 0
  excess(trade.swap, trader.values)
}

spec fn is_accounted_for(visit: Visit) -> Bool {
  accepted_on(visit.day, visit.log).sum(trade => worth_gained(trade, visit.market))
    == wealth(visit.boats) - wealth(visit.market.opening)
}

proof fn gains_add_up(market: Market, moves: [Move], game: Game, turn: Int) {
  require game.is_played(market, moves) and 0 <= turn <= moves.size
  claim game.visits[turn].market == market and is_accounted_for(game.visits[turn])

  if turn > 0 {
    gains_add_up(market, moves, game, turn - 1)
    one_move_keeps_the_account(game.visits[turn - 1], moves[turn - 1], game.visits[turn])
  }
}

proof fn one_move_keeps_the_account(before: Visit, move: Move, after: Visit) {
  require follows(before, move, after) and is_accounted_for(before)
  claim is_accounted_for(after)

  one_move_adds_at_most_a_trade(before, move, after)
  if trade_made(before, move, after) is some(offer) {
    one_trader_gains(before.boats, offer, after.boats)
  }
}

proof fn one_trader_gains(before: Boats, offer: Offer, after: Boats) {
  require is_swap(before, offer, after)
  claim wealth(after) == wealth(before) + excess(offer.swap, before.traders[offer.to].values)

  stock_is_worth_more(before.traders[offer.to], offer.swap, after.traders[offer.to])
}
