// A receipt squares with what's in the boats, however the game has gone.
import ./boats { Boats, Offer, is_swap }
import ./fruit { Fruit }
import ./game { Game }
import ./market { Market }
import ./receipt { Receipt, accepted_on, excess }
import ./visit { Move, Visit, follows }

// What the player has of a fruit after making these trades, starting from ten pineapples.
spec fn held_after(trades: [Offer], fruit: Fruit) -> Int {
  (if fruit == :pineapple { 10 } else { 0 })
    + trades.sum(trade => trade.swap.get.count(fruit) - trade.swap.give.count(fruit))
}

// Says that each trade can be paid from what the earlier ones left, and that they end at this hold.
spec fn lead_to(trades: [Offer], boats: Boats) -> Bool {
  every fruit: Fruit {
    held_after(trades, fruit) == boats.hold.count(fruit) and every at, trade in trades {
      trade.swap.give.count(fruit) <= held_after(trades[..at], fruit)
    }
  }
}

pub proof fn trades_lead_to_the_hold(market: Market, moves: [Move], game: Game, turn: Int) {
  require game.is_played(market, moves) and 0 <= turn <= moves.size

  spec visit = game.visits[turn]
  claim lead_to(accepted_on(visit.day, visit.log), visit.boats)

  if turn > 0 {
    trades_lead_to_the_hold(market, moves, game, turn - 1)
    one_move_keeps_the_tally(game.visits[turn - 1], moves[turn - 1], visit)
  }
}

proof fn one_move_keeps_the_tally(before: Visit, move: Move, after: Visit) {
  require follows(before, move, after)
    and lead_to(accepted_on(before.day, before.log), before.boats)
  claim lead_to(accepted_on(after.day, after.log), after.boats)

  (earlier, now) = (accepted_on(before.day, before.log), accepted_on(after.day, after.log))
  if after.day != before.day {
    prove now.is_empty()
  } else if move is :offer(offer)
      and after.log.size > before.log.size
      and after.log[before.log.size].is_yes {
    prove now == earlier + [offer]
    one_more_trade(earlier, before.boats, offer, after.boats)
  } else {
    prove now == earlier and after.boats == before.boats
  }
}

proof fn one_more_trade(trades: [Offer], before: Boats, offer: Offer, after: Boats) {
  require lead_to(trades, before) and before.allows(offer) and is_swap(before, offer, after)
  claim lead_to(trades + [offer], after)

  prove every at in 0..=trades.size { (trades + [offer])[..at] == trades[..at] }
}

// The amounts go by the traders' real values, and are only there once those are no secret.
pub proof fn amounts_are_real(visit: Visit) {
  claim if Receipt(visit.sight(), visit.solution()) returns receipt {
    receipt.trades == accepted_on(visit.day, visit.log)
      and (receipt.costs is not none) == (visit.stage is :filled | :gave_up)
  }

  claim if Receipt(visit.sight(), visit.solution()) returns receipt {
    if receipt.costs is some(costs) {
      every at, trade in receipt.trades {
        costs.overpaid[at] == excess(trade.swap, visit.market.opening.traders[trade.to].values)
          and costs.overpaid[at] >= 0
      }
    }
  }
}
