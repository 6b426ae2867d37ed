// Today's trades, and what each one overpaid.
import ./boats { Offer }
import ./sight { Entry, Sight }
import ./values { Values, excess }
import ./visit { Solution }

// `overpaid` has an amount for each trade, on the scale of the traders' values, and `costliest` is
// a position in it.
pub data Costs { overpaid: List<Int>, costliest: Int?, total: Int }

// The costs would give the values away, so there are none while those are secret.
pub data Receipt { trades: List<Offer>, costs: Costs? }

pub fn Receipt.new(sight: Sight, solution: Solution?) -> Receipt {
  claim result.trades == accepted_on(sight.day, sight.log)
  claim (result.costs is none) == (solution is none)
  claim if (result.costs, solution) is (some(costs), some(revealed)) {
    are_costs(costs, result.trades, revealed.values)
  }

  trades = sight.offers_today().filter(entry => entry.is_yes).map(entry => entry.offer)
  Receipt { costs: solution.map(revealed => costs_of(trades, revealed)), trades }
}

pub spec fn accepted_on(day: Int, log: [Entry]) -> [Offer] {
  log.filter(entry => entry.is_yes and entry.day == day).map(entry => entry.offer)
}

// The rules for the costs of these trades, to traders who have these values.
pub spec fn are_costs(costs: Costs, trades: [Offer], values: [Values]) -> Bool {
  amounts = costs.overpaid
  amounts.size == trades.size
    and (every at, trade in trades {
      0 <= trade.to < values.size and amounts[at] == excess(trade.swap, values[trade.to])
    })
    and costs.total == amounts.sum()
    and (match costs.costliest {
      some(at) => 0 <= at < amounts.size
        and amounts[at] > 0
        and (every amount in amounts { amount <= amounts[at] })
        and (every earlier in 0..at { amounts[earlier] < amounts[at] })
      none => every amount in amounts { amount <= 0 }
    })
}

fn costs_of(trades: [Offer], solution: Solution) -> Costs {
  overpaid = trades.map(trade => {
    values = solution.values[trade.to]
    values.worth(trade.swap.give) - values.worth(trade.swap.get)
  })

  Costs { costliest: costliest(overpaid), total: overpaid.sum(), overpaid }
}

fn costliest(overpaid: [Int]) -> Int? {
  most = try overpaid.max()
  if most > 0 { overpaid.find(most) } else { none }
}
