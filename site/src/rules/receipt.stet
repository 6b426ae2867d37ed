// Today's trades, and what each one overpaid.
import ./boats { Offer }
import ./sight { Sight }
import ./visit { Solution }

// `overpaid` has an amount for each trade, on the scale of the traders' values, and `costliest` is
// a position in it.
pub data Costs { overpaid: List<Int>, costliest: Int?, total: Int }

// The costs would give the values away, so there are none while those are secret.
pub data Receipt { trades: List<Offer>, costs: Costs? }

pub fn Receipt.new(sight: Sight, solution: Solution?) -> Receipt {
  trades = sight.offers_today().filter(entry => entry.is_yes).map(entry => entry.offer)
  Receipt { costs: solution.map(revealed => costs_of(trades, revealed)), trades }
}

fn costs_of(trades: [Offer], solution: Solution) -> Costs {
  overpaid = trades.map(trade => {
    values = solution.values[trade.to]
    values.worth(trade.swap.give) - values.worth(trade.swap.get)
  })

  Costs { costliest: costliest(overpaid), total: overpaid.sum(), overpaid }
}

fn costliest(overpaid: [Int]) -> Int? {
  most = try overpaid.max()
  if most > 0 { overpaid.find(most) } else { none }
}
