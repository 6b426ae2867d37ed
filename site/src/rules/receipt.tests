import ./builder
import ./fruit { Fruit }
import ./helpers { Try, offer, small_market }
import ./market { starting_hold }
import ./visit { Move, Visit }

// The first trader values a mango at 3, and the second at 10, with a coconut at 5.
const stingy = offer(0, 1, :pineapple, 3, :mango)
const even = offer(0, 1, :pineapple, 2, :mango)
const over_by_3 = offer(0, 1, :pineapple, 1, :mango)
const over_by_5 = offer(1, 1, :mango, 1, :coconut)
const ruinous = offer(0, 9, :pineapple, 1, :mango)

fn receipt_after(offers: [Offer], then: [Move]) -> Receipt {
  visit = Visit.replay(small_market(), offers.map(made => Move.offer(made)) + then)
  Receipt(visit.sight(), visit.solution())
}

test "each trade is priced by its own trader, and a refusal is left out" {
  receipt = receipt_after([even, stingy, over_by_5, over_by_3], [:give_up])
  expect receipt.trades == [even, over_by_5, over_by_3]
  expect receipt.costs == Costs { overpaid: [0, 5, 3], costliest: 1, total: 8 }
}

test "the earliest of a tie is the costliest, and an even trade never is" {
  expect receipt_after([even, over_by_3, over_by_3], [:give_up]).costs?.costliest == 1
  expect receipt_after([even, even], [:give_up]).costs
    == Costs { overpaid: [0, 0], costliest: none, total: 0 }
}

test "an earlier day's trades are left out" {
  expect receipt_after([over_by_3], [:next_day, :give_up])
    == Receipt { trades: [], costs: Costs { overpaid: [], costliest: none, total: 0 } }
}

test "a dead end has trades but no costs, until the player gives up" {
  expect receipt_after([ruinous], []) == Receipt { trades: [ruinous], costs: none }
  expect receipt_after([ruinous], [:give_up]).costs?.total == 51
}

// The model goes by how the boats change at each move, and never looks at the log.
test "the receipt matches what was seen to happen to the boats" (tries: List<(Try, Bool)>) {
  market = builder.build(each(1, 12))
  var moves = List<Move>(), visit = Visit(market), trades = List<Offer>(), gains = List<Int>()
  for (attempt, may_start_over) in tries {
    before = visit.boats
    made = attempt.offer_in(before, most: 3)
    if made.swap.give.kinds() == made.swap.get.kinds() { continue }

    is_new_day = may_start_over and attempt.give % 4 == 0 and before != market.opening
    moves.push(if is_new_day { :next_day } else { :offer(made) })
    visit = Visit.replay(market, moves)
    (was, now) = (before.traders[made.to], visit.boats.traders[made.to])
    if now == was and not is_new_day { continue }
    if is_new_day {
      trades.clear()
      gains.clear()
    } else {
      trades.push(made)
      gains.push(
        Fruit.all.sum(
          fruit => (now.stock.count(fruit) - was.stock.count(fruit)) * was.values.of(fruit)
        )
      )
    }
  }

  visit = Visit.replay(market, moves + [Move.give_up])
  receipt = Receipt(visit.sight(), visit.solution())
  expect receipt.trades == trades
  expect receipt.costs?.overpaid == gains and receipt.costs?.total == gains.sum()

  var hold = starting_hold
  for trade in receipt.trades {
    expect hold.covers(trade.swap.give)
    hold = hold.without(trade.swap.give).plus(trade.swap.get)
  }

  expect hold == visit.boats.hold
}
