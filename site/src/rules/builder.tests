// This follows a route with arithmetic of its own, and doesn't use the rules' code for a trade.
fn left_over(market: Market) -> List<Int> {
  var hold: List<Int> = [10, 0, 0, 0, 0]
  for offer in market.route {
    trader = market.opening.traders[offer.to]
    var gain = 0
    for fruit in Fruit.all {
      net = offer.swap.give.count(fruit) - offer.swap.get.count(fruit)
      gain += net * trader.values.of(fruit)
      hold[Int(fruit)] -= net
      expect hold[Int(fruit)] >= 0 and trader.stock.count(fruit) + net >= 0
    }

    expect gain >= 0
  }

  Fruit.all.map(fruit => hold[Int(fruit)] - market.list.count(fruit))
}

test "every market's route visits each boat once, and fills the list with two pineapples to spare" {
  for number in 1..=last_number {
    market = build(number)
    boats = List.filled_by(market.opening.traders.size, i => i)
    expect market.route.map(offer => offer.to).sorted() == boats
    expect left_over(market) == [2, 0, 0, 0, 0]
    expect market.list.kinds() == market.fruits()
  }
}

test "the first twelve markets grow" {
  markets = List.filled_by(12, i => build(i + 1))
  expect markets.map(market => market.opening.traders.size) == [2, 2, 3, 3, 3, 3, 4, 4, 4, 4, 5, 5]
  expect markets.map(market => market.fruits().size) == [3, 3, 3, 3, 4, 4, 4, 4, 5, 5, 5, 5]
}

// A saved game is a list of moves, which would mean something else in a different market.
test "the markets haven't changed" {
  var fingerprint = 0
  for number in 1..=last_number by 7 {
    market = build(number)
    for trader in market.opening.traders {
      fingerprint =
        (fingerprint * 31 + trader.values.worth(trader.stock.plus(market.list))) % 1_000_003
    }
  }

  expect fingerprint == 550544
}
