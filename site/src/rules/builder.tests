import ./helpers { fingerprint }
import ./visit { Visit }

// This follows a route with arithmetic of its own, and doesn't use the rules' code for a trade.
fn left_over(market: Market) -> List<Int> {
  var hold: List<Int> = [10, 0, 0, 0, 0]
  for offer in market.route {
    trader = market.opening.traders[offer.to]
    var gain = 0
    for fruit in Fruit.all {
      net = offer.swap.give.count(fruit) - offer.swap.get.count(fruit)
      gain += net * trader.values.of(fruit)
      hold[Int(fruit)] -= net
      expect hold[Int(fruit)] >= 0 and trader.stock.count(fruit) + net >= 0
    }

    expect gain >= 0
  }

  Fruit.all.map(fruit => hold[Int(fruit)] - market.list.count(fruit))
}

test "every market's route visits each boat once, and fills the list with two pineapples to spare" {
  for number in 1..=last_number {
    market = build(number)
    boats = List.filled_by(market.opening.traders.size, i => i)
    expect market.route.map(offer => offer.to).sorted() == boats
    expect left_over(market) == [2, 0, 0, 0, 0]
    expect market.list.kinds() == Visit(market).sight().fruits()
  }
}

test "the first twelve markets grow" {
  markets = List.filled_by(12, i => build(i + 1))
  expect markets.map(market => market.opening.traders.size) == [2, 2, 3, 3, 3, 3, 4, 4, 4, 4, 5, 5]
  expect markets.map(market => Visit(market).sight().fruits().size)
    == [3, 3, 3, 3, 4, 4, 4, 4, 5, 5, 5, 5]
}

// Gives every part of a market.
fn in_words(market: Market) -> Text {
  traders = market.opening.traders.map(trader => {
    values = Fruit.all.map(fruit => "{trader.values.of(fruit)}")
    "{trader.stock.in_words()} at {values.join(" ")}"
  })

  route = market.route.map(offer => {
    "{offer.swap.give.in_words()} to {offer.to} for {offer.swap.get.in_words()}"
  })

  "{traders.join("; ")}. Wanted: {market.list.in_words()}. Route: {route.join("; ")}."
}

// A saved game is a list of moves, which would mean something else in a different market. So if
// this fails, a new fingerprint isn't the mend unless saved games and shared links are dealt with
// too.
test "no part of any market has changed" {
  markets = List.filled_by(last_number, i => in_words(build(i + 1)))
  expect markets[0]
    == "2 coconuts and 13 limes at 6 7 12 5 5; 11 coconuts and 2 limes at 6 3 3 4 4. Wanted: 4 pineapples, 3 coconuts and 10 limes. Route: 4 pineapples to 1 for 8 coconuts; 5 coconuts to 0 for 10 limes."
  expect fingerprint(markets[..12]) == "26744dfa3f17"
  expect fingerprint(markets) == "015e61357f27"
}
