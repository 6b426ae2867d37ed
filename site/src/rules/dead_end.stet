// Notices when the player has overpaid so badly that no trades at all could fill the list.
//
// Put any price on each fruit. A trader never gets poorer by their own values, so their stock can't
// fall below a certain cost, and the rest of it is all that the player could ever win from them. If
// the player's fruit and all those winnings cost less than the list, it's out of reach.
import random
import ./boats { Boats, Trader, is_exchange }
import ./fruit { Basket, Count, Fruit }
import ./values { Values }

type Prices = [Count; 5]

const search_steps = 400

// A true answer is certain. A false one only means that the search found no prices that show it.
pub fn is_dead_end(boats: Boats, list: Basket) -> Bool {
  margin(boats, list, bleakest_prices(boats, list)) < 0
}

// Nudges the prices at random, and keeps each change that makes things look worse for the player.
fn bleakest_prices(boats: Boats, list: Basket) -> Prices {
  var rng = random.new(0)
  var prices: Prices = [10_000, 4_000, 4_000, 4_000, 4_000]
  for step in 0..search_steps {
    stride = 1 + (search_steps - step) / 10
    var tried = prices
    for i in 1..tried.size {
      tried[i] = tried[i] * (100 + rng.between(-stride, stride)) / 100
    }

    if margin(boats, list, tried) < margin(boats, list, prices) { prices = tried }
  }

  prices
}

fn margin(boats: Boats, list: Basket, prices: Prices) -> Int {
  claim result == reach(boats, prices) - exact_cost(list, prices)

  var total = cost(boats.hold, prices)
  for i, trader in boats.traders {
    invariant total
      == exact_cost(boats.hold, prices) + boats.traders[..i].sum(other => winnable(other, prices))

    total += cost(trader.stock, prices)
      - rate(trader.values, prices) * trader.values.worth(trader.stock)
  }

  total - cost(list, prices)
}

fn cost(basket: Basket, prices: Prices) -> Int {
  claim result == exact_cost(basket, prices)

  Fruit.all.sum(fruit => basket.count(fruit) * prices[Int(fruit)])
}

// The least that a point of a trader's wealth can cost, whichever fruit they hold it in.
fn rate(values: Values, prices: Prices) -> Count {
  claim every fruit: Fruit { result * values.of(fruit) <= prices[Int(fruit)] }

  var least = prices[0]
  for fruit in Fruit.all { least = min(least, prices[Int(fruit)] / values.of(fruit)) }
  least
}

spec fn exact_cost(basket: Basket, prices: Prices) -> Int {
  Fruit.all.sum(fruit => basket.count(fruit) * prices[Int(fruit)])
}

spec fn winnable(trader: Trader, prices: Prices) -> Int {
  exact_cost(trader.stock, prices) - rate(trader.values, prices) * trader.wealth()
}

// The most that the player's fruit could ever cost.
spec fn reach(boats: Boats, prices: Prices) -> Int {
  exact_cost(boats.hold, prices) + boats.traders.sum(trader => winnable(trader, prices))
}

proof fn hold_is_within_reach(boats: Boats, prices: Prices) {
  claim exact_cost(boats.hold, prices) <= reach(boats, prices)

  prove every trader in boats.traders { winnable(trader, prices) >= 0 } by {
    stock_covers_wealth(trader, prices, rate(trader.values, prices))
  }
}

proof fn stock_covers_wealth(trader: Trader, prices: Prices, least: Count) {
  require every fruit: Fruit { least * trader.values.of(fruit) <= prices[Int(fruit)] }
  claim least * trader.wealth() <= exact_cost(trader.stock, prices)

  prove every fruit: Fruit {
    least * (trader.stock.count(fruit) * trader.values.of(fruit))
      <= trader.stock.count(fruit) * prices[Int(fruit)]
  }
}

proof fn reach_never_grows(before: Boats, after: Boats, to: Int, prices: Prices) {
  require is_exchange(before, after, to)
  claim reach(after, prices) <= reach(before, prices)

  // The two boats' fruit costs the same in all.
  (was, now) = (before.traders[to], after.traders[to])
  prove exact_cost(after.hold, prices) + exact_cost(now.stock, prices)
    == exact_cost(before.hold, prices) + exact_cost(was.stock, prices)

  // The part that the trader must keep can only grow.
  prove rate(now.values, prices) * now.wealth() >= rate(was.values, prices) * was.wealth()
}

// Says that each state follows from the last by an exchange with the next of these traders. Every
// trade is one, as `Boats.trade` claims.
pub spec fn is_history(states: [Boats], partners: [Int]) -> Bool {
  states.size == partners.size + 1
    and every i in 0..partners.size { is_exchange(states[i], states[i + 1], partners[i]) }
}

proof fn reach_only_falls(states: [Boats], partners: [Int], prices: Prices, turn: Int) {
  require is_history(states, partners) and 0 <= turn <= partners.size
  claim reach(states[turn], prices) <= reach(states[0], prices)

  if turn > 0 {
    reach_only_falls(states, partners, prices, turn - 1)
    reach_never_grows(states[turn - 1], states[turn], partners[turn - 1], prices)
  }
}

// A player is never sent home from a market that they could still have won.
pub proof fn no_way_out(states: [Boats], partners: [Int], list: Basket) {
  require is_history(states, partners) and is_dead_end(states[0], list)
  claim not states[partners.size].hold.covers(list)

  (last, prices) = (states[partners.size], bleakest_prices(states[0], list))
  reach_only_falls(states, partners, prices, partners.size)
  hold_is_within_reach(last, prices)
  covering_costs_more(last.hold, list, prices)
}

proof fn covering_costs_more(hold: Basket, list: Basket, prices: Prices) {
  claim if hold.covers(list) { exact_cost(hold, prices) >= exact_cost(list, prices) }
}
