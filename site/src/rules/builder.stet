// Builds each market from its number, by planning a route and then inventing traders to suit it.
// Saved games and shared links rely on a number always giving the same market.
import random { Rng }
import ./boats { Offer, Trader }
import ./dead_end { is_dead_end }
import ./fruit { Basket, Fruit }
import ./market { Market, starting_hold }
import ./values { Swap, Value, Values, pineapple_value }

pub const last_number = 999
pub type Number = Int where 1 <= it <= last_number

// The route leaves this much over, to pay for experiments.
const spare = Basket.of(:pineapple, 2)

// The route visits each trader once. If there are as many traders as fruits, it closes into a loop
// by buying pineapples back.
table Shape | traders: Int | fruits: Int {
  creek     | 2            | 3
  canal     | 3            | 3
  village   | 3            | 4
  town      | 4            | 4
  city      | 4            | 5
  delta     | 5            | 5
}

// One stop on the route.
data Leg { trader: Trader, swap: Swap }

pub fn build(number: Number) -> Market {
  shape = Shape.all[(number - 1) / 2 % Shape.all.size]
  var rng = random.new(number)
  loop {
    market = draft(edit rng, shape) else continue
    if needs_reselling(market) and punishes_waste(market) { return market }
  }
}

fn draft(edit rng: Rng, shape: Shape) -> Market? {
  path = [Fruit.pineapple] + rng.sample(Fruit.all[1..], shape.fruits - 1)
  var hold = starting_hold, legs = List<Leg>()
  for step in 0..shape.traders {
    (paid, bought) = (path[step], path[(step + 1) % path.size])
    leg = try plan_leg(edit rng, path, paid, bought, hold.count(paid))
    hold = hold.without(leg.swap.give).plus(leg.swap.get)
    legs.push(leg)
  }

  moor(edit rng, legs, hold.without(spare))
}

// Shuffles the boats, so that their order doesn't give the route away.
fn moor(edit rng: Rng, legs: [Leg], list: Basket) -> Market? {
  var places = List.filled_by(legs.size, step => step)
  rng.shuffle(edit places)

  var traders = legs.map(leg => leg.trader), route = List<Offer>()
  for step, leg in legs {
    traders[places[step]] = leg.trader
    route.push(Offer { to: places[step], swap: leg.swap })
  }

  Market.checked(traders, list, route)
}

// Plans a swap that's as nearly even as whole pieces allow, and keeps a few pieces for the list.
fn plan_leg(edit rng: Rng, fruits: [Fruit], paid: Fruit, bought: Fruit, held: Int) -> Leg? {
  values = Values {
    mango: invent_value(edit rng, :mango, paid, bought),
    coconut: invent_value(edit rng, :coconut, paid, bought),
    lime: invent_value(edit rng, :lime, paid, bought),
    mangosteen: invent_value(edit rng, :mangosteen, paid, bought),
  }

  budget = held - roll(edit rng, 2, 4) - spare.count(paid)
  gotten = min(roll(edit rng, 8, 11), budget * values.of(paid) / values.of(bought))
  given = (gotten * values.of(bought)).ceil_div(values.of(paid))
  if given < 2 or gotten <= given { return none }

  sidelines = fruits.filter(fruit => fruit != bought and fruit != :pineapple)
  sideline = Basket.of(sidelines[rng.below(sidelines.size)], roll(edit rng, 1, 3))
  Leg {
    trader: Trader { values, stock: sideline.having(bought, gotten + roll(edit rng, 1, 3)) },
    swap: Swap { give: Basket.of(paid, given), get: Basket.of(bought, gotten) },
  }
}

// A trader prizes the fruit that the route pays them in, and thinks less of the one they sell.
fn invent_value(edit rng: Rng, fruit: Fruit, paid: Fruit, bought: Fruit) -> Value {
  if fruit == paid { return roll(edit rng, 8, 12) }
  if fruit != bought { return roll(edit rng, 1, 7) }
  if paid == :pineapple { roll(edit rng, 2, 4) } else { roll(edit rng, 4, 9) }
}

fn roll(edit rng: Rng, low: Int, high: Int) -> Int { low + rng.below(high - low + 1) }

// A market is dull if ten pineapples could simply buy the list at the lowest prices.
fn needs_reselling(market: Market) -> Bool {
  cost = market.list.kinds().sum(fruit => market.list.count(fruit) * lowest_price(market, fruit))
  cost > starting_hold.plus(spare).count(:pineapple) * pineapple_value
}

// It's dull too if bargains are so plentiful that paying eight pineapples for one piece does no
// harm.
fn punishes_waste(market: Market) -> Bool {
  first = market.route[0]
  lavish = Swap { give: Basket.of(:pineapple, 8), get: Basket.of(first.swap.get.kinds()[0], 1) }
  var boats = market.opening
  boats.trade(Offer { to: first.to, swap: lavish }) and is_dead_end(boats, market.list)
}

fn lowest_price(market: Market, fruit: Fruit) -> Int {
  if fruit == :pineapple { return pineapple_value }
  sellers = market.opening.traders.filter(trader => trader.stock.count(fruit) > 0)
  sellers.map(seller => seller.values.of(fruit)).min() else panic("nobody sells a listed fruit")
}
