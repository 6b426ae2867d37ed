// Who has which fruit, and the one way that it changes hands.
import json { Json }
import ./fruit { Basket, Fruit }
import ./values { Swap, Values, excess }

pub data Trader { values: Values, stock: Basket }

// `hold` is the fruit in the player's boat.
pub data Boats { hold: Basket, traders: List<Trader> }

// The fruit in each boat, without anyone's values.
pub data Cargo { hold: Basket, stocks: List<Basket> }

// `to` is a position in the list of traders.
pub data Offer { to: Int, swap: Swap }
pub Offer is Json

// How well off a trader is, by their own values.
pub spec fn Trader.wealth(self) -> Int {
  Fruit.all.sum(fruit => @stock.count(fruit) * @values.of(fruit))
}

pub spec fn Boats.total(self, fruit: Fruit) -> Int {
  @hold.count(fruit) + @traders.sum(trader => trader.stock.count(fruit))
}

pub fn Boats.cargo(self) -> Cargo {
  claim result.hold == @hold and result.stocks.size == @traders.size
  claim every i in 0..@traders.size { result.stocks[i] == @traders[i].stock }

  Cargo { hold: @hold, stocks: @traders.map(trader => trader.stock) }
}

pub fn Cargo.all_fruit(self) -> Basket {
  var all = @hold
  for stock in @stocks { all = all.plus(stock) }
  all
}

// An offer can only be made with fruit that both sides really have.
pub fn Boats.allows(self, offer: Offer) -> Bool {
  0 <= offer.to < @traders.size
    and @hold.covers(offer.swap.give)
    and @traders[offer.to].stock.covers(offer.swap.get)
}

// Says that these are the same traders, with the same values, and the same fruit among them all.
pub spec fn is_reshuffle(before: Boats, after: Boats) -> Bool {
  after.traders.size == before.traders.size
    and (every i in 0..before.traders.size { after.traders[i].values == before.traders[i].values })
    and (every fruit: Fruit { after.total(fruit) == before.total(fruit) })
}

// Says that fruit has only moved between the player and this trader, who is no worse off for it.
pub spec fn is_exchange(before: Boats, after: Boats, to: Int) -> Bool {
  if not (0 <= to < before.traders.size and after.traders.size == before.traders.size) {
    return false
  }

  (was, now) = (before.traders[to], after.traders[to])
  now.values == was.values
    and now.wealth() >= was.wealth()
    and (every i in 0..before.traders.size { i == to or after.traders[i] == before.traders[i] })
    and (every fruit: Fruit {
      after.hold.count(fruit) + now.stock.count(fruit)
        == before.hold.count(fruit) + was.stock.count(fruit)
    })
}

// Says that the two baskets have changed boats, and that nothing else has changed.
pub spec fn is_swap(before: Boats, offer: Offer, after: Boats) -> Bool {
  is_exchange(before, after, offer.to) and every fruit: Fruit {
    after.hold.count(fruit)
      == before.hold.count(fruit) - offer.swap.give.count(fruit) + offer.swap.get.count(fruit)
  }
}

// Makes the swap if the trader accepts it, and returns whether they did.
pub fn Boats.trade(edit self, offer: Offer) -> Bool {
  claim result == old (@allows(offer) and @traders[offer.to].values.accepts(offer.swap))
  claim if not result { identical(self, old self) }
  claim if result { is_swap(old self, offer, self) }
  claim is_reshuffle(old self, self)

  if not @allows(offer) { return false }
  trader = @traders[offer.to]
  if not trader.values.accepts(offer.swap) { return false }

  @traders[offer.to] = trader.after(offer.swap)
  @hold = @hold.without(offer.swap.give).plus(offer.swap.get)
  true
}

fn Trader.after(self, swap: Swap) -> Trader {
  proved require @stock.covers(swap.get)

  // The swaps that a trader accepts are exactly those that leave them no worse off.
  claim @values.accepts(swap) == (result.wealth() >= @wealth())

  Trader { values: @values, stock: @stock.without(swap.get).plus(swap.give) }
}

// A swap leaves its trader better off by just what it overpaid.
pub proof fn stock_is_worth_more(was: Trader, swap: Swap, now: Trader) {
  require now.values == was.values
  require every fruit: Fruit {
    now.stock.count(fruit)
      == was.stock.count(fruit) + swap.give.count(fruit) - swap.get.count(fruit)
  }

  claim now.wealth() == was.wealth() + excess(swap, was.values)
}
