// Filling the two baskets, before anything has been offered.
import ./fruit { Basket, Count, Fruit }
import ./values { Swap }

pub type Side = give | get

pub fn basket(swap: Swap, side: Side) -> Basket {
  if side == :give { swap.give } else { swap.get }
}

// A fruit that's put in one basket leaves the other, since it would only cancel itself out.
pub fn pick(swap: Swap, side: Side, fruit: Fruit, count: Count) -> Swap {
  claim basket(result, side).count(fruit) == count
  claim result.give.count(fruit) + result.get.count(fruit) == count
  claim every other: Fruit {
    other == fruit
      or (result.give.count(other) == swap.give.count(other)
        and result.get.count(other) == swap.get.count(other))
  }

  (given, gotten) = if side == :give { (count, 0) } else { (0, count) }
  Swap { give: swap.give.having(fruit, given), get: swap.get.having(fruit, gotten) }
}

// Takes out any fruit that has left its boat since it was picked.
pub fn within(swap: Swap, hold: Basket, stock: Basket) -> Swap {
  claim hold.covers(result.give) and stock.covers(result.get)
  claim if hold.covers(swap.give) and stock.covers(swap.get) { result == swap }

  // The player never offers, or asks for, a piece that they didn't pick.
  claim swap.give.covers(result.give) and swap.get.covers(result.get)

  Swap {
    give: Basket.filled_by(fruit => min(swap.give.count(fruit), hold.count(fruit))),
    get: Basket.filled_by(fruit => min(swap.get.count(fruit), stock.count(fruit))),
  }
}
