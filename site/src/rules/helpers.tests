// A market that's small enough to work out by hand.
import ./boats { Boats, Offer, Trader }
import ./fruit { Basket, Count, Fruit }
import ./values { Swap, Values }

pub fn swap(given: Count, give: Fruit, gotten: Count, get: Fruit) -> Swap {
  Swap { give: Basket.of(give, given), get: Basket.of(get, gotten) }
}

pub fn offer(to: Int, given: Count, give: Fruit, gotten: Count, get: Fruit) -> Offer {
  Offer { to, swap: swap(given, give, gotten, get) }
}

// The first trader sells mangoes at 3, and the second pays 10 for them, in coconuts at 5.
pub fn two_boats() -> Boats {
  Boats {
    hold: Basket.of(:pineapple, 10),
    traders: [
      Trader {
        values: Values { mango: 3, coconut: 4, lime: 1, mangosteen: 1 },
        stock: Basket.of(:mango, 8),
      },
      Trader {
        values: Values { mango: 10, coconut: 5, lime: 1, mangosteen: 1 },
        stock: Basket.of(:coconut, 12),
      },
    ],
  }
}
