// A market that's small enough to work out by hand, and what else the rules' tests share.
import codec
import sha256
import ./boats { Boats, Offer, Trader }
import ./fruit { Basket, Count, Fruit }
import ./market { Market }
import ./values { Swap, Values }

pub fn swap(given: Count, give: Fruit, gotten: Count, get: Fruit) -> Swap {
  Swap { give: Basket.of(give, given), get: Basket.of(get, gotten) }
}

pub fn offer(to: Int, given: Count, give: Fruit, gotten: Count, get: Fruit) -> Offer {
  Offer { to, swap: swap(given, give, gotten, get) }
}

// The first trader sells mangoes at 3, and the second pays 10 for them, in coconuts at 5.
pub fn two_boats() -> Boats {
  Boats {
    hold: Basket.of(:pineapple, 10),
    traders: [
      Trader {
        values: Values { mango: 3, coconut: 4, lime: 1, mangosteen: 1 },
        stock: Basket.of(:mango, 8),
      },
      Trader {
        values: Values { mango: 10, coconut: 5, lime: 1, mangosteen: 1 },
        stock: Basket.of(:coconut, 12),
      },
    ],
  }
}

// The list is 5 pineapples and 10 coconuts.
pub fn small_market() -> Market {
  route: List<Offer> = [offer(0, 3, :pineapple, 6, :mango), offer(1, 5, :mango, 10, :coconut)]
  list = Basket { counts: [5, 0, 10, 0, 0] }
  Market.checked(two_boats().traders, list, route) else panic("the route doesn't fill the list")
}

// Stands for more lines than a test could list.
pub fn fingerprint(lines: [Text]) -> Text { codec.hex(sha256.sha256(lines.join("\n"))[..6]) }
