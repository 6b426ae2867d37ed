// A market that's small enough to work out by hand, and what else the rules' tests share.
import codec
import sha256
import ./boats { Boats, Offer, Trader }
import ./fruit { Basket, Count, Fruit }
import ./market { Market }
import ./values { Swap, Values }

pub fn swap(given: Count, give: Fruit, gotten: Count, get: Fruit) -> Swap {
  Swap { give: Basket.of(give, given), get: Basket.of(get, gotten) }
}

pub fn offer(to: Int, given: Count, give: Fruit, gotten: Count, get: Fruit) -> Offer {
  Offer { to, swap: swap(given, give, gotten, get) }
}

// The first trader sells mangoes at 3, and the second pays 10 for them, in coconuts at 5.
pub fn two_boats() -> Boats {
  Boats {
    hold: Basket.of(:pineapple, 10),
    traders: [
      Trader {
        values: Values { mango: 3, coconut: 4, lime: 1, mangosteen: 1 },
        stock: Basket.of(:mango, 8),
      },
      Trader {
        values: Values { mango: 10, coconut: 5, lime: 1, mangosteen: 1 },
        stock: Basket.of(:coconut, 12),
      },
    ],
  }
}

// The small market's route.
pub const buy = offer(0, 3, :pineapple, 6, :mango)
pub const sell = offer(1, 5, :mango, 10, :coconut)

// The list is 5 pineapples and 10 coconuts.
pub fn small_market() -> Market {
  list = Basket { counts: [5, 0, 10, 0, 0] }
  Market.checked(two_boats().traders, list, [buy, sell])
    else panic("the route doesn't fill the list")
}

// A generated offer is drawn as choices among the fruit that's there, so that most can be made.
pub data Try { to: u8, give: u8, given: u8, get: u8, gotten: u8 }

// Each basket has one kind of fruit, and from 1 to `most` pieces of it.
pub fn Try.offer_in(self, boats: Boats, most: Int) -> Offer {
  to = Int(@to) % boats.traders.size
  (give, get) = (one_of(boats.hold, @give), one_of(boats.traders[to].stock, @get))
  offer(to, 1 + Int(@given) % most, give, 1 + Int(@gotten) % most, get)
}

pub fn one_of(basket: Basket, choice: u8) -> Fruit { basket.kinds()[choice % basket.kinds().size] }

// Stands for more lines than a test could list.
pub fn fingerprint(lines: [Text]) -> Text { codec.hex(sha256.sha256(lines.join("\n"))[..6]) }
