import ./helpers { buy, sell, two_boats }

const route: List<Offer> = [buy, sell]

fn is_market(list: Basket, offers: List<Offer>) -> Bool {
  Market.checked(two_boats().traders, list, offers) is not none
}

test "a route has to fill the whole list" {
  expect is_market(Basket.of(:coconut, 10), route)
  expect not is_market(Basket.of(:coconut, 11), route)
}

test "every offer on a route has to be accepted" {
  expect not is_market(Basket.of(:mango, 6), route.reversed())
}

test "a list that's full on arrival isn't a puzzle" {
  expect not is_market(Basket.of(:pineapple, 7), route)
}
