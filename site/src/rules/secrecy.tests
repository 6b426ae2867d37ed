import ./helpers { offer, sell, small_market }

// The small market, but its mangoes go for 2 and not 3, so that its route is cheaper.
fn twin() -> Market {
  var traders = small_market().opening.traders
  traders[0].values.mango = 2
  route = [offer(0, 2, :pineapple, 6, :mango), sell]
  Market.checked(traders, small_market().list, route) else panic("the route doesn't fill the list")
}

test "two markets look the same until an answer differs, or the player gives up" {
  buy = Move.offer(offer(0, 1, :pineapple, 2, :mango))
  haggle = Move.offer(offer(0, 1, :pineapple, 3, :mango))
  expect Visit.replay(twin(), [buy]).sight() == Visit.replay(small_market(), [buy]).sight()
  expect Visit.replay(twin(), [haggle]).sight() != Visit.replay(small_market(), [haggle]).sight()
  expect Visit.replay(twin(), [:give_up]).solution()
    != Visit.replay(small_market(), [:give_up]).solution()
}
