import ./helpers { offer, two_boats }

test "an exactly even swap is accepted, and the fruit changes boats" {
  var boats = two_boats()
  expect boats.trade(offer(0, 2, :pineapple, 4, :mango))
  expect boats.hold.in_words() == "8 pineapples and 4 mangoes"
  expect boats.traders[0].stock.in_words() == "2 pineapples and 4 mangoes"
}

test "a swap that's short by the least amount is refused" {
  var boats = two_boats()
  expect not boats.trade(offer(1, 4, :pineapple, 5, :coconut))
  expect boats == two_boats()
}

test "a trader gives no change for a generous offer" {
  var boats = two_boats()
  expect boats.trade(offer(0, 10, :pineapple, 1, :mango))
  expect boats.hold.in_words() == "1 mango"
}

test "nobody trades fruit that they haven't got" {
  var boats = two_boats()
  expect not boats.trade(offer(0, 11, :pineapple, 1, :mango))
  expect not boats.trade(offer(0, 10, :pineapple, 9, :mango))
  expect not boats.trade(offer(each(-1, 2), 1, :pineapple, 1, :mango))
}
