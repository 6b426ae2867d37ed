import ./builder
import ./helpers { offer, two_boats }

test "a small loss isn't a dead end, but a ruinous one is" {
  list = Basket { counts: [5, 0, 10, 0, 0] }
  var boats = two_boats()
  expect boats.trade(offer(0, 1, :pineapple, 1, :mango))
  expect not is_dead_end(boats, list)
  expect boats.trade(offer(0, 5, :pineapple, 1, :mango))
  expect is_dead_end(boats, list)
}

test "paying all ten pineapples for one piece is noticed in the first twelve markets" {
  market = builder.build(each(1..=12))
  first = market.route[0]
  var boats = copy market.opening
  expect boats.trade(offer(first.to, 10, :pineapple, 1, first.swap.get.kinds()[0]))
  expect is_dead_end(boats, market.list)
}
