import ./builder
import ./helpers { offer, small_market }
import ./visit { Move, Visit }

test "with two traders, noon comes after 12 offers and sunset after 24" {
  sight = Visit(small_market()).sight()
  expect [1, 12, 13, 24, 25].map(offers => stars_for(sight, offers)) == [3, 3, 2, 2, 1]
}

test "each extra trader makes the morning longer" {
  mornings = [1, 3, 7, 11].map(number => noon(Visit(builder.build(number)).sight()))
  expect mornings == [12, 20, 30, 42]
}

test "stars are only earned by a full list, and a later day earns just one" {
  route = small_market().route.map(step => Move.offer(step))
  false_start: List<Move> = [:offer(offer(0, 1, :pineapple, 1, :mango)), :next_day]
  expect stars_earned(Visit.replay(small_market(), route[..1]).sight()) == 0
  expect stars_earned(Visit.replay(small_market(), route).sight()) == 3
  expect stars_earned(Visit.replay(small_market(), false_start + route).sight()) == 1
}
