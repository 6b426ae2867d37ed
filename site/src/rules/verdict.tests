import ./helpers { buy, offer, sell, small_market }
import ./visit { Move, Visit }

fn walk_after(moves: [Move], offers: [Offer]) -> Walk {
  Walk(Visit.replay(small_market(), moves).sight(), offers)
}

fn forecasts(walk: Walk) -> List<Forecast> {
  walk.verdicts.filter_map(verdict => if verdict is :weighed(forecast, _) {
    forecast
  } else {
    none
  })
}

test "a step spends what the earlier ones bought, and none is needed once the list is full" {
  expect walk_after([], [buy, sell, buy, sell]).verdicts == [
    Verdict.weighed(:open(25), Basket { counts: [7, 6, 0, 0, 0] }),
    Verdict.weighed(:open(25), Basket { counts: [7, 1, 10, 0, 0] }),
    Verdict.not_needed,
    Verdict.not_needed,
  ]
}

test "a chart is narrowed by its own trader's earlier steps, and no others" {
  (two, three) = (offer(0, 1, :pineapple, 2, :mango), offer(0, 1, :pineapple, 3, :mango))
  resell = offer(1, 1, :mango, 1, :coconut)
  expect forecasts(walk_after([], [two, resell, two, three]))
    == [Forecast.open(25), Forecast.open(54), Forecast.sure_yes, Forecast.open(67)]
}

test "a step that lacks fruit names what each boat lacks, and later ones aren't judged" {
  expect walk_after([], [buy, offer(0, 8, :pineapple, 5, :mango), sell]).verdicts[1..] == [
    Verdict.short(yours: Basket.of(:pineapple, 1), theirs: Basket.of(:mango, 3)),
    Verdict.unjudged,
  ]
}

test "a sure no blocks, whether a real answer or an earlier step rules it out" {
  greedy = offer(0, 1, :pineapple, 3, :mango)
  refused = walk_after([:offer(greedy)], [greedy, buy])
  expect forecasts(refused) == [Forecast.sure_no] and refused.verdicts[1] == :unjudged

  returned = walk_after([], [buy, offer(0, 1, :mango, 1, :pineapple), sell])
  expect forecasts(returned) == [Forecast.open(25), Forecast.sure_no]
  expect returned.verdicts[2] == :unjudged
}

test "a blocked step doesn't fill the list, or leave later ones without a chart to pick by" {
  walk = walk_after([], [buy, offer(1, 1, :pineapple, 10, :coconut), buy])
  expect walk.verdicts[1].is_blocked() and walk.verdicts[2] == :unjudged
  expect walk.setting(2, trader: 1).chart == Chart([])
}

test "the boats after a step that's short have no fruit that the market doesn't" {
  cargo = walk_after([], [sell]).setting(1, trader: 0).cargo
  expect cargo.hold == Basket { counts: [10, 0, 10, 0, 0] }
  expect cargo.stocks == [Basket.of(:mango, 8), Basket.of(:coconut, 2)]
}
