import ./helpers { offer }

const buy = offer(0, 1, :pineapple, 2, :mango)
const sell = offer(1, 1, :mango, 2, :coconut)

fn plan_of(offers: [Offer]) -> Plan {
  var plan = Plan()
  for planned in offers { plan.apply(:add(planned)) }
  plan
}

test "a plan takes twelve steps, each with fruit in both baskets" {
  expect plan_of(List.filled(13, buy)).steps.size == 12
  lopsided = each(offer(0, 0, :pineapple, 2, :mango), offer(0, 1, :pineapple, 0, :mango))
  var plan = plan_of([buy, lopsided])
  plan.apply(:rewrite(plan.steps[0], lopsided))
  expect plan.offers() == [buy]
}

test "a change finds its own step among equal swaps, wherever that has moved" {
  var plan = plan_of([buy, buy, buy])
  last = copy plan.steps[2]
  plan.apply(:move(last, to: 1))
  plan.apply(:rewrite(last, sell))
  expect plan.offers() == [buy, sell, buy]

  plan.apply(:remove(plan.steps[0]))
  expect plan.offers() == [sell, buy]
  plan.apply(:clear)
  expect plan == Plan()
}

test "a change to a step that has been changed since does nothing" {
  var plan = plan_of([buy, buy])
  seen = copy plan.steps[0]
  plan.apply(:rewrite(seen, sell))
  plan.apply(each(Change.remove(seen), Change.move(seen, to: 1), Change.rewrite(seen, buy)))
  expect plan.offers() == [sell, buy]
}

test "only a yes to exactly the first step takes it off, and only once" {
  var plan = plan_of([buy, buy, sell])
  plan.hear(Entry { offer: buy, is_yes: false, day: 1 })
  for other in [sell, Offer { ..buy, to: 1 }, offer(0, 2, :pineapple, 4, :mango)] {
    plan.hear(Entry { offer: other, is_yes: true, day: 1 })
  }

  expect plan.offers() == [buy, buy, sell]
  plan.hear(Entry { offer: buy, is_yes: true, day: 1 })
  expect plan.offers() == [buy, sell]
}
