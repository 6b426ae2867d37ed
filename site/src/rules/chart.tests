import ./helpers { swap }

fn yes(swapped: Swap) -> Answer { Answer { swap: swapped, is_yes: true } }
fn no(swapped: Swap) -> Answer { Answer { swap: swapped, is_yes: false } }

fn left(answers: [Answer], fruit: Fruit) -> List<Value> {
  row = Chart(answers).row(fruit)
  scale.filter(value => row[value - 1] > 0)
}

test "a new chart has every set of values once" {
  expect Chart([]).row(:lime) == [12 * 12 * 12; 12]
}

test "a yes keeps the value at which the swap is even, and a no crosses it off" {
  one_for_two = swap(1, :pineapple, 2, :mango)
  expect left([yes(one_for_two)], :mango) == [1, 2, 3]
  expect left([no(one_for_two)], :mango) == [4, 5, 6, 7, 8, 9, 10, 11, 12]
  expect left([no(one_for_two)], :lime) == scale
}

test "an answer about one fruit narrows another that's tied to it" {
  tie = yes(swap(1, :mango, 2, :lime))
  expect left([tie], :lime) == [1, 2, 3, 4, 5, 6]
  expect left([tie, no(swap(1, :pineapple, 2, :lime))], :mango) == [8, 9, 10, 11, 12]
}

test "a basket's worth allows for the ties between its fruits" {
  pair = Basket { counts: [0, 1, 0, 1, 0] }
  chart = Chart([yes(Swap { give: Basket.of(:pineapple, 1), get: pair })])
  expect chart.worth(Basket.of(:mango, 1)) == Span { low: 1, high: 5 }
  expect chart.worth(pair) == Span { low: 2, high: 6 }
}
