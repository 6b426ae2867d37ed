const mixed = Basket { counts: [1, 2, 0, 3, 0] }

expect Basket {}.in_words() == "nothing"
expect Basket.of(:mango, 1).in_words() == "1 mango"
expect mixed.in_words() == "1 pineapple, 2 mangoes and 3 limes"

expect mixed.kinds() == [Fruit.pineapple, Fruit.mango, Fruit.lime]
expect Basket {}.is_empty() and not Basket.of(:mangosteen, 1).is_empty()

test "plenty of one fruit doesn't make up for a lack of another" {
  expect mixed.covers(Basket.of(:lime, 3))
  expect not mixed.covers(Basket.of(:coconut, 1))
}
