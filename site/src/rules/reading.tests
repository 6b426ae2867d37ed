import ./chart { Answer }
import ./helpers { swap }

test "a forecast is only sure when the whole chart agrees" {
  chart = Chart([Answer { swap: swap(1, :pineapple, 2, :mango), is_yes: true }])
  expect forecast(chart, swap(2, :pineapple, 4, :mango)) == :sure_yes
  expect forecast(chart, swap(1, :pineapple, 3, :mango)) == :open(67)
  expect forecast(chart, swap(1, :pineapple, 7, :mango)) == :sure_no
}

test "one chance in 1,728 isn't shown as none" {
  var long_shot = swap(1, :mango, 11, :lime)
  long_shot.get = long_shot.get.having(:coconut, 1)
  expect forecast(Chart([]), long_shot) == :open(1)
}

test "a mango that's worth exactly four limes has gaps in its row" {
  chart = Chart([
    Answer { swap: swap(1, :mango, 4, :lime), is_yes: true },
    Answer { swap: swap(4, :lime, 1, :mango), is_yes: true },
  ])
  expect in_words(runs(chart, :mango)) == "4, 8, 12"
  expect in_words(runs(chart, :lime)) == "1–3"
}

test "the scales go by whole sets of values, and not by the range under each basket" {
  chart = Chart([Answer { swap: swap(1, :mango, 2, :lime), is_yes: true }])
  expect lean(chart, swap(1, :mango, 1, :lime)) == :left
  expect lean(chart, swap(1, :mango, 2, :lime)) == :left_or_level
  expect lean(chart, swap(1, :mango, 3, :lime)) == :unsure
  expect lean(chart, swap(2, :lime, 1, :mango)) == :unsure
  expect lean(chart, swap(1, :lime, 1, :mango)) == :right
}
