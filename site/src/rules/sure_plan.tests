import ./helpers { offer, small_market }
import ./plan { Plan }
import ./visit { Move }

// Noon is at 12 offers, and sunset at 24. Two yeses make the plan sure, and it needs two more.
test "a sure plan shows the same at each press, and wins its stars, around noon and sunset" {
  (refusals, stars) = each((8, 3), (9, 2), (20, 2), (21, 1))
  var moves = List.filled_by(refusals, i => {
    Move.offer(offer(1, 1 + i / 7, :pineapple, 12 - i % 7, :coconut))
  })

  moves.push(:offer(offer(0, 1, :pineapple, 2, :mango)))
  moves.push(:offer(offer(1, 1, :mango, 2, :coconut)))

  var planned = Plan()
  planned.apply(:add(offer(0, 2, :pineapple, 4, :mango)))
  planned.apply(:add(offer(1, 4, :mango, 8, :coconut)))
  planned.apply(:add(offer(1, 9, :lime, 9, :coconut)))

  var sight = Visit.replay(small_market(), moves).sight()
  for _ in 0..2 {
    expect sum_up(Walk(sight, planned.offers()))
      == Summary { outcome: :fills(stars), forecast: :sure_yes }
    moves.push(:offer(planned.steps[0].offer))
    sight = Visit.replay(small_market(), moves).sight()
    planned.hear(sight.log[sight.log.size - 1])
  }

  expect score.stars_earned(sight) == stars and planned.steps.size == 1
}
