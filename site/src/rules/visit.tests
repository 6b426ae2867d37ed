import ./chart { Answer }
import ./helpers { Try, offer, small_market }

const stingy = Move.offer(offer(0, 1, :pineapple, 3, :mango))
const buy = Move.offer(helpers.buy)
const resell = Move.offer(helpers.sell)
const ruinous = Move.offer(offer(0, 9, :pineapple, 1, :mango))

fn after(moves: [Move]) -> Visit { Visit.replay(small_market(), moves) }

test "filling the list ends the visit for good" {
  won = after([stingy, buy, resell])
  expect won.stage == :filled
  expect won.log.map(entry => entry.is_yes) == [false, true, true]
  expect after([stingy, buy, resell, each(stingy, Move.give_up, Move.next_day)]) == won
}

test "a refused offer is only counted once" { expect after([stingy, stingy]).log.size == 1 }

test "both baskets need some fruit that's really there" {
  expect after([]).sight().obstacle(offer(0, 0, :pineapple, 1, :mango)) == :nothing_given
  expect after([]).sight().obstacle(offer(0, 1, :pineapple, 0, :mango)) == :nothing_asked
  expect after([]).sight().obstacle(offer(0, 1, :pineapple, 1, :lime)) == :no_such_fruit
}

test "a new day restores the fruit and keeps the answers" {
  expect after([stingy, ruinous]).stage == :stranded
  visit = after([stingy, ruinous, :next_day])
  expect visit.day == 2 and visit.stage == :haggling and visit.boats == small_market().opening
  expect visit.sight().offers_today().is_empty()
  expect visit.sight().answers_from(0).size == 2 and visit.sight().answers_from(1).is_empty()
}

test "there's no new day while there's nothing to restore" {
  expect after([stingy, :next_day]).day == 1
}

test "values are revealed by winning or giving up, and not by a dead end" {
  expect after([buy]).solution() is none
  expect after([ruinous]).solution() is none
  expect after([ruinous, :give_up]).solution()?.values[1].mango == 10
  expect after([buy, resell]).solution()?.values[0].mango == 3
}

test "any moves at all can be replayed, as damaged storage might have them" (moves: List<Move>) {
  expect after(moves).log.size <= moves.size
}

test "a trader's answers are the offers made to them, in order" (tries: List<Try>) {
  var visit = after([]), expected = List<Answer>()
  for attempt in tries {
    made = attempt.offer_in(visit.boats, most: 5)
    if made.to == 1 and visit.sight().obstacle(made) is none {
      expected.push(Answer {
        swap: made.swap,
        is_yes: to_second(made.swap.give) >= to_second(made.swap.get),
      })
    }

    visit.make_offer(made)
  }

  expect visit.sight().answers_from(1) == expected
}

fn to_second(basket: Basket) -> Int {
  6 * basket.count(:pineapple) + 10 * basket.count(:mango) + 5 * basket.count(:coconut)
}
