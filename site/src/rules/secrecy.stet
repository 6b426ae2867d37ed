// What the player sees depends on the traders' values only through their answers, and through being
// told of a dead end. It doesn't depend on the route at all.
import ./boats { Boats, Offer, is_swap }
import ./game { Game }
import ./market { Market }
import ./visit { Move, Visit, follows, sight_allows_what_the_rules_do }

// Two such markets may have any values, and any routes.
spec fn look_alike(one: Market, other: Market) -> Bool {
  one.list == other.list
    and one.opening.traders.size == other.opening.traders.size
    and every i in 0..one.opening.traders.size {
      one.opening.traders[i].stock == other.opening.traders[i].stock
    }
}

spec fn were_told_the_same(one: Visit, other: Visit) -> Bool {
  (one.stage == :stranded) == (other.stage == :stranded)
    and every i in 0..min(one.log.size, other.log.size) { one.log[i].is_yes == other.log[i].is_yes }
}

// Two players who make the same moves, and are told the same, see the same.
pub proof fn only_answers_tell(
  moves: [Move],
  our_market: Market,
  ours: Game,
  their_market: Market,
  theirs: Game,
  turn: Int,
) {
  require look_alike(our_market, their_market) and 0 <= turn <= moves.size
  require ours.is_played(our_market, moves) and theirs.is_played(their_market, moves)
  require every i in 0..=turn { were_told_the_same(ours.visits[i], theirs.visits[i]) }
  claim ours.visits[turn].sight() == theirs.visits[turn].sight()

  if turn > 0 {
    only_answers_tell(moves, our_market, ours, their_market, theirs, turn - 1)
    one_move_tells_no_more(
      moves[turn - 1],
      ours.visits[turn - 1],
      ours.visits[turn],
      theirs.visits[turn - 1],
      theirs.visits[turn],
    )
  }
}

proof fn one_move_tells_no_more(
  move: Move,
  ours: Visit,
  our_next: Visit,
  theirs: Visit,
  their_next: Visit,
) {
  require follows(ours, move, our_next) and follows(theirs, move, their_next)
  require ours.sight() == theirs.sight() and were_told_the_same(our_next, their_next)
  claim our_next.sight() == their_next.sight()

  // The sight settles whether a move is allowed, and the offer settles which fruit a yes moves.
  sight_allows_what_the_rules_do(ours)
  sight_allows_what_the_rules_do(theirs)
  if move is :offer(offer)
      and is_swap(ours.boats, offer, our_next.boats)
      and is_swap(theirs.boats, offer, their_next.boats) {
    swaps_look_alike(offer, ours.boats, our_next.boats, theirs.boats, their_next.boats)
  }
}

proof fn swaps_look_alike(
  offer: Offer,
  ours: Boats,
  our_next: Boats,
  theirs: Boats,
  their_next: Boats,
) {
  require is_swap(ours, offer, our_next) and is_swap(theirs, offer, their_next)
  require ours.cargo() == theirs.cargo()
  claim our_next.cargo() == their_next.cargo()
}
