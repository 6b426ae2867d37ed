// What holds of a whole game, however long it goes on. `Visit.replay` claims to play one.
import ./boats { Boats }
import ./dead_end { is_history, no_way_out }
import ./market { Market }
import ./score
import ./visit { Move, Visit, follows }

// The visit on arriving, and then after each move.
pub spec data Game { visits: [Visit] }

pub spec fn Game.is_played(self, market: Market, moves: [Move]) -> Bool {
  @visits.size == moves.size + 1
    and is_arrival(market, @visits[0])
    and every turn in 0..moves.size { follows(@visits[turn], moves[turn], @visits[turn + 1]) }
}

spec fn is_arrival(market: Market, visit: Visit) -> Bool {
  visit.market == market
    and visit.boats == market.opening
    and visit.log.is_empty()
    and visit.day == 1
    and visit.stage == :haggling
}

// The rules leave nothing for the code to choose.
pub proof fn a_move_has_one_outcome(before: Visit, move: Move, one: Visit, other: Visit) {
  require follows(before, move, one) and follows(before, move, other)
  claim one == other
}

// No later move takes back an answer or a win, or makes up for having seen the solution.
pub proof fn nothing_is_undone(
  market: Market,
  moves: [Move],
  game: Game,
  earlier: Int,
  later: Int,
) {
  require game.is_played(market, moves) and 0 <= earlier <= later <= moves.size

  spec then = game.visits[earlier]
  spec now = game.visits[later]
  claim then.log.size <= now.log.size and now.log[..then.log.size] == then.log
  claim if then.stage == :filled { now == then }
  claim if then.stage == :gave_up { now.stage == :gave_up or now.day > 1 }

  if later > earlier { nothing_is_undone(market, moves, game, earlier, later - 1) }
}

// Nobody can look at the solution, and then play it for more than one star.
pub proof fn looking_costs_stars(market: Market, moves: [Move], game: Game, turn: Int) {
  require game.is_played(market, moves) and 0 <= turn <= moves.size
  require game.visits[turn].solution() is not none and game.visits[turn].stage != :filled
  claim score.stars_earned(game.visits[moves.size].sight()) <= 1

  nothing_is_undone(market, moves, game, turn, moves.size)
}

// However a player came to be stranded, no trades from there could fill their list.
pub proof fn stranded_for_good(visit: Visit, states: [Boats], partners: [Int]) {
  require visit.stage == :stranded and is_history(states, partners) and states[0] == visit.boats
  claim not states[partners.size].hold.covers(visit.market.list)

  no_way_out(states, partners, visit.market.list)
}
