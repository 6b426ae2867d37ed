// The player's progress: making a move, wiping a game, and the stars that have been won.
import ./open_market
import ./plans
import ./rules/builder { Number }
import ./rules/journal { Bookmark }
import ./rules/score { Stars }
import ./rules/visit { Move }
import ./saving

// A bookmark is always of the open market, since a question closes when the player leaves.
pub fn record(seen: Bookmark, move: Move) {
  var changed = saving.begin_move(open_market.number, seen)
  answered = open_market.sight.log.size
  if not changed.record(seen, move) { return }
  saving.save_game(open_market.number, changed)
  plans.follow_move(open_market.sight.log.get(answered))
}

pub fn wipe(seen: Bookmark) {
  var changed = saving.begin_move(open_market.number, seen)
  if not changed.wipe(seen) { return }
  saving.save_game(open_market.number, changed)
  plans.wipe()
}

pub fn stars_at(market: Number) -> Stars { saving.journal.stars_at(market) }

pub fn played_after(last: Int) -> List<Number> {
  saving.journal.played_after(last, saving.planned_markets())
}
