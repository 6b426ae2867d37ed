// Which market is open, how the game there stands, and the moves that are made in it.
import router
import ./plans
import ./rules/builder { Number }
import ./rules/journal { Bookmark }
import ./rules/score { Stars }
import ./rules/visit { Move, Visit }
import ./saving

// This is read once, so that playing in another tab doesn't move this one.
var resumed = saving.journal.last_played

pub live number: Number = addressed_number() else @resumed

// These two hold the secrets, so they stay in this file.
live open_market = builder.build(@number)
live open_visit = Visit.replay(@open_market, saving.journal.moves_at(@number))

pub live sight = @open_visit.sight()
pub live solution = @open_visit.solution()
pub live bookmark = saving.journal.bookmark(@number)
pub live is_damaged_here = saving.journal.damage.markets.has(@number)

fn addressed_number() -> Number? { Number.of(try router.query("market")?.to_int()) }

pub fn stars_at(market: Number) -> Stars { saving.journal.stars_at(market) }

pub fn played_after(last: Int) -> List<Number> {
  saving.journal.played_after(last, saving.planned_markets())
}

// A bookmark is always of the open market, since a question closes when the player leaves.
pub fn record(seen: Bookmark, move: Move) {
  var changed = saving.begin_move(@number, seen)
  answered = @sight.log.size
  if not changed.record(seen, move) { return }
  saving.save_game(@number, changed)
  plans.follow_move(@sight.log.get(answered))
}

pub fn wipe(seen: Bookmark) {
  var changed = saving.begin_move(@number, seen)
  if not changed.wipe(seen) { return }
  saving.save_game(@number, changed)
  plans.wipe()
}
