// The saved journal, which market is open, and how the game there stands.
import router
import storage
import ./rules/builder { Number }
import ./rules/journal { Bookmark, Journal }
import ./rules/score { Stars }
import ./rules/visit { Move, Visit }

// Earlier releases saved in :local, where a crash can lose a minute of play. Their games come along
// with the first move that's made here.
live earlier = storage.slot("pineapple-journal", Journal {}, from_text: Journal.read)

live saved =
  storage.slot("pineapple-journal", @earlier.value, from_text: Journal.read, area: :unsent)

live journal = @saved.value

pub live is_unreadable = @saved.is_unreadable or (@saved.found is none and @earlier.is_unreadable)

// This is read once, so that playing in another tab doesn't move this one.
var resumed = @journal.last_played

pub live number: Number = addressed_number() else @resumed

// These two hold the secrets, so they stay in this file.
live open_market = builder.build(@number)
live open_visit = Visit.replay(@open_market, @journal.moves_at(@number))

pub live sight = @open_visit.sight()
pub live solution = @open_visit.solution()
pub live bookmark = @journal.bookmark(@number)

fn addressed_number() -> Number? { Number.of(try router.query("market")?.to_int()) }

pub fn stars_at(market: Number) -> Stars { @journal.stars_at(market) }

pub fn record(seen: Bookmark, move: Move) { @saved.change(it => it.record(seen, move)) }

pub fn forget(seen: Bookmark) { @saved.change(it => it.forget(seen)) }
