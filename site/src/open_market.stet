// Which market is open, and how the game there stands.
import router
import ./rules/builder { Number }
import ./rules/visit { Visit }
import ./saving

// This is read once, so that playing in another tab doesn't move this one.
var resumed = saving.journal.last_played

pub live number: Number = addressed_number() else @resumed

fn addressed_number() -> Number? { Number.of(try router.query("market")?.to_int()) }

// These two hold the secrets, so they stay in this file.
live market = builder.build(@number)
live replayed = Visit.replay(@market, saving.journal.moves_at(@number))

pub live sight = @replayed.sight()
pub live solution = @replayed.solution()
pub live bookmark = saving.journal.bookmark(@number)
pub live is_damaged = saving.journal.damage.markets.has(@number)
